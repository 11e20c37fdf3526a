// Many poses hide a joint from every single angle, so while she holds still the player turns her.
import ../game
import ../rules/sight { angle_degrees }
import ../stillness

pub view Slider() {
  // This view appears as studying, a peek or a rehearsal begins. A new deal can also find it there.
  // Scrolling isn't enough by itself, and style.css says why under "Keeping things in view".
  task come_into_view {
    restart on game.address

    if not stillness.is_on { return }

    // A reload scrolls back to where the page was, and this has to come after that.
    await next_draw()
    Window.scroll_into_view("angle-slider")
  }

  if stillness.is_on {
    <div id="angle-slider" class="angle-slider">
      <label>
        "Turn her to see every joint"
        <input
          type="range"
          min="0"
          max={angle_degrees.size - 1}
          aria-valuetext="Angle {game.angle + 1} of {angle_degrees.size}"
          aria-describedby="hard-angle"
          value={game.angle}
          on.input={game.turn_her_to(value)}
        />
      </label>
      <HardAngle key={game.address}/>
    </div>
  }
}

// A screen reader only reads out what's added to a status that's already there. So the words are
// drawn anew soon after it appears, and at each angle.
view HardAngle() {
  var has_settled = false
  live is_hard = game.round.puzzle.hides_a_bend_at(game.angle)

  task settle {
    await sleep(500ms)
    @has_settled = true
  }

  <div id="hard-angle" role="status">
    if @is_hard {
      <p key={(@has_settled, game.angle)}>"A bent joint is hard to see from this angle."</p>
    }
  </div>
}
