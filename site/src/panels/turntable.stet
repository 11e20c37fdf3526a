// Many poses hide a joint from every single angle, so while she holds still the player turns her.
import ../game
import ../rules/sight { glances }
import ../stillness

pub view Turntable() {
  // This view appears as studying, a peek or a rehearsal begins. A new deal can also find it there.
  task come_into_view {
    restart on game.address

    if not stillness.is_on { return }

    // A reload scrolls back to where the page was, and this has to come after that.
    await next_draw()
    Window.scroll_into_view("turntable")
  }

  if stillness.is_on {
    <label id="turntable" class="turntable">
      "Turn her to see every joint"
      <input
        type="range"
        min="0"
        max={glances.size - 1}
        aria-valuetext="Angle {game.glance + 1} of {glances.size}"
        value={game.glance}
        on.input={game.turn_her_to(value)}
      />
    </label>
  }
}
