// Many poses hide a joint from every single angle, so while she holds still the player turns her.
import ../game
import ../rules/sight { glances }
import ../stillness

pub view Turntable() {
  if stillness.is_on {
    <label class="turntable">
      "Turn her to see every joint"
      <input
        type="range"
        min="0"
        max={glances.size - 1}
        aria-valuetext="Angle {game.glance + 1} of {glances.size}"
        value={game.glance}
        on.input={game.turn_her_to(value)}
      />
    </label>
  }
}
