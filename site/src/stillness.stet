// The switch that stops her rocking. It knows nothing of the game, so it can't make a move in it.
import icons { Icon }
import storage

// The device only decides until the player has used the switch.
var device_asks = Window.matches_media("(prefers-reduced-motion: reduce)")
live choice = storage.slot("still", false)

pub live is_on = @choice.found else @device_asks

pub view StillSwitch() {
  <button
    class="ghost icon still"
    aria-label="Hold still"
    data-tip="Hold still"
    aria-pressed={@is_on}
    on.click={@choice.set(not @is_on)}
  >
    <Icon name={icons.pause}/>
  </button>
}
