// The instructions, behind a button.
import icons { Icon }
import widgets/dialog
import widgets/shortcuts
import ../keyboard

pub view Help() {
  var is_open = false

  <button
    class="ghost icon"
    aria-label="How to play"
    data-tip="How to play"
    on.click={@is_open = true}
  >
    <Icon name={icons.circle_question_mark}/>
  </button>
  if @is_open {
    <dialog.Dialog class="help" aria-label="Instructions" on.close={@is_open = false}>
      <h2 tabindex="-1" autofocus>"How to play"</h2>
      <div class="columns">
        <ol>
          <li>
            <strong>"Study her"</strong>
            " for as long as you like. Her gold studs run down her front."
          </li>
          <li>
            <strong>"Bend the mannequin"</strong>
            " from memory. Tap a joint, drag a limb to one of its dots, or use the buttons. "
            "Drag the stage to turn the mannequin a little."
          </li>
          <li>
            <strong>"Close the lid."</strong>
            " She only fits if every joint matches, and a mirror image won't do."
          </li>
          <li>
            <strong>"Collect the stars."</strong>
            " A fit earns three. Each peek past the free ones costs a star, but never the last."
          </li>
        </ol>
        <shortcuts.Sheet class="wide-only" commands={keyboard.commands}/>
      </div>
      <h3>"Holding still"</h3>
      <p>
        "“Hold still”, the pause sign next to the sound switch, stops her rocking. One angle may "
        "hide a joint, so use the slider to turn her yourself. Neither counts as a peek."
      </p>
      <h3>"Rehearsing"</h3>
      <p>
        "While you study, during a peek or after a miss, “Rehearse this pose” gives up that try's "
        "stars and keeps her in view, with her hands and feet marked L and R. A count says how many "
        "joints differ. “Hint” names the first wrong one, and a second press adds her position. "
        "“Swap sides” exchanges the mannequin's left and right."
      </p>
      <p>
        "“Play for stars” deals a new pose. The last ten that you rehearsed in a city aren't dealt "
        "there, and their links open as rehearsals."
      </p>
      <button class="primary" on.click={@is_open = false}>"On with the show"</button>
    </dialog.Dialog>
  }
}
