// The parts of the panel that belong to a rehearsal.
import ../game

pub view RehearseButton() {
  <button class="second" on.click={game.rehearse()}>"Rehearse this pose"</button>
}

// The way out is up here, so that it isn't pressed in mistake for "Close the lid".
pub view RehearsalHeading() {
  <div class="rehearsal">
    <h2 tabindex="-1" autofocus>"Rehearsal"</h2>
    <button class="second" on.click={game.play_again()}>"Play for stars"</button>
  </div>
  <p class="muted">"This is a rehearsal, for no stars."</p>
  if game.opened_as_rehearsal {
    <p class="muted">"The link opened this way because you've rehearsed its pose lately."</p>
  }
}
