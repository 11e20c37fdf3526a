// How a try for stars ends.
import ../game
import ./rehearsal { RehearseButton }
import ./success { Success }
import ./verdict { Announcement, Mistakes }

pub view Outcome() {
  <Announcement/>
  if game.round.verdict() == :fits {
    <Success/>
  } else {
    <Mistakes/>
    <footer class="choice">
      <RehearseButton/>
      <button class="primary" on.click={game.play_again()}>"Try a new pose"</button>
    </footer>
  }
}
