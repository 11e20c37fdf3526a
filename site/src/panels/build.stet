// What's beside the stage in a try for stars, while the curtain is down.
import icons { Icon }
import ../game
import ./controls { CloseLid, JointControls, UndoAndReset }

pub view Build() {
  live bent = game.round.answer.bend_count()

  <h2 tabindex="-1" autofocus>"Bend the mannequin"</h2>
  <p class="tally muted" role="status">
    "You've bent {@bent.with_noun("joint", "joints")}. She bent {game.round.puzzle.city.bends}."
  </p>
  <JointControls/>
  <footer>
    <div class="tools">
      <button on.click={game.peek()}><Icon name={icons.eye}/>{peek_label()}</button>
      <UndoAndReset/>
    </div>
    <CloseLid/>
  </footer>
}

fn peek_label() -> Text {
  free = game.round.free_peeks_left()
  if free > 0 { return "Peek ({free} free)" }
  if game.round.stars_at_stake() > 1 { "Peek (costs a star)" } else { "Peek" }
}
