// The controls for bending the mannequin.
import icons { Icon }
import ../game
import ../rules/pose { Joint }
import ./rehearsal { Coaching, CoachingTools, RehearsalHeading }

pub view Build() {
  live bent = game.round.answer.bend_count()

  if game.round.is_rehearsal {
    <RehearsalHeading/>
  } else {
    <h2 tabindex="-1" autofocus>"Bend the mannequin"</h2>
    <p class="tally muted" role="status">
      "You've bent {@bent.with_noun("joint", "joints")}. She bent {game.round.puzzle.city.bends}."
    </p>
  }
  <div class="joints">
    for joint in Joint.all { <JointControl joint={joint}/> }
  </div>
  <footer>
    if game.round.is_rehearsal { <Coaching/> }
    <div class="tools">
      if game.round.is_rehearsal {
        <CoachingTools/>
      } else {
        <button on.click={game.peek()}><Icon name={icons.eye}/>{peek_label()}</button>
      }
      <button class="ghost" disabled={not game.can_undo} on.click={game.take_back()}>"Undo"</button>
      <button class="ghost" disabled={@bent == 0} on.click={game.straighten()}>"Reset"</button>
    </div>
    <div class="lid">
      <button class="primary" disabled={@bent == 0} on.click={game.close_lid()}>
        "Close the lid"
      </button>
    </div>
  </footer>
}

fn peek_label() -> Text {
  free = game.round.free_peeks_left()
  if free > 0 { return "Peek ({free} free)" }
  if game.round.stars_at_stake() > 1 { "Peek (costs a star)" } else { "Peek" }
}

view JointControl(joint: Joint) {
  <div class="joint" role="group" aria-label={joint.label}>
    <span>{joint.label}</span>
    <div>
      for bend in joint.bends() {
        <button
          class="plain"
          aria-label="{joint.label}: {bend.label}"
          aria-pressed={game.round.answer.at(joint) == bend}
          on.click={game.bend(joint, bend)}
        >
          {bend.label}
        </button>
      }
    </div>
  </div>
}
