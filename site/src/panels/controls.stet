// The controls for bending the mannequin, which both kinds of round have.
import ../game
import ../rules/pose { Joint }

live is_straight = game.round.answer.bend_count() == 0

pub view JointControls() {
  <div class="joints">
    for joint in Joint.all { <JointControl joint={joint}/> }
  </div>
}

view JointControl(joint: Joint) {
  <div class="joint" role="group" aria-label={joint.label}>
    <span>{joint.label}</span>
    <div>
      for bend in joint.bends() {
        <button
          class="plain"
          aria-label="{joint.label}: {bend.label}"
          aria-pressed={game.round.answer.at(joint) == bend}
          on.click={game.bend(joint, bend)}
        >
          {bend.label}
        </button>
      }
    </div>
  </div>
}

pub view UndoAndReset() {
  <button class="ghost" disabled={not game.can_undo} on.click={game.take_back()}>"Undo"</button>
  <button class="ghost" disabled={@is_straight} on.click={game.straighten()}>"Reset"</button>
}

pub view CloseLid() {
  <div class="lid">
    <button class="primary" disabled={@is_straight} on.click={game.close_lid()}>
      "Close the lid"
    </button>
  </div>
}
