// What's beside the stage in a rehearsal, from the way in to the way out.
import ../game
import ../paint/marks { color_of }
import ../rules/coaching { differing_joints, hint_for }
import ./controls { CloseLid, JointControls, UndoAndReset }
import ./slider { Slider }
import ./verdict { Announcement, Mistakes }

pub view RehearseButton() {
  <button class="second" on.click={game.rehearse()}>"Rehearse this pose"</button>
}

pub view Rehearsal() {
  // The way out is up here, so that it isn't pressed in mistake for "Close the lid".
  <div class="rehearsal">
    <h2 tabindex="-1" autofocus>"Rehearsal"</h2>
    <PlayForStars class="second"/>
  </div>
  <Slider/>
  <p class="muted">"This is a rehearsal, for no stars."</p>
  if game.opened_as_rehearsal {
    <p class="muted">"The link opened this way because you've rehearsed its pose lately."</p>
  }
  <JointControls/>
  <footer>
    <Coaching/>
    <div class="tools">
      <button disabled={differing_joints(game.round) == 0} on.click={game.press_hint()}>
        "Hint"
      </button>
      <button class="ghost" on.click={game.swap_sides()}>"Swap sides"</button>
      <UndoAndReset/>
    </div>
    <CloseLid/>
  </footer>
}

// Both lines are always there, so that a screen reader hears them change and no button moves.
view Coaching() {
  <div class="coaching">
    <p class="differing" role="status">
      if differing_joints(game.round) is some(count) { {count_in_words(count)} }
    </p>
    <p class="hint" role="status">
      match hint_for(game.round) {
        some(:mirror_image) => "It's a mirror image. Try swapping sides."
        some(:wrong_joint(joint, kind, hers)) => {
          <span style.color={color_of(kind)}>"{joint.label}: {kind.label.lower_ascii()}."</span>
          if hers is some(bend) { " Hers: {bend.in_words()}." }
        }
        none => {}
      }
    </p>
  </div>
}

fn count_in_words(count: Int) -> Text {
  if count == 0 { "Every joint matches" } else { count.with_noun("joint differs", "joints differ") }
}

pub view RehearsalOutcome() {
  <Announcement/>
  <p class="muted">"That was a rehearsal, for no stars."</p>
  if game.round.verdict() == :fits {
    <footer><PlayForStars class="primary"/></footer>
  } else {
    <Mistakes/>
    <footer class="choice">
      <RehearseButton/>
      <PlayForStars class="primary"/>
    </footer>
  }
}

view PlayForStars(...button) {<button ... on.click={game.play_again()}>"Play for stars"</button>}
