// What's beside the stage once the lid has been closed.
import ../game
import ../paint/marks { color_of }
import ../rules/pose { Bend }
import ../rules/verdict { Mistake, Verdict }
import ./rehearsal { RehearseButton }
import ./success { Success }

table headline(verdict: Verdict) -> Str {
  :fits     => "She fits!"
  :mirrored => "A mirror image!"
  :jammed   => "The lid won't shut"
}

// The verdict can come at any moment, so this button keeps away from where the verdict's will be.
pub view Suspense() {
  <div class="suspense">
    <h2 tabindex="-1" autofocus>"Will she fit?"</h2>
    <button on.click={game.skip_reveal()}>"Skip to the verdict"</button>
    <p class="billing">"A drum roll, please, as the two of them turn to face the same way…"</p>
  </div>
}

pub view Outcome() {
  live verdict = game.round.verdict()
  live mistakes = game.round.mistakes()

  <h2 tabindex="-1" autofocus>{headline(@verdict)}</h2>
  <p class="summary">
    match @verdict {
      :fits => "Every joint matches. The trunk is shut and ready for the train."
      :mirrored => "You remembered every bend, but exchanged her left and right. Her trunk is only lined one way."
      :jammed => "{@mistakes.size.with_noun("joint is", "joints are")} wrong. The dotted lines show what she did."
    }
  </p>
  if game.round.is_rehearsal { <p class="muted">"That was a rehearsal, for no stars."</p> }
  if @verdict != :fits {
    <Review mistakes={@mistakes}/>
  } else if game.round.is_rehearsal {
    <footer><button class="primary" on.click={game.play_again()}>"Play for stars"</button></footer>
  } else {
    <Success/>
  }
}

view Review(mistakes: [Mistake]) {
  <ol class="mistakes">
    for index, mistake in mistakes { <MistakeRow number={index + 1} mistake={mistake}/> }
  </ol>
  <p class="muted">"Drag the stage to turn them both."</p>
  <footer class="choice">
    <RehearseButton/>
    <button class="primary" on.click={game.play_again()}>
      if game.round.is_rehearsal { "Play for stars" } else { "Try a new pose" }
    </button>
  </footer>
}

view MistakeRow(number: Int, mistake: Mistake) {
  <li style.color={color_of(mistake.kind)}>
    <span class="tag" style.background-color={color_of(mistake.kind)}>{number}</span>
    <strong>{mistake.joint.label}</strong>
    <em>{mistake.kind.label}</em>
    <small>"Hers: {in_words(mistake.wanted)}. Yours: {in_words(mistake.given)}."</small>
  </li>
}

// A bare "right" would read as "correct".
pub fn in_words(bend: Bend) -> Text {
  word = bend.label.lower_ascii()
  if bend is :left | :right { "leaning {word}" } else { word }
}
