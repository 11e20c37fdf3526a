// What both kinds of round say once the lid has been closed.
import ../game
import ../paint/marks { color_of }
import ../rules/verdict { Mistake, Verdict }

// The verdict can come at any moment, so this button keeps away from where the verdict's will be.
pub view Suspense() {
  <div class="suspense">
    <h2 tabindex="-1" autofocus>"Will she fit?"</h2>
    <button on.click={game.skip_reveal()}>"Skip to the verdict"</button>
    <p class="billing">"A drum roll, please, as the two of them turn to face the same way…"</p>
  </div>
}

table headline(verdict: Verdict) -> Str {
  :fits     => "She fits!"
  :mirrored => "A mirror image!"
  :jammed   => "The lid won't shut"
}

pub view Announcement() {
  live verdict = game.round.verdict()
  live mistakes = game.round.mistakes()

  <h2 tabindex="-1" autofocus>{headline(@verdict)}</h2>
  <p>
    match @verdict {
      :fits => "Every joint matches. The trunk is shut and ready for the train."
      :mirrored => "You remembered every bend, but exchanged her left and right. Her trunk is only lined one way."
      :jammed => "{@mistakes.size.with_noun("joint is", "joints are")} wrong. The dotted lines show what she did."
    }
  </p>
}

pub view Mistakes() {
  <ol class="mistakes">
    for index, mistake in game.round.mistakes() {
      <MistakeRow number={index + 1} mistake={mistake}/>
    }
  </ol>
  <p class="muted">"Drag the stage to turn them both."</p>
}

view MistakeRow(number: Int, mistake: Mistake) {
  <li style.color={color_of(mistake.kind)}>
    <span class="tag" style.background-color={color_of(mistake.kind)}>{number}</span>
    <strong>{mistake.joint.label}</strong>
    <em>{mistake.kind.label}</em>
    <small>"Hers: {mistake.wanted.in_words()}. Yours: {mistake.given.in_words()}."</small>
  </li>
}
