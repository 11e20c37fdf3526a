import widgets/toasts
import widgets/tooltips
import ./band { SoundSwitch }
import ./dice { Dice, FairDice }
import ./game
import ./hand
import ./keyboard
import ./panels/build { Build }
import ./panels/help { Help }
import ./panels/itinerary { Itinerary }
import ./panels/outcome { Outcome }
import ./panels/rehearsal { Rehearsal, RehearsalOutcome }
import ./panels/share { Share }
import ./panels/study { Study }
import ./panels/verdict { Suspense }
import ./rules/progress { most_stars }
import ./scoreboard
import ./stage { Stage }
import ./stillness { StillSwitch }

with Dice = FairDice {}

view Page() {
  // These classes tell style.css where the round is.
  <div
    class="show dark phase-{game.round.phase.name}"
    class.in-rehearsal={game.round.is_rehearsal}
    on.keydown={keyboard.press(event)}
    on.pointerdown={hand.notice_pinch(event)}
  >
    <header>
      <h1>"Pack the Contortionist"</h1>
      <p class="total">"{scoreboard.progress.total()} of {most_stars} stars"</p>
      <SoundSwitch/>
      <StillSwitch/>
      <Share/>
      <Help/>
    </header>
    <Itinerary/>
    <main>
      <div class="theater">
        if scoreboard.has_lost_stars {
          <p class="lost-stars" role="alert">
            "Your saved stars couldn't be read, so the tour starts again."
          </p>
        }
        <Stage/>
      </div>
      // The key has each phase begin at the top of a panel that scrolls.
      <section class="panel" key={game.round.phase}>
        if game.round.is_rehearsal { <RehearsalPanel/> } else { <TryPanel/> }
      </section>
    </main>
    <toasts.ToastList/>
    <tooltips.Tooltips/>
  </div>
}

view TryPanel() {
  match game.round.phase {
    :studying => <Study/>
    :building => <Build/>
    :revealed => if game.has_verdict { <Outcome/> } else { <Suspense/> }
  }
}

// She's in view all through a rehearsal, so it has no studying.
view RehearsalPanel() {
  if game.round.phase == :building {
    <Rehearsal/>
  } else if game.has_verdict {
    <RehearsalOutcome/>
  } else {
    <Suspense/>
  }
}
