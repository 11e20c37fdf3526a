// What's beside the stage while she demonstrates.
import ../game
import ../rules/tour { billing }
import ./rehearsal { RehearseButton }
import ./slider { Slider }

pub view Study() {
  live city = game.round.puzzle.city
  live is_peek = game.round.peeks > 0

  <h2>
    if @is_peek { "One more look" } else { "Study her pose" }
  </h2>
  <Slider/>
  <p class="billing">{billing(@city)}</p>
  <p class="count"><strong>{@city.bends}</strong>" of her 7 joints are bent"</p>
  <p>
    "Her trunk is lined to fit this one pose. Note her spine, elbows, hips and knees. "
    "When the curtain falls, bend the mannequin to match."
  </p>
  <p class="muted">"Think of her left and her right. They may not be yours."</p>
  <p class="muted">"A rehearsal keeps her in view, but gives up this try's stars."</p>
  <footer class="choice">
    <RehearseButton/>
    <button class="primary" autofocus on.click={game.start_building()}>
      if @is_peek { "Back to the mannequin" } else { "Drop the curtain" }
    </button>
  </footer>
}
