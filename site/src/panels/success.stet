// What's beside the stage when she fits.
import ../game
import ../rules/progress { most_stars }
import ../scoreboard
import ./itinerary { StarRow }

pub view Success() {
  live next = scoreboard.progress.next_stop(game.round.puzzle.city)
  live peeks = game.round.peeks

  <div class="award">
    <StarRow stars={game.round.stars_won()}/>
    <p class="muted">
      if @peeks == 0 { "Without a single peek" } else { "With {@peeks.with_noun("peek", "peeks")}" }
    </p>
  </div>
  if scoreboard.progress.first_unplayed() is none {
    <p class="billing">
      "The tour is complete, with {scoreboard.progress.total()} of {most_stars} stars. Take a bow!"
    </p>
  }
  <footer>
    if @next is some(next) {
      <button class="ghost" on.click={game.play_again()}>"Play an encore here"</button>
      <button class="primary" on.click={game.travel_to(next)}>"On to {next.label}"</button>
    } else {
      <button class="primary" on.click={game.play_again()}>"Play an encore here"</button>
    }
  </footer>
}
