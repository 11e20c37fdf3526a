// The cities of the tour, with the stars won in each.
import icons { Icon }
import ../game
import ../rules/tour { City }
import ../scoreboard

pub view Itinerary() {
  <nav class="itinerary" aria-label="The tour">
    for city in City.all {
      stars = scoreboard.progress.stars(city)
      <button
        class="plain"
        class.packed={stars > 0}
        aria-label="{city.label}, {stars} of 3 stars"
        aria-current={city == game.round.puzzle.city}
        on.click={game.travel_to(city)}
      >
        {city.label}
        <StarRow stars={stars}/>
      </button>
    }
  </nav>
}

pub view StarRow(stars: Int) {
  <span class="stars" role="img" aria-label="{stars} of 3 stars">
    for place in 1..=3 {
      <span class.won={place <= stars}><Icon name={icons.star}/></span>
    }
  </span>
}
