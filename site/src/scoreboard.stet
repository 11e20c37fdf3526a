// The stars that the browser keeps, as the page shows them.
import storage
import ./rules/progress { Progress }
import ./rules/round { Stars }
import ./rules/tour { City }

live saved = storage.slot("tour", Progress())

// Stars are saved as soon as the lid closes, so that a reload can't lose them. Showing them then
// would give the verdict away, so the scoreboard stays frozen until it comes.
data Snapshot { progress: Progress, has_lost_stars: Bool }

var frozen: Snapshot? = none

pub live progress = @frozen?.progress else @saved.value
pub live has_lost_stars = @frozen?.has_lost_stars else @saved.is_unreadable

pub fn freeze() {
  @frozen = Snapshot { progress: @saved.value, has_lost_stars: @saved.is_unreadable }
}

pub fn unfreeze() { @frozen = none }

// A miss saves nothing, so it leaves a damaged save where it is.
pub fn record(city: City, stars: Stars) {
  if stars > 0 { @saved.change(it => it.record(city, stars)) }
}
