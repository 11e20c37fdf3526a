// The best result in each city, which the browser keeps.
import json { Json }
import ./round { Stars }
import ./tour { City }

pub const most_stars = 3 * City.all.size

pub type Progress { stars_by_city: Map<Text, Stars> = Map() }
pub Progress is Json

pub fn Progress.new() -> Progress { Progress {} }

pub fn Progress.stars(self, city: City) -> Stars { @stars_by_city.get(city.name) else 0 }

pub fn Progress.record(edit self, city: City, stars: Stars) {
  claim @stars(city) == max(stars, old @stars(city))
  claim every other: City { other == city or @stars(other) == (old self).stars(other) }

  // Playing again never costs stars that were already won, here or anywhere else.
  claim every other: City { @stars(other) >= (old self).stars(other) }

  if stars > @stars(city) { @stars_by_city[city.name] = stars }
}

pub fn Progress.total(self) -> Int { City.all.sum(city => Int(@stars(city))) }

// The first city where she hasn't been packed, or none if the tour is complete.
pub fn Progress.first_unplayed(self) -> City? { City.all.first_where(city => @stars(city) == 0) }

// Where to go after a city: onward, and from the last one, back to any that was skipped.
pub fn Progress.next_stop(self, city: City) -> City? { city.next() else @first_unplayed() }
