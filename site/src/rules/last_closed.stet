// The pose on which the lid was last closed in each city, which the browser keeps.
import json { Json }
import ./pose { Pose }
import ./rehearsed { Bends }
import ./tour { City }

pub type LastClosed { pose_by_city: Map<Text, Bends> = Map() }
pub LastClosed is Json

pub fn LastClosed.new() -> LastClosed { LastClosed {} }

pub fn LastClosed.has(self, city: City, pose: Pose) -> Bool {
  @pose_by_city.get(city.name) == pose.bends
}

pub fn LastClosed.record(edit self, city: City, pose: Pose) {
  claim every other: Pose { @has(city, other) == (other == pose) }
  claim every place: City {
    every other: Pose {
      place == city or @has(place, other) == (old self).has(place, other)
    }
  }

  @pose_by_city[city.name] = pose.bends
}
