// The poses that were rehearsed lately in each city, which the browser keeps.
import json { Json }
import ./pose { Bend, Pose }
import ./tour { City }

const most_poses = 10

// These are only ever compared with a pose's, so a damaged save can't make a pose that has a
// position which isn't offered.
pub type Bends = [Bend; 7]

// Each list has its newest pose first.
pub type Rehearsed { poses_by_city: Map<Text, List<Bends>> = Map() }
  // Every city has more poses than this, so there are always some to deal.
  claim every _, poses in @poses_by_city { poses.size <= most_poses }

pub Rehearsed is Json

pub fn Rehearsed.new() -> Rehearsed { Rehearsed {} }

pub fn Rehearsed.poses(self, city: City) -> List<Bends> { @poses_by_city.get(city.name) else [] }

pub fn Rehearsed.has(self, city: City, pose: Pose) -> Bool { @poses(city).has(pose.bends) }

pub fn Rehearsed.record(edit self, city: City, pose: Pose) {
  spec others = (old self).poses(city).filter(other => other != pose.bends)
  claim @poses(city) == [pose.bends] + others[..min(others.size, 9)]
  claim @has(city, pose)
  claim every other: City { other == city or @poses(other) == (old self).poses(other) }

  var poses = @poses(city).filter(other => other != pose.bends)
  poses.truncate(most_poses - 1)
  poses.insert(0, pose.bends)
  @poses_by_city[city.name] = poses
}
