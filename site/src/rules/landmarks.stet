// Where each landmark can stand, on the printer's own stamps and on those that are ordered.
import ./stamp { Landmark, Stamp, Terrain, Way }

pub type Need = crossing | way(Way) | terrain(Terrain) | plain_sides | no_lake | meadows(Int)

pub fn suits(landmark: Landmark, stamp: Stamp) -> Bool { unmet_need(landmark, stamp) is none }

// The first thing that the landmark needs and the stamp lacks.
pub fn unmet_need(landmark: Landmark, stamp: Stamp) -> Need? {
  match landmark {
    :bridge => if is_crossing(stamp) { none } else { :crossing }
    :station => way_needed(:railway, stamp)
    :watermill => way_needed(:river, stamp)
    :sailboat => terrain_needed(:lake, stamp)
    :stag => terrain_needed(:forest, stamp)
    :church => terrain_needed(:town, stamp)
    :castle => if stamp.corners.has(:lake) { :no_lake } else { room_needed(2, stamp) }
    :windmill => room_needed(3, stamp)
  }
}

// Whether a river and a railway run straight across each other.
pub fn is_crossing(stamp: Stamp) -> Bool {
  stamp.sides is [:river, :railway, :river, :railway] | [:railway, :river, :railway, :river]
}

fn way_needed(way: Way, stamp: Stamp) -> Need? {
  if stamp.sides.has(way) { none } else { :way(way) }
}

fn terrain_needed(terrain: Terrain, stamp: Stamp) -> Need? {
  if stamp.corners.has(terrain) { none } else { :terrain(terrain) }
}

fn room_needed(meadows: Int, stamp: Stamp) -> Need? {
  if stamp.sides.any(way => way != :blank) { return :plain_sides }
  if stamp.corners.count(terrain => terrain == :meadow) < meadows {
    :meadows(meadows)
  } else {
    none
  }
}
