// The things that a collector can ask of a block. This file knows nothing of the country, so a wish
// can only be judged on what lies inside the tear.
import ./block { Block }
import ./grid { Side, Spot }
import ./stamp { Landmark, Placed, Terrain, Way }
import ./survey { Patch, patches, routes }

pub type Wish =
  | shows(Terrain, stamps: Int)
  | whole(Terrain)
  | vast(Terrain, stamps: Int)
  | several(Terrain, count: Int)
  | beside(Landmark, Terrain)
  | beside_vast(Landmark, Terrain, stamps: Int)
  | runs(Way, stamps: Int)
  | sights(Landmark, count: Int)
  | along(Landmark, count: Int, Way, stamps: Int)
  | no_terrain(Terrain)
  | no_way(Way)
  | at_most(stamps: Int)
  | strip(stamps: Int)
  | ring
  | face_values(count: Int)

// A wish that's simply met or not has a `need` of 1.
pub data Progress { have: Int, need: Int }

pub fn Wish.is_met(self, block: Block) -> Bool {
  claim self == :ring or result == is_granted(self, block.stamps)

  progress = @progress(block)
  progress.have >= progress.need
}

// What each wish asks for. survey.stet proves what the patches and the routes are.
spec fn is_granted(wish: Wish, stamps: [Placed]) -> Bool {
  match wish {
    :shows(terrain, size) => stamps.count(it => it.stamp.corners.has(terrain)) >= size
    :whole(terrain) => any patch in patches(stamps, terrain) { patch.is_whole }
    :vast(terrain, size) => size <= 0
      or any patch in patches(stamps, terrain) { patch.is_whole and patch.stamps.size >= size }
    :several(terrain, count) => patches(stamps, terrain).count(patch => patch.is_whole) >= count
    :beside(landmark, terrain) => is_beside_a_whole(stamps, landmark, terrain, 0)
    :beside_vast(landmark, terrain, size) => is_beside_a_whole(stamps, landmark, terrain, size)
    :runs(way, size) => size <= 0 or any route in routes(stamps, way) { route.size >= size }
    :sights(landmark, count) => sightings(stamps, landmark) >= count
    :along(landmark, count, way, size) => count <= 0 or any route in routes(stamps, way) {
      route.size >= size and sightings(route, landmark) >= count
    }
    :no_terrain(terrain) => every it in stamps { not it.stamp.corners.has(terrain) }
    :no_way(way) => every it in stamps { not it.stamp.sides.has(way) }
    :at_most(size) => stamps.size <= size
    :strip(size) => size <= 0 or (stamps.size >= size and are_in_line(stamps))
    :ring => false  // The claims leave this one out, and judging.tests says what it means.
    :face_values(count) => Set.of(stamps.map(it => it.stamp.value)).size >= count
  }
}

spec fn is_beside_a_whole(
  stamps: [Placed],
  landmark: Landmark,
  terrain: Terrain,
  size: Int,
) -> Bool {
  any patch in patches(stamps, terrain) {
    patch.is_whole
      and patch.stamps.size >= size
      and any it in stamps { it.stamp.landmark == landmark and patch.is_beside(it.spot) }
  }
}

spec fn sightings(stamps: [Placed], landmark: Landmark) -> Int {
  stamps.count(it => it.stamp.landmark == landmark)
}

spec fn are_in_line(stamps: [Placed]) -> Bool {
  (every a in stamps {
    every b in stamps { a.spot.x == b.spot.x }
  })
    or every a in stamps {
      every b in stamps { a.spot.y == b.spot.y }
    }
}

pub fn Wish.progress(self, block: Block) -> Progress {
  claim self == :ring or (result.have >= result.need) == is_granted(self, block.stamps) by {
    cases self
  }

  stamps = block.stamps
  (have, need) = match self {
    :shows(terrain, size) => (stamps.count(placed => placed.stamp.corners.has(terrain)), size)
    :whole(terrain) => (whole_patches(stamps, terrain).size, 1)
    :vast(terrain, size) => (most(whole_patches(stamps, terrain), patch => patch.stamps.size), size)
    :several(terrain, count) => (whole_patches(stamps, terrain).size, count)
    :beside(landmark, terrain) => yes_or_no(stands_beside(stamps, landmark, terrain, 0))
    :beside_vast(landmark, terrain, size) =>
      yes_or_no(stands_beside(stamps, landmark, terrain, size))
    :runs(way, size) => (most(routes(stamps, way), route => route.size), size)
    :sights(landmark, count) => (spots_with(stamps, landmark).size, count)
    :along(landmark, count, way, size) => {
      long_enough = routes(stamps, way).filter(route => route.size >= size)
      (most(long_enough, route => spots_with(route, landmark).size), count)
    }
    :no_terrain(terrain) => yes_or_no(not stamps.any(placed => placed.stamp.corners.has(terrain)))
    :no_way(way) => yes_or_no(not stamps.any(placed => placed.stamp.sides.has(way)))
    :at_most(size) => yes_or_no(stamps.size <= size)
    :strip(size) => (if is_straight(stamps) { Int(stamps.size) } else { 0 }, size)
    :ring => yes_or_no(count_holes(stamps.map(placed => placed.spot)) > 0)
    :face_values(count) => (Set.of(stamps.map(placed => placed.stamp.value)).size, count)
  }

  Progress { have, need }
}

fn yes_or_no(is_so: Bool) -> (Int, Int) {
  (if is_so { 1 } else { 0 }, 1)
}

fn most<T>(items: [T], measure: fn(T) -> Int) -> Int {
  claim every item in items { measure(item) <= result }
  claim if items.is_empty() {
    result == 0
  } else {
    any item in items { measure(item) == result }
  }

  items.map(measure).max() else 0
}

fn whole_patches(stamps: [Placed], terrain: Terrain) -> List<Patch> {
  patches(stamps, terrain).filter(patch => patch.is_whole)
}

fn spots_with(stamps: [Placed], landmark: Landmark) -> List<Spot> {
  claim result.size == sightings(stamps, landmark)

  stamps.filter(placed => placed.stamp.landmark == landmark).map(placed => placed.spot)
}

fn stands_beside(stamps: [Placed], landmark: Landmark, terrain: Terrain, size: Int) -> Bool {
  claim result == is_beside_a_whole(stamps, landmark, terrain, size)

  spots = spots_with(stamps, landmark)
  whole_patches(stamps, terrain)
    .any(patch => patch.stamps.size >= size and spots.any(spot => patch.is_beside(spot)))
}

fn is_straight(stamps: [Placed]) -> Bool {
  claim result == are_in_line(stamps)

  stamps.all(placed => placed.spot.x == stamps[0].spot.x)
    or stamps.all(placed => placed.spot.y == stamps[0].spot.y)
}

// By Euler's formula, each shared edge beyond those that hold a block together closes a loop. Every
// loop that isn't just a square of four stamps goes round a hole.
fn count_holes(spots: [Spot]) -> Int {
  shared_edges =
    spots.count(spot => has_at(spots, spot, 1, 0)) + spots.count(spot => has_at(spots, spot, 0, 1))
  squares = spots.count(
    spot => has_at(spots, spot, 1, 0) and has_at(spots, spot, 0, 1) and has_at(spots, spot, 1, 1)
  )
  shared_edges - (spots.size - 1) - squares
}

fn has_at(spots: [Spot], from: Spot, dx: Int, dy: Int) -> Bool {
  Spot.at(from.x + dx, from.y + dy) is some(spot) and spots.has(spot)
}

pub fn Wish.describe(self) -> Text {
  match self {
    :shows(terrain, size) => "{size} stamps that show some {terrain.name}"
    :whole(terrain) => "A whole {terrain.name}"
    :vast(terrain, size) => "A whole {terrain.name} across {size} stamps"
    :several(terrain, count) => "{count} whole {terrain.name}s"
    :beside(landmark, terrain) => "A {landmark.name} beside a whole {terrain.name}"
    :beside_vast(landmark, terrain, size) =>
      "A {landmark.name} beside a whole {terrain.name} across {size} stamps"
    :runs(way, size) => "One {way.name} through {size} stamps"
    :sights(landmark, 1) => "A {landmark.name}"
    :sights(landmark, count) => "{count} {landmark.plural}"
    :along(landmark, 1, way, size) => "A {landmark.name} on a {way.name} through {size} stamps"
    :along(landmark, count, way, size) =>
      "{count} {landmark.plural} on one {way.name} through {size} stamps"
    :no_terrain(terrain) => "No {terrain.name}"
    :no_way(way) => "No {way.name}"
    :at_most(size) => "No more than {size} stamps"
    :strip(size) => "A straight strip of {size} or more"
    :ring => "A ring of stamps around a hole"
    :face_values(count) => "{count} different face values"
  }
}
