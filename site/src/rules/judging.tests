// A slow judge, who looks at a block's picture as the help describes it, and has to agree with
// wish.stet about every wish.
import random { Rng }
import ./block { Block }
import ./collectors { letters }
import ./helpers { spot }
import ./squares {
  Square, across_corners, across_edges, areas, flood, is_on_chart, offshore, ragged_land,
}
import ./stamp { FaceValue, Landmark, Placed, Stamp, Terrain, Way, agree }
import ./wish { Progress, Wish }

fn square_of(placed: Placed) -> Square { (placed.spot.x, placed.spot.y) }

// The stamps that an area lies on, when each is drawn `scale` squares wide.
fn stamps_under(area: [Square], scale: Int, stamps: [Placed]) -> List<Placed> {
  stamps.filter(placed => area.any(((x, y)) => (x / scale, y / scale) == square_of(placed)))
}

// Cuts each stamp into quarters. A lake is whole if there's paper on every side of all its
// quarters.
fn whole_areas(stamps: [Placed], terrain: Terrain) -> List<List<Placed>> {
  var paper = Set<Square>(), painted = List<Square>()
  for placed in stamps {
    for i, (dx, dy) in [(0, 0), (1, 0), (1, 1), (0, 1)] {
      quarter = (2 * placed.spot.x + dx, 2 * placed.spot.y + dy)
      paper.add(quarter)
      if placed.stamp.corners[i] == terrain { painted.push(quarter) }
    }
  }

  areas(painted)
    .filter(area => area.flat_map(across_edges).all(it => paper.has(it)))
    .map(area => stamps_under(area, 2, stamps))
}

// Cuts each stamp into ninths, and draws the way from its middle to each side that it leaves by.
fn lines(stamps: [Placed], way: Way) -> List<List<Placed>> {
  var painted = List<Square>()
  for placed in stamps {
    middle = (3 * placed.spot.x + 1, 3 * placed.spot.y + 1)
    for i, side in across_edges(middle) {
      if placed.stamp.sides[i] == way { painted.extend([middle, side]) }
    }
  }

  areas(painted).map(area => stamps_under(area, 3, stamps))
}

// The stamps of an area, and those that share an edge with one.
fn near(area: [Placed], stamps: [Placed]) -> List<Placed> {
  under = area.map(square_of)
  around = under + under.flat_map(across_edges)
  stamps.filter(placed => around.has(square_of(placed)))
}

fn stands_beside(stamps: [Placed], landmark: Landmark, among: [List<Placed>]) -> Bool {
  sightings(near(among.flatten(), stamps), landmark) > 0
}

// A hole is water that the open sea can't reach, even between two stamps that meet at a corner.
fn has_a_hole(stamps: [Placed]) -> Bool {
  land = Set.of(stamps.map(square_of))
  sea = flood(offshore, from => {
    (across_edges(from) + across_corners(from)).filter(to => is_on_chart(to) and not land.has(to))
  })

  stamps.map(square_of).flat_map(across_edges).any(it => not land.has(it) and not sea.has(it))
}

fn is_one_stamp_wide(stamps: [Placed]) -> Bool {
  Set.of(stamps.map(it => it.spot.x)).size == 1 or Set.of(stamps.map(it => it.spot.y)).size == 1
}

fn sightings(stamps: [Placed], landmark: Landmark) -> Int {
  stamps.count(placed => placed.stamp.landmark == landmark)
}

fn largest(groups: [List<Placed>]) -> Int { groups.map(group => Int(group.size)).max() else 0 }

fn at_least(size: Int, groups: [List<Placed>]) -> List<List<Placed>> {
  groups.filter(group => group.size >= size)
}

fn whether(is_so: Bool) -> (Int, Int) {
  if is_so { (1, 1) } else { (0, 1) }
}

fn judge(wish: Wish, stamps: [Placed]) -> Progress {
  (have, need) = match wish {
    :shows(terrain, size) => (Int(stamps.count(it => it.stamp.corners.has(terrain))), size)
    :whole(terrain) => (whole_areas(stamps, terrain).size, 1)
    :vast(terrain, size) => (largest(whole_areas(stamps, terrain)), size)
    :several(terrain, count) => (whole_areas(stamps, terrain).size, count)
    :beside(landmark, terrain) =>
      whether(stands_beside(stamps, landmark, whole_areas(stamps, terrain)))
    :beside_vast(landmark, terrain, size) =>
      whether(stands_beside(stamps, landmark, at_least(size, whole_areas(stamps, terrain))))
    :runs(way, size) => (largest(lines(stamps, way)), size)
    :sights(landmark, count) => (sightings(stamps, landmark), count)
    :along(landmark, count, way, size) =>
      (at_least(size, lines(stamps, way)).map(it => sightings(it, landmark)).max() else 0, count)
    :no_terrain(terrain) => whether(stamps.all(it => not it.stamp.corners.has(terrain)))
    :no_way(way) => whether(lines(stamps, way).is_empty())
    :at_most(size) => whether(stamps.size <= size)
    :strip(size) => (if is_one_stamp_wide(stamps) { Int(stamps.size) } else { 0 }, size)
    :ring => whether(has_a_hole(stamps))
    :face_values(count) =>
      ([1, 2, 3, 4, 5, 6, 7, 8, 9].count(value => stamps.any(it => it.stamp.value == value)), count)
  }

  Progress { have, need }
}

// A continuous picture on these squares. Its corners and sides are counted in half stamps, so that
// neighbors look up the same ones.
fn landscape(land: [Square], edit rng: Rng) -> List<Placed> {
  (wildness, traffic) = (0.6 * rng.float(), 0.8 * rng.float())
  favorite = Terrain.all[rng.between(1, 3)]
  var ground = Map<Square, Terrain>(), ways = Map<Square, Way>(), stamps = List<Placed>()
  for (x, y) in land {
    var stamp = Stamp {
      serial: stamps.size,
      value: FaceValue(rng.between(1, 9)),
      corners: [:meadow; 4],
      sides: [:blank; 4],
    }

    for i, corner in across_corners((2 * x, 2 * y)) {
      terrain = if rng.chance(0.6) { favorite } else { Terrain.all[rng.between(1, 3)] }
      stamp.corners[i] =
        ground.get_or_insert(corner, if rng.chance(wildness) { terrain } else { :meadow })
    }

    for i, side in across_edges((2 * x, 2 * y)) {
      way = Way.all[rng.between(1, 2)]
      stamp.sides[i] = ways.get_or_insert(side, if rng.chance(traffic) { way } else { :blank })
    }

    if rng.chance(0.3) { stamp.landmark = rng.choice(Landmark.all) }
    if stamp.sides.has(:railway) and rng.chance(0.2) { stamp.landmark = :station }
    stamps.push(Placed { spot: spot(x, y), stamp })
  }

  stamps
}

const asked_for = Set.of(letters.flat_map(letter => letter.wishes + [letter.postscript]))

test "every wish in the letters is judged by the picture, on blocks of any shape" (seed: u32) {
  var rng = random.new(seed)
  stamps = landscape(areas(ragged_land(edit rng))[0], edit rng)
  block = Block.of(stamps) else panic("an area is in one piece")
  for wish in asked_for {
    expected = judge(wish, stamps)
    expect (wish, wish.progress(block)) == (wish, expected)
    expect wish.is_met(block) == (expected.have >= expected.need)
  }
}

test "those blocks are continuous, and meet and miss every wish" {
  var rng = random.new(1), met = Set<Wish>(), missed = Set<Wish>()
  for _ in 0..60 {
    stamps = landscape(areas(ragged_land(edit rng))[0], edit rng)
    expect stamps.all(a => stamps.all(b => a == b or agree(a, b)))
    for wish in asked_for {
      verdict = judge(wish, stamps)
      if verdict.have >= verdict.need { met.add(wish) } else { missed.add(wish) }
    }
  }

  expect met == asked_for and missed == asked_for
}

// What Isambard, Amara and Luis, and the Mayor want, by the numbers of their letters.
fn scenes_wanted(stamps: [Placed]) -> List<(Int, Bool)> {
  [
    (6, lines(stamps, :river).any(river => river.size >= 3 and sightings(river, :bridge) >= 1)),
    (11, lines(stamps, :railway).any(line => line.size >= 5 and sightings(line, :station) >= 2)),
    (
      15,
      whole_areas(stamps, :town)
        .any(town => town.size >= 8 and sightings(near(town, stamps), :station) >= 1),
    ),
  ]
}

test "a letter's wishes are all met just if one river, railway or town has it all" (seed: u32) {
  var rng = random.new(seed)
  stamps = landscape(areas(ragged_land(edit rng))[0], edit rng)
  block = Block.of(stamps) else panic("an area is in one piece")
  for (number, is_the_scene) in scenes_wanted(stamps) {
    expect (number, letters[number].wishes.all(wish => wish.is_met(block)))
      == (number, is_the_scene)
  }
}

test "a ring is a block with a hole, for every shape within four stamps by four" {
  set_time_limit(2m)
  var rng = random.new(1)
  sheet = landscape(List.filled_by(16, i => (i % 4, i / 4)), edit rng)
  for shape in 0..1 << 16 {
    stamps = sheet.filter(placed => (shape >> placed.stamp.serial) & 1 == 1)
    block = Block.of(stamps) else continue
    expect Wish.ring.is_met(block) == has_a_hole(stamps)
  }
}
