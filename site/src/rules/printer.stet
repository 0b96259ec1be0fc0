// The printer designs each new stamp to fit some spot on the shore. It favors spots where something
// is unfinished, and subjects that the collectors are asking for.
import random { Rng }
import ./country { Country, Settled }
import ./grid { Corner, Side }
import ./landmarks { suits }
import ./stamp { FaceValue, Landmark, Stamp, Terrain, Way }
import ./wish { Wish }

// A design in progress, with none for whatever hasn't been decided.
type Draft { corners: [Terrain?; 4] = [none; 4], sides: [Way?; 4] = [none; 4] }

// A subject is listed once more for each wish that names it, which makes it likelier to be picked.
type Demand {
  terrains: List<Terrain> = [:forest, :lake, :town],
  ways: List<Way> = [:river, :railway],
  landmarks: List<Landmark> = [],
  vast: List<Terrain> = [],
}

pub fn design(serial: Int, land: Country, wishes: [Wish], edit rng: Rng) -> Stamp {
  claim result.serial == serial

  demand = demand_from(wishes)
  var draft = choose_draft(land, demand, edit rng)
  draft.lay_ways(demand, edit rng)
  draft.spread_terrain(demand, edit rng)
  plain = draft.finish(serial)
  landmark = choose_landmark(plain, demand, edit rng)
  Stamp { ..plain, landmark, value: choose_value(landmark, edit rng) }
}

fn demand_from(wishes: [Wish]) -> Demand {
  var demand = Demand {}
  for wish in wishes {
    match wish {
      :shows(terrain, _) | :whole(terrain) | :several(terrain, _) => demand.terrains.push(terrain)
      :vast(terrain, _) => {
        demand.terrains.push(terrain)
        demand.vast.push(terrain)
      }
      :runs(way, _) => demand.ways.push(way)
      :beside(landmark, _) | :sights(landmark, _) => demand.landmarks.push(landmark)
      :beside_vast(landmark, _, _) | :along(landmark, _, _, _) => demand.landmarks.push(landmark)
      else => {}
    }
  }

  demand
}

fn pick<T: Copy>(choices: [T], edit rng: Rng) -> T { choices[rng.below(choices.size)] }

fn choose_draft(land: Country, demand: Demand, edit rng: Rng) -> Draft {
  drafts = land.shore().map(spot => Draft.from(land.settled_at(spot)))
  index = rng.weighted(drafts.map(draft => draft.urgency(demand))) else return Draft {}
  drafts[index]
}

fn Draft.from(settled: Settled) -> Draft {
  Draft { corners: settled.corners, sides: settled.sides }
}

fn Draft.urgency(self, demand: Demand) -> F64 {
  if @terrains().any(terrain => demand.vast.has(terrain)) { return 9.0 }
  if @has_loose_ends() { 3.0 } else { 1.0 }
}

fn Draft.terrains(self) -> List<Terrain> {
  Terrain.all.filter(terrain => terrain != :meadow and @corners.has(terrain))
}

fn Draft.ways(self) -> List<Way> { Way.all.filter(way => way != :blank and @sides.has(way)) }

fn Draft.has_loose_ends(self) -> Bool { @terrains().size + @ways().size > 0 }

// Rivers and railways keep off the sides that a lake touches, where there's no room to draw them.
fn Draft.can_exit(self, side: Side) -> Bool {
  @sides[Int(side)] is none
    and @corners[Int(side.start())] != :lake
    and @corners[Int(side.end())] != :lake
}

fn Draft.can_flood(self, corner: Corner) -> Bool {
  [Int(corner), (Int(corner) + 3) % 4].all(side => (@sides[side] else :blank) == :blank)
}

fn Draft.lay_ways(edit self, demand: Demand, edit rng: Rng) {
  if @ways().is_empty() and rng.chance(if @has_loose_ends() { 0.15 } else { 0.45 }) {
    @add_exit(pick(demand.ways, edit rng), edit rng)
  }

  for way in @ways() {
    if @sides.count(side => side == way) == 1 and rng.chance(0.85) { @add_exit(way, edit rng) }
  }

  if rng.chance(if demand.landmarks.has(:bridge) { 0.9 } else { 0.2 }) { @add_bridge() }
}

fn Draft.add_exit(edit self, way: Way, edit rng: Rng) {
  side = rng.choice(Side.all.filter(it => @can_exit(it))) else return
  @sides[Int(side)] = way
}

// If a way runs straight through, and there's room, lays the other kind across it.
fn Draft.add_bridge(edit self) {
  for (along, across) in [(Side.north, Side.east), (Side.east, Side.north)] {
    way = @sides[Int(along)] else continue
    if way == :blank or @sides[Int(along.opposite())] != way { continue }
    if not (@can_exit(across) and @can_exit(across.opposite())) { continue }
    for side in [across, across.opposite()] {
      @sides[Int(side)] = if way == :river { Way.railway } else { Way.river }
    }
  }
}

// A patch that has been started is usually rounded off, or else it would never be whole.
fn Draft.spread_terrain(edit self, demand: Demand, edit rng: Rng) {
  started = rng.choice(@terrains())
  terrain = started else pick(demand.terrains, edit rng)
  likelihood = if not @has_loose_ends() {
    0.55
  } else if demand.vast.has(terrain) {
    0.33
  } else {
    0.17
  }

  for i, corner in Corner.all {
    is_free = @corners[i] is none and (terrain != :lake or @can_flood(corner))
    if is_free and rng.chance(likelihood) { @corners[i] = terrain }
  }
}

fn Draft.finish(self, serial: Int) -> Stamp {
  var corners = [Terrain.meadow; 4], sides = [Way.blank; 4]
  for i in 0..4 {
    corners[i] = @corners[i] else :meadow
    sides[i] = @sides[i] else :blank
  }

  Stamp { serial, value: 1, corners, sides }
}

fn choose_landmark(stamp: Stamp, demand: Demand, edit rng: Rng) -> Landmark? {
  if suits(:bridge, stamp) { return :bridge }
  var candidates = Landmark.all.filter(landmark => suits(landmark, stamp))
  rng.shuffle(edit candidates)
  for landmark in candidates {
    if rng.chance(if demand.landmarks.has(landmark) { 0.33 } else { 0.1 }) { return landmark }
  }

  none
}

const plain_values: List<FaceValue> = [1, 1, 2, 2, 3, 3, 4, 5]
const landmark_values: List<FaceValue> = [3, 4, 5, 6, 7, 8]

fn choose_value(landmark: Landmark?, edit rng: Rng) -> FaceValue {
  pick(if landmark is none { plain_values } else { landmark_values }, edit rng)
}
