// Puts stamps, pieces and spots into words.
import ../rules/block { Block }
import ../rules/country { Country }
import ../rules/grid { Corner, Spot }
import ../rules/stamp { Landmark, Stamp, Terrain, Way }

pub fn stamp_name(stamp: Stamp) -> Text { "{stamp.value}¢ {stamp.landmark?.name else "stamp"}" }

pub fn stamp_summary(stamp: Stamp) -> Text {
  var parts: List<Text> = [stamp_name(stamp)]
  for terrain in [Terrain.forest, Terrain.lake, Terrain.town] {
    corners = Corner.all.filter(corner => stamp.terrain(corner) == terrain).map(it => "{it.name}")
    if not corners.is_empty() { parts.push("{terrain.name} to the {corners.join(" and ")}") }
  }

  for way in [Way.river, Way.railway] {
    sides = stamp.exits(way).map(it => "{it.name}")
    if not sides.is_empty() { parts.push("{way.name} going {sides.join(" and ")}") }
  }

  parts.join(", ")
}

pub fn contents(block: Block) -> Text {
  "{block.stamps.size.with_noun("stamp", "stamps")}, {block.postage()}¢"
}

// A piece is known by its landmarks, and by the square where its top row begins.
pub fn piece_summary(block: Block) -> Text {
  stamps = block.stamps.sorted_by(placed => (placed.spot.y, placed.spot.x))
  sights = Landmark.all.filter(it => stamps.any(placed => placed.stamp.landmark == it))
  with_sights = if sights.is_empty() { "" } else { " with {sights.map(it => it.name).join(", ")}" }
  "{stamps.size.with_noun("stamp", "stamps")}{with_sights}, from {square(stamps[0].spot)}"
}

pub fn square(spot: Spot) -> Text { "column {spot.x + 1}, row {spot.y + 1}" }

pub fn spot_summary(land: Country, spot: Spot, is_offered: Bool) -> Text {
  contents = match land.stamps.first_where(placed => placed.spot == spot) {
    some(placed) => stamp_summary(placed.stamp)
    none => if is_offered { "your stamp fits here" } else { "sea" }
  }

  "Column {spot.x + 1}, row {spot.y + 1}: {contents}"
}
