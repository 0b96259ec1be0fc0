// Puts stamps and spots into words.
import ../rules/country { Country }
import ../rules/grid { Corner, Spot }
import ../rules/stamp { Stamp, Terrain, Way }

pub fn stamp_summary(stamp: Stamp) -> Text {
  var parts: List<Text> = ["{stamp.value}¢ {stamp.landmark?.name else "stamp"}"]
  for terrain in [Terrain.forest, Terrain.lake, Terrain.town] {
    corners = Corner.all.filter(corner => stamp.terrain(corner) == terrain).map(it => "{it.name}")
    if not corners.is_empty() { parts.push("{terrain.name} to the {corners.join(" and ")}") }
  }

  for way in [Way.river, Way.railway] {
    sides = stamp.exits(way).map(it => "{it.name}")
    if not sides.is_empty() { parts.push("{way.name} going {sides.join(" and ")}") }
  }

  parts.join(", ")
}

pub fn spot_summary(land: Country, spot: Spot, is_offered: Bool) -> Text {
  contents = match land.stamps.first_where(placed => placed.spot == spot) {
    some(placed) => stamp_summary(placed.stamp)
    none => if is_offered { "your stamp fits here" } else { "sea" }
  }

  "Column {spot.x + 1}, row {spot.y + 1}: {contents}"
}
