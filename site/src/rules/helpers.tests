import ./country { Country }
import ./grid { Spot }
import ./sketch { sketch }

pub fn spot(x: Int, y: Int) -> Spot { Spot.at(x, y) else panic("that's beyond the sea") }

pub fn country_of(drawing: Str) -> Country {
  var land = Country(), waiting = sketch(drawing)
  while waiting.find_where(placed => land.accepts(placed)) is some(next) {
    _ = land.stick(waiting.remove(next))
  }

  expect waiting.is_empty()
  land
}
