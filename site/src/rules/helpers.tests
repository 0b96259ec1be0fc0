import json
import ./country { Country }
import ./game { Game, tray_size }
import ./grid { Spot, all_spots }
import ./sketch { sketch }
import ./stamp { Placed, Stamp }

pub fn spot(x: Int, y: Int) -> Spot { Spot.at(x, y) else panic("that's beyond the sea") }

pub fn country_of(drawing: Str) -> Country {
  var land = Country(), waiting = sketch(drawing)
  while waiting.find_where(placed => land.accepts(placed)) is some(next) {
    _ = land.stick(waiting.remove(next))
  }

  expect waiting.is_empty()
  land
}

pub fn meadow(serial: Int) -> Stamp { Stamp.meadow(serial, value: 1 + serial % 9) }

// A game with this land, whose stamps are numbered from 0. Its first few letters have been
// answered, for one or two stars each, or for three if the answers were perfect.
pub fn game_with(land: [Placed], answered: Int = 0, is_perfect: Bool = false) -> Game {
  album = List.filled_by(answered, number => {
    sent = Placed { spot: spot(0, 0), stamp: meadow(land.size + number) }
    due = if is_perfect { sent.stamp.value } else { 1 }
    """
      \{"block": \{"stamps": [{json.encode(sent)}]}, "to": \{"collector": {number}},
      "due": {due}, "grants_postscript": {is_perfect}}
      """
  })

  used = land.size + answered
  tray = List.filled_by(tray_size, slot => meadow(used + slot))
  json.try_decode<Game>("""
    \{"seed": 1, "issued": {used + tray_size}, "tray": {json.encode(tray)},
    "country": \{"stamps": {json.encode(land.list())}}, "album": [{album.join(",")}]}
    """)
    else panic("that isn't a game")
}

// Its stamps fill the sea in reading order, and their values go round from 1¢ to 9¢.
pub fn game_with_meadows(count: Int, answered: Int = 0) -> Game {
  land = List.filled_by(count, i => Placed { spot: all_spots[i], stamp: meadow(i) })
  game_with(land, answered: answered)
}

pub fn spots(places: [(Int, Int)]) -> List<Spot> { places.map(((x, y)) => spot(x, y)) }

// Pip has had the river, and the top row has gone home, which leaves 15¢ in the purse.
pub fn game_with_15_cents() -> Game {
  var earning = Game(1)
  earning.mail(spots([(3, 4), (4, 4), (4, 5)]), :collector(0))
  earning.mail(spots([(3, 3), (4, 3), (5, 3), (6, 3)]), :home)
  earning
}
