import ./helpers { spot }

const river = [Spot { x: 3, y: 4 }, Spot { x: 4, y: 4 }, Spot { x: 4, y: 5 }]

test "the opening river goes to Pip, and the next letter arrives" {
  var game = Game(1)
  expect game.waiting_letters() == [0, 1, 2]
  game.mail(river, :collector(0))
  expect game.waiting_letters() == [1, 2, 3]
  expect (game.stars(), game.country.stamps.size, game.stamps_mailed()) == (3, 9, 3)
}

test "a station that's left outside the tear doesn't count" {
  var game = Game(1)
  expect game.stick(0, 0, spot(7, 5))
  lake = [spot(6, 4), spot(7, 4), spot(6, 5), spot(7, 5)]
  expect game.mail(lake, :collector(1)) fails Refusal.wish_unmet
  game.mail(lake.list() + [spot(5, 5)], :collector(1))
  expect game.stars() == 3
}

test "a collector who hasn't written gets nothing" {
  var game = Game(1)
  expect game.mail(river, :collector(9)) fails Refusal.not_asked
}

test "a saved game reads back, unless a stamp has been copied or the postage raised" {
  var game = Game(1)
  game.mail(river, :collector(0))
  saved = json.encode(game)
  expect json.try_decode<Game>(saved) == game
  expect json.try_decode<Game>(saved.replace(`"serial":3,`, `"serial":2,`)) is none
  expect json.try_decode<Game>(saved.replace(`"due":7`, `"due":8`)) is none
}

test "a saved game is refused if its picture is broken, or a mailed block is in pieces" {
  var game = Game(1)
  game.mail(river, :collector(0))
  saved = json.encode(game)
  (stag, mailed, at_sea) = (`"x":3,"y":3`, `"x":4,"y":5`, `"x":0,"y":0`)
  expect json.try_decode<Game>(saved.replace(stag, at_sea)) is not none
  expect json.try_decode<Game>(saved.replace(stag, mailed)) is none
  expect json.try_decode<Game>(saved.replace(mailed, at_sea)) is none
}
