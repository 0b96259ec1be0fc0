import json
import ./game { Game }
import ./helpers { game_with, game_with_15_cents, spot, spots }
import ./sketch { sketch }

test "the purse starts empty, and stars and home both pay into it" {
  var playing = Game(1)
  expect playing.purse() == 0
  playing.mail(spots([(3, 4), (4, 4), (4, 5)]), :collector(0))
  expect playing.purse() == 9
  playing.mail(spots([(3, 3), (4, 3), (5, 3), (6, 3)]), :home)
  expect playing.purse() == 15
  playing.mail([spot(5, 4)], :home)
  expect (from_stars(playing.album), from_home(playing.album), playing.purse()) == (9, 6, 15)
}

test "a later scene pays only for the stars that it adds" {
  rivers = sketch("""
    .   .   .   .
    ~ 3 ~ 3 ~ 1 ~
    .   .   .   .
    ~ 3 ~ 3 ~ 3 ~
    .   .   .   .
    ~ 3m~ 3 ~ 1 ~
    .   .   .   .
    """)

  // Pip has given two stars and everyone else three, so only Pip's letter comes round again.
  var saved = json.encode(game_with(rivers, answered: 18))
  for number in 1..18 {
    saved = saved.replace(
      "\"collector\":{number}},\"due\":1,\"grants_postscript\":false",
      "\"collector\":{number}},\"due\":{1 + number % 9},\"grants_postscript\":true",
    )
  }

  var playing = json.decode<Game>(saved), paid = List<(Int, Int)>()
  expect playing.stars_from(0) == 2 and playing.purse() == 53 * 3
  for river in rivers.chunks(3) {
    before = playing.purse()
    playing.mail(river.map(placed => placed.spot), :collector(0))
    paid.push((playing.album[playing.album.size - 1].stars(), playing.purse() - before))
  }

  expect paid == [(2, 0), (1, 0), (3, 3)]
}

test "a save that has spent more than it earned is refused, and one with no purse has spent nothing" {
  saved = json.encode(game_with_15_cents())
  purse_with = [`,"spent":15`, `,"spent":16`, `,"spent":-1`, ""].map(
    spent => json.try_decode<Game>(saved.replace(`,"spent":0`, spent))?.purse()
  )
  expect purse_with == [0, none, none, 15]
}
