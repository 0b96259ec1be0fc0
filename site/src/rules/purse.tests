import json
import ./game { Game }
import ./helpers { game_with_15_cents, spot, spots }
import ./post { wrap }
import ./sketch { sketch }

test "the purse starts empty, and stars and home both pay into it" {
  var playing = Game(1)
  expect playing.purse() == 0
  playing.mail(spots([(3, 4), (4, 4), (4, 5)]), :collector(0))
  expect playing.purse() == 9
  playing.mail(spots([(3, 3), (4, 3), (5, 3), (6, 3)]), :home)
  expect playing.purse() == 15
  playing.mail([spot(5, 4)], :home)
  expect (from_stars(playing.album), from_home(playing.album), playing.purse()) == (9, 6, 15)
}

test "a later scene pays only for the stars that it adds" {
  rivers = sketch("""
    .   .   .   .
    ~ 3 ~ 3 ~ 1 ~
    .   .   .   .
    ~ 3m~ 3 ~ 3 ~
    .   .   .   .
    ~ 3 ~ 3 ~ 3 ~
    .   .   .   .
    ~ 3m~ 3 ~ 1 ~
    .   .   .   .
    """)

  var album = List<Parcel>(), paid = List<(Int, Int)>()
  for river in rivers.chunks(3) {
    before = earnings(album)
    album.push(wrap(river, :collector(0)))
    paid.push((album[album.size - 1].stars(), earnings(album) - before))
  }

  expect paid == [(2, 6), (2, 0), (1, 0), (3, 3)]
}

test "a save that has spent more than it earned is refused, and one with no purse has spent nothing" {
  saved = json.encode(game_with_15_cents())
  purse_with = [`,"spent":15`, `,"spent":16`, `,"spent":-1`, ""].map(
    spent => json.try_decode<Game>(saved.replace(`,"spent":0`, spent))?.purse()
  )
  expect purse_with == [0, none, none, 15]
}
