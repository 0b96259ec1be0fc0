import json
import ./game { Game }
import ./helpers { game_with, game_with_15_cents, spot, spots }
import ./order { fitted }
import ./robot
import ./sketch { sketch }
import ./stamp { Stamp }

// Checks that the piece is refused with nothing changed, and says why it is.
fn refusal(playing: Game, index: Int) -> Obstacle? {
  var tried = copy playing
  expect not tried.bring_back(index) and tried == playing
  obstacle_to(playing.album[index].block, playing.country, playing.purse())
}

fn in_order(stamps: [Placed]) -> List<Placed> { stamps.sorted_by(placed => placed.stamp.serial) }

fn buy(edit playing: Game, x: Int, y: Int) -> Placed {
  wanted = Stamp.meadow(playing.issued)
  placed = Placed {
    spot: spot(x, y),
    stamp: fitted(wanted, playing.country.settled_at(spot(x, y))),
  }

  expect playing.order(placed)
  placed
}

test "a piece comes back as it went, even as an island, for what it paid" {
  var playing = Game(1)
  playing.mail([spot(7, 4)], :home)
  playing.mail(spots([(6, 3), (6, 4), (6, 5)]), :home)
  expect playing.purse() == 5
  expect playing.bring_back(0) and playing.purse() == 3 and playing.country.has(spot(7, 4))
  expect playing.bring_back(0) and playing.purse() == 0 and playing.album.is_empty()
  expect in_order(playing.country.stamps) == Game(1).country.stamps
  expect (playing.issued, playing.spent, playing.tray) == (17, 0, Game(1).tray)
}

test "a collector's scene stays in the album, though nothing is in its way" {
  expect refusal(game_with_15_cents(), 0) is none
}

test "a piece waits while a stamp is on its square, even one that matches" {
  var playing = Game(1)
  playing.mail([spot(6, 5)], :home)
  playing.mail(spots([(3, 3), (4, 3), (5, 3), (3, 4), (4, 4), (4, 5)]), :home)
  squatter = buy(edit playing, 6, 5)
  expect refusal(playing, 0) == some(:covered_by(squatter))
  playing.mail([spot(6, 5)], :home)
  expect playing.bring_back(0)
  expect refusal(playing, 1) is some(:covered_by(_))
}

test "a piece waits while a neighbor cuts its river or its forest, even at just a corner" {
  (x, y, clashes) = each((0, 1, true), (2, 1, true), (2, 2, true), (2, 0, false), (0, 2, false))
  var playing = game_with(sketch("""
    .   .   .   .   .
      1           1
    .   .   .   .   .
        ~ 9       1
    .   .   F   .   .
                  1
    .   .   .   .   .
      1
    .   .
    """))
  playing.mail([spot(1, 1)], :home)
  neighbor = Placed { spot: spot(x, y), stamp: playing.tray[0] }
  expect playing.stick(0, 0, neighbor.spot)
  if clashes {
    expect refusal(playing, 0) == some(:clashes_with(neighbor))
    playing.mail([neighbor.spot], :home)
  }

  expect playing.bring_back(0)
}

test "a piece waits while the purse is short, and can take its last cent" {
  var playing = game_with_15_cents()
  _ = buy(edit playing, 7, 5)
  expect refusal(playing, 1) == some(:short_by(2))
  playing.mail([spot(6, 4)], :home)
  expect refusal(playing, 1) == some(:short_by(1))
  playing.mail([spot(7, 4)], :home)
  expect playing.bring_back(2) and playing.bring_back(1)
  expect (playing.purse(), playing.spent) == (0, 11)
}

test "a piece whose own picture is broken, in an edited save, stays home" {
  var playing = Game(1)
  playing.mail(spots([(3, 4), (4, 4)]), :home)
  edited = json.encode(playing).replace(`"x":3,"y":4`, `"x":4,"y":5`)
  expect refusal(json.decode<Game>(edited), 0) == some(:broken)
}

test "late in a game, a piece that comes back leaves the scenes, the stars and the letters alone" {
  set_time_limit(2m)
  var playing = robot.played(1, 20), returned = 0
  for placed in copy playing.country.stamps { playing.mail([placed.spot], :home) }
  before = copy playing
  for index in 0..before.album.size {
    if playing.bring_back(index - returned) { returned += 1 }
    expect playing.waiting_letters() == before.waiting_letters()
      and playing.stars() == before.stars()
  }

  expect playing.album.filter(it => it.to != :home) == before.album.filter(it => it.to != :home)
  expect returned > 5 and playing.album.any(it => it.to == :home)
  expect json.try_decode<Game>(json.encode(playing)) == playing
}
