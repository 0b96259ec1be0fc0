import json
import random
import ./game { Game }
import ./helpers { game_with_15_cents, spot, spots }
import ./sketch { sketch }
import ./stamp { FaceValue, Placed }

// The sailboat that finishes the opening lake, from (7, 5).
fn sailboat(playing: Game, value: FaceValue) -> Placed {
  Placed {
    spot: spot(7, 5),
    stamp: Stamp {
      serial: playing.issued,
      value,
      corners: [:lake, :meadow, :meadow, :meadow],
      sides: [:blank; 4],
      landmark: :sailboat,
    },
  }
}

test "an order is paid for, stuck down and counted as issued, and is then like any other stamp" {
  var playing = game_with_15_cents()
  (before, ordered) = (copy playing, sailboat(playing, 2))
  expect playing.order(ordered)
  expect playing.country.stamps == before.country.stamps + [ordered] and playing.tray == before.tray
  expect (playing.purse(), playing.issued) == (0, 18)
  playing.mail(spots([(6, 4), (7, 4), (5, 5), (6, 5), (7, 5)]), :collector(1))
  expect (playing.purse(), playing.spent) == (9, 15)
  expect json.try_decode<Game>(json.encode(playing)) == playing
}

test "an order changes nothing if it's too dear, misplaced, not allowed or out of date" {
  var playing = game_with_15_cents()
  fair = sailboat(playing, 2)
  meadow = Stamp { ..fair.stamp, corners: [:meadow; 4], landmark: none }
  for refused in [
    sailboat(playing, 3),
    Placed { spot: spot(8, 5), stamp: meadow },
    Placed { spot: spot(5, 4), stamp: meadow },
    Placed { ..fair, stamp: meadow },
    Placed { ..fair, stamp: Stamp { ..fair.stamp, landmark: :stag } },
    Placed { ..fair, stamp: Stamp { ..fair.stamp, serial: 16 } },
  ] {
    expect not playing.order(refused) and playing == game_with_15_cents()
  }
}

// The drawing is a sketch of one stamp, with a slash between its lines.
fn allows(drawing: Str) -> Bool { is_allowed(sketch(drawing.replace("/", "\n"))[0].stamp) }

test "each landmark is allowed with what it needs, and not with a little less" {
  for (enough, too_little) in [
    (". # ./  1s /.   .", ". ~ ./  1s /.   ."),
    (". ~ ./  1m /.   .", ". # ./  1m /.   ."),
    ("L   ./  1v /.   .", ". ~ ./  1v /.   ."),
    ("F   ./  1y /.   .", "T   ./  1y /.   ."),
    ("T   ./  1t /.   .", "F   ./  1t /.   ."),
    ("L   ./  1x /.   .", "F   T/  1x /.   ."),
    (".   ./  1x /.   .", ".   ./  1x /. ~ ."),
    ("F   T/  1c /.   .", "F   T/  1c /F   ."),
    ("F   ./  1c /.   .", "L   ./  1c /.   ."),
    (".   ./  1c /.   .", ".   ./# 1c /.   ."),
    (". ~ ./# 1b#/. ~ .", ". ~ ./# 1b~/. # ."),
  ] {
    expect allows(enough) and not allows(too_little)
  }
}

test "a crossing has to have its bridge, and no way leaves beside a lake" {
  expect not allows(". # ./~ 1 ~/. # .") and not allows(". # ./~ 1s~/. # .")
  expect not allows("L ~ ./  1  /.   .") and not allows("L   ./# 1  /.   .")
  expect allows("L   ./  1 ~/. # .")
}

test "a stamp that touches only a corner settles it, and its lake keeps two sides plain" {
  var playing = Game(1)
  playing.mail(spots([(6, 3), (6, 4), (6, 5)]), :home)
  settled = playing.country.settled_at(spot(6, 5))
  expect settled.corners == [:meadow, :lake, none, :meadow]
  expect settled.sides == [none, none, none, :blank]
  rivers = Stamp { serial: 17, value: 1, corners: [:town; 4], sides: [:river; 4] }
  expect fitted(rivers, settled) == Stamp {
    ..rivers,
    corners: [:meadow, :lake, :town, :meadow],
    sides: [:blank, :blank, :river, :blank],
  }
}

// Each design is stuck down in turn, so later ones meet neighbors that the printer would never
// make.
test "any choices fit any square, and just what would break the picture is fixed" (
  seed: u32,
  choices: [Stamp; 12],
) {
  var rng = random.new(seed), land = Game(1).country
  for wanted in choices {
    square = rng.choice(land.shore()) else panic("the sea isn't full")
    settled = land.settled_at(square)
    made = fitted(wanted, settled)
    for i in 0..4 {
      var other_corner = copy made, other_side = copy made
      other_corner.corners[i] = if made.corners[i] == :town { :forest } else { :town }
      other_side.sides[i] = if made.sides[i] == :river { :blank } else { :river }
      expect land.is_continued_by(Placed { spot: square, stamp: other_corner })
        == (settled.corners[i] is none)
      expect land.is_continued_by(Placed { spot: square, stamp: other_side })
        == (settled.sides[i] is none)
    }

    expect is_allowed(made) and land.stick(Placed { spot: square, stamp: made })
  }
}
