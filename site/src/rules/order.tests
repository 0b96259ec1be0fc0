import json
import ./game { Game }
import ./helpers { game_with_15_cents, spot, spots }
import ./sketch { sketch }
import ./stamp { FaceValue, Placed }

// The sailboat that finishes the opening lake, from (7, 5).
fn sailboat(playing: Game, value: FaceValue) -> Placed {
  Placed {
    spot: spot(7, 5),
    stamp: Stamp {
      serial: playing.issued,
      value,
      corners: [:lake, :meadow, :meadow, :meadow],
      sides: [:blank; 4],
      landmark: :sailboat,
    },
  }
}

test "an order is paid for, stuck down and counted as issued, and is then like any other stamp" {
  var playing = game_with_15_cents()
  (before, ordered) = (copy playing, sailboat(playing, 2))
  expect playing.order(ordered)
  expect playing.country.stamps == before.country.stamps + [ordered] and playing.tray == before.tray
  expect (playing.purse(), playing.issued) == (0, 18)
  playing.mail(spots([(6, 4), (7, 4), (5, 5), (6, 5), (7, 5)]), :collector(1))
  expect (playing.purse(), playing.spent) == (9, 15)
  expect json.try_decode<Game>(json.encode(playing)) == playing
}

test "an order changes nothing if it's too dear, misplaced, not allowed or out of date" {
  var playing = game_with_15_cents()
  fair = sailboat(playing, 2)
  meadow = Stamp { ..fair.stamp, corners: [:meadow; 4], landmark: none }
  for refused in [
    sailboat(playing, 3),
    Placed { spot: spot(8, 5), stamp: meadow },
    Placed { spot: spot(5, 4), stamp: meadow },
    Placed { ..fair, stamp: meadow },
    Placed { ..fair, stamp: Stamp { ..fair.stamp, landmark: :stag } },
    Placed { ..fair, stamp: Stamp { ..fair.stamp, serial: 16 } },
  ] {
    expect not playing.order(refused) and playing == game_with_15_cents()
  }
}

// The drawing is a sketch of one stamp, with a slash between its lines.
fn allows(drawing: Str) -> Bool { is_allowed(sketch(drawing.replace("/", "\n"))[0].stamp) }

test "each landmark is allowed with what it needs, and not with a little less" {
  for (enough, too_little) in [
    (". # ./  1s /.   .", ". ~ ./  1s /.   ."),
    (". ~ ./  1m /.   .", ". # ./  1m /.   ."),
    ("L   ./  1v /.   .", ". ~ ./  1v /.   ."),
    ("F   ./  1y /.   .", "T   ./  1y /.   ."),
    ("T   ./  1t /.   .", "F   ./  1t /.   ."),
    ("L   ./  1x /.   .", "F   T/  1x /.   ."),
    (".   ./  1x /.   .", ".   ./  1x /. ~ ."),
    ("F   T/  1c /.   .", "F   T/  1c /F   ."),
    ("F   ./  1c /.   .", "L   ./  1c /.   ."),
    (".   ./  1c /.   .", ".   ./# 1c /.   ."),
    (". ~ ./# 1b#/. ~ .", ". ~ ./# 1b~/. # ."),
  ] {
    expect allows(enough) and not allows(too_little)
  }
}

test "a crossing has to have its bridge, and no way leaves beside a lake" {
  expect not allows(". # ./~ 1 ~/. # .") and not allows(". # ./~ 1s~/. # .")
  expect not allows("L ~ ./  1  /.   .") and not allows("L   ./# 1  /.   .")
  expect allows("L   ./  1 ~/. # .")
}
