// The map on a phone, in a wide window and in a tall one.
const boxes = [Point(360.0, 291.0), Point(1500.0, 300.0), Point(580.0, 1100.0)]

fn is_near(a: F64, b: F64) -> Bool { (a - b).abs() < 0.01 }

test "zooming enlarges a country of any shape by the factor, up to the limit" (a: Spot, b: Spot) {
  country = Frame.around([a, b], margin)
  for box in boxes {
    expected = max(country.pixel_size(box) / 1.5, sea.pixel_size(box) / 5.0)
    expect is_near(enlarged(country, 1.5, box).pixel_size(box), expected)
  }
}

test "zooming keeps the middle, and a nudge goes a third of the way across" {
  box = Point(630.0, 240.0)
  close = enlarged(Frame.around([Spot { x: 4, y: 2 }, Spot { x: 6, y: 5 }], 40.0), 2.0, box)
  expect close.filling(box).view_box() == "235.0 280.0 630.0 240.0"
  expect nudged(close, :east, box).middle().svg() == "760.0 400.0"
  expect nudged(close, :north, box).middle().svg() == "550.0 320.0"
  expect can_enlarge(close) and not can_enlarge(enlarged(close, 2.0, box))
}

test "nudges bring any spot into view, at any scale" (spot: Spot) {
  for box in boxes {
    for factor in [1.5, 2.25, 3.375, 99.0] {
      var frame = enlarged(sea, factor, box)
      for _ in 0..15 {
        (seen, wanted) = (frame.filling(box), Frame.around([spot], 0.0))
        (away, slack) =
          (wanted.middle().minus(seen.middle()), seen.size.minus(wanted.size).times(0.5))
        if away.x.abs() > slack.x {
          frame = nudged(frame, if away.x > 0.0 { :east } else { :west }, box)
        }

        if away.y.abs() > slack.y {
          frame = nudged(frame, if away.y > 0.0 { :south } else { :north }, box)
        }
      }

      expect frame.filling(box).shows(spot)
    }
  }
}

test "the view stops at the edge of the sea" {
  box = boxes[each(0..3)]
  var frame = enlarged(sea, 5.0, box)
  for _ in 0..20 { frame = nudged(nudged(frame, :north, box), :west, box) }
  expect frame.filling(box).corner.svg() == "-30.0 -30.0"
}

test "the view reaches any spot from any other, at the same scale" (from: Spot, to: Spot) {
  for box in boxes {
    for factor in [1.5, 99.0] {
      start = reaching(enlarged(sea, factor, box), from, box)
      end = reaching(start, to, box)
      expect end.filling(box).shows(to) and is_near(end.size.x, start.size.x)
    }
  }
}
