import ./sketch { sketch }

const pair = sketch("""
  F   . ~ .
  # 2s# 5b#
  T   . ~ .
  """)

test "a sketch gives each stamp its corners, sides, value and landmark" {
  expect pair.map(placed => placed.spot) == [Spot { x: 0, y: 0 }, Spot { x: 1, y: 0 }]
  expect pair[0].stamp == Stamp {
    serial: 0,
    value: 2,
    corners: [:forest, :meadow, :meadow, :town],
    sides: [:blank, :railway, :blank, :railway],
    landmark: :station,
  }
}

test "a meadow has nothing on it, and is worth 1¢ unless it's given a value" {
  expect Stamp.meadow(0) == sketch(".   .\n  1\n.   .")[0].stamp
  expect Stamp.meadow(0, value: 7) == sketch(".   .\n  7\n.   .")[0].stamp
}

test "a quarter turn is clockwise" {
  turned = pair[0].stamp.turned(1)
  expect turned.terrain(:northeast) == :forest and turned.terrain(:northwest) == :town
  expect turned.exits(:railway) == [Side.north, Side.south]
}

test "turns add up" (stamp: Stamp, first: i8, second: i8) {
  expect stamp.turned(first).turned(second) == stamp.turned(Int(first) + second)
}

test "a railway can't run into a river" {
  expect agree(pair[0], pair[1])
  expect not agree(pair[0], Placed { ..pair[1], stamp: pair[1].stamp.turned(1) })
}
