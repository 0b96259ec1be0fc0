import ./sketch { sketch }

// Pip wants a river through 3 stamps, would like a watermill, and lives 7¢ away.
const pip = Address.collector(0)

const river = sketch("""
  .   .   .   .   .   .   .   .
  ~ 5m~ 1 ~ 1 ~ 4 ~ 2 ~ 3 ~ 9m~
  .   .   .   .   .   .   .   .
  """)

test "each reason for refusing a piece" {
  expect wrap([], pip) fails Refusal.nothing_torn
  expect wrap([river[0], river[1], river[2], river[4]], pip) fails Refusal.in_pieces
  expect wrap(river[5..7], pip) fails Refusal.wish_unmet
  expect wrap(river[1..4], pip) fails Refusal.short_by(1)
}

test "the postscript and exact postage each earn a star" {
  expect wrap(river[3..6], pip).stars() == 1
  expect wrap(river[2..5], pip).stars() == 2
  expect wrap(river[4..7], pip).stars() == 2
  expect wrap(river[0..3], pip).stars() == 3
}

test "any one stamp can go home, for 1¢ and no stars" (placed: Placed) {
  expect wrap([placed], :home).stars() == 0
  expect wrap([placed], :home).due == 1
}
