import ./helpers { country_of }
import ./post { Address, Refusal, wrap }
import ./sketch { sketch }

const isambard = Address.collector(6)
const colonel = Address.collector(9)
const amara_and_luis = Address.collector(11)
const mayor = Address.collector(15)

test "Isambard's bridge has to be on the long river" {
  elsewhere = sketch("""
    .   .   .   .
    ~ 2 ~ 2 ~ 2 ~
    . # .   .   .
    ~ 6b~
    . # .
    """)
  on_it = sketch("""
    . # .   .   .
    ~ 6b~ 3 ~ 3 ~
    . # .   .   .
    """)
  expect wrap(elsewhere, isambard) fails Refusal.wish_unmet
  expect wrap(on_it, isambard).stars() == 2
}

test "Amara and Luis refuse two stations on a short railway beside a long one" {
  lines = sketch("""
    .   .   .   .   .   .
    # 3 # 3 # 3 # 3 # 3 #
    .   .   .   .   .   .
    # 4s# 3s#
    .   .   .
    """)
  expect wrap(lines, amara_and_luis) fails Refusal.wish_unmet
}

test "their railway needn't be the longest, but enough of it has to be inside the tear" {
  land = country_of("""
    .   .   .   .   .   .   .
    # 1 # 1 # 1 # 1 # 1 # 1 #
    .   .   .   .   .   .   .
    # 2 # 5s# 5s# 2 # 2 #
    .   .   .   .   .   .
    """)
  shortened = land.stamps.map(placed => placed.spot).filter(spot => (spot.x, spot.y) != (4, 1))
  expect wrap(land.stamps, amara_and_luis).stars() == 2
  expect wrap(land.inside(shortened), amara_and_luis) fails Refusal.wish_unmet
}

test "the Mayor's station has to be beside the large town" {
  by_the_village = sketch("""
    .   .   .   .   .   .   .
      2   2   2   2   2   6s#
    .   T   T   T   .   T   .
      2   2   2   2   2   2
    .   .   .   .   .   .   .
    """)
  by_both = sketch("""
    .   .   .   .   . # .   .
      2   2   2   2   6s  2
    .   T   T   T   .   T   .
      2   2   2   2   2   2
    .   .   .   .   .   .   .
    """)
  expect wrap(by_the_village, mayor) fails Refusal.wish_unmet
  expect wrap(by_both, mayor).stars() == 2
}

test "the Colonel takes a duplicate and keeps back stars for it, as he says" {
  values = sketch("""
    .   .   .   .   .   .   .   .
      1   2   3   4   5   6   1
    .   .   .   .   .   .   .   .
    """)
  expect wrap(values[..6], colonel).stars() == 3 and wrap(values, colonel).stars() == 1
  expect letters[9].message.ends_with("I will take duplicates, but they will cost you stars.")
}
