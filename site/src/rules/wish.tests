import ./sketch { sketch }

// Stamps 0 to 3 are the top row, 4 to 7 the middle one and 8 to 11 the bottom one.
const valley = """
  .   .   . # .   F
    1   2   3s  4y
  .   L   . # .   F
    1v  1   2   2
  .   .   . # .   .
  ~ 1 ~ 1   5 # 1s
  .   .   .   T   T
  """

fn piece(drawing: Str, serials: [Int]) -> Block {
  stamps = sketch(drawing).filter(placed => serials.has(placed.stamp.serial))
  Block.of(stamps) else panic("those stamps aren't in one piece")
}

fn all_of(drawing: Str) -> Block { Block.of(sketch(drawing)) else panic("that isn't one piece") }

test "each wish is met by one piece of the valley, and not by a piece that's nearly the same" {
  cases: List<(Wish, List<Int>, List<Int>)> = [
    (:shows(:forest, 2), [3, 7], [2, 3]),
    (:whole(:lake), [0, 1, 4, 5], [0, 1, 4]),
    (:beside(:station, :lake), [0, 1, 4, 5, 2], [0, 1, 5, 2]),
    (:beside(:station, :lake), [0, 1, 4, 5, 2], [0, 1, 4, 5, 6, 10, 11]),
    (:beside(:sailboat, :lake), [0, 1, 4, 5], [4]),
    (:beside_vast(:station, :lake, 4), [0, 1, 4, 5, 2], [0, 1, 5, 2]),
    (:runs(:river, 2), [8, 9], [9, 10]),
    (:runs(:railway, 3), [2, 6, 10], [2, 3, 7, 11, 10]),
    (:sights(:station, 2), [2, 3, 7, 11], [2, 3, 7]),
    (:along(:station, 2, :railway, 1), [2, 6, 10, 11], [2, 3, 7, 11]),
    (:along(:station, 1, :railway, 3), [2, 6, 10], [2, 6, 7, 11]),
    (:no_terrain(:town), [8, 9], [9, 10]),
    (:no_way(:river), [4, 5], [4, 8]),
    (:at_most(2), [0, 1], [0, 1, 2]),
    (:strip(3), [0, 4, 8], [0, 4, 8, 9]),
    (:strip(3), [0, 1, 2, 3], [0, 1]),
    (:ring, [0, 1, 2, 4, 6, 8, 9, 10], [0, 1, 2, 4, 5, 6, 8, 9, 10]),
    (:ring, [0, 1, 2, 3, 4, 6, 7, 8, 9, 10], [0, 1, 2, 4, 6, 8, 9]),
    (:face_values(3), [0, 1, 2], [0, 1, 5, 6]),
  ]
  (wish, enough, too_little) = cases[each(0..cases.size)]
  expect wish.is_met(piece(valley, enough))
  expect not wish.is_met(piece(valley, too_little))
}

test "a forest that runs into the sea isn't whole" {
  expect not Wish.whole(:forest).is_met(all_of(valley))
}

test "a lake that the tear cuts isn't vast, however many stamps it crosses" {
  lake = """
    .   .   .   .   .   .
      1   1   1   1   1
    .   L   L   L   L   .
      1   1   1   1   1
    .   .   .   .   .   .
    """
  wish = Wish.vast(:lake, 8)
  expect wish.progress(all_of(lake)).have == 10
  expect wish.progress(piece(lake, [0, 1, 2, 3, 4, 5, 6, 7, 8])).have == 0
}

test "only whole lakes count toward several" {
  lakes = """
    .   .   .   .   .
      1   1   1   1
    .   L   .   L   .
      1   1   1   1
    .   .   .   .   .
    """
  wish = Wish.several(:lake, 2)
  expect wish.is_met(all_of(lakes))
  expect wish.progress(piece(lakes, [0, 1, 2, 3, 4, 5, 6])).have == 1
  expect wish.progress(piece(lakes, [0, 1, 2, 3])).have == 0
}

test "a landmark is beside a lake across an edge, but not across a corner" {
  shore = all_of("""
    .   .   .   .
      1   1   1c
    .   L   .   .
      1   1   1
    .   .   .   .
      1x  1   1s
    .   .   .   .
    """)
  expect Wish.beside(:castle, :lake).is_met(shore)
  expect Wish.beside(:windmill, :lake).is_met(shore)
  expect not Wish.beside(:station, :lake).is_met(shore)
}

test "a station beside a cut lake doesn't count, even if another lake is whole" {
  lakes = all_of("""
    .   .   .   .   .
      1   1   1   1s
    .   L   .   .   L
      1   1   1   1
    .   .   .   .   .
    """)
  expect Wish.whole(:lake).is_met(lakes)
  expect not Wish.beside(:station, :lake).is_met(lakes)
}

test "lakes join along a side, but not across a diagonal" {
  lakes = all_of("""
    .   .   .   .   .
      1   1   1   1
    .   L   L   .   .
      1   1   1   1
    .   .   .   L   .
      1   1   1   1
    .   .   .   .   .
    """)
  expect Wish.several(:lake, 3).progress(lakes) == Progress { have: 2, need: 3 }
  expect Wish.vast(:lake, 6).progress(lakes) == Progress { have: 6, need: 6 }
}

test "rivers that run side by side aren't one river" {
  rivers = all_of("""
    . ~ . ~ .
      1   1
    . ~ . ~ .
    """)
  expect Wish.runs(:river, 2).progress(rivers).have == 1
}

test "a lake doesn't reach across a strait" {
  shores = sketch("""
    .   L   L   .
      1       1
    .   .   .   .
    """)
  expect patches(shores, :lake).size == 2
}

test Wish.describe {
  :shows(:forest, 6)               => "6 stamps that show some forest"
  :whole(:town)                    => "A whole town"
  :vast(:lake, 8)                  => "A whole lake across 8 stamps"
  :several(:lake, 2)               => "2 whole lakes"
  :beside(:castle, :forest)        => "A castle beside a whole forest"
  :runs(:railway, 4)               => "One railway through 4 stamps"
  :sights(:church, 1)              => "A church"
  :sights(:church, 2)              => "2 churches"
  :along(:bridge, 1, :river, 3)    => "A bridge on a river through 3 stamps"
  :along(:station, 2, :railway, 5) => "2 stations on one railway through 5 stamps"
  :beside_vast(:station, :town, 8) => "A station beside a whole town across 8 stamps"
  :no_terrain(:town)               => "No town"
  :no_way(:railway)                => "No railway"
  :at_most(7)                      => "No more than 7 stamps"
  :strip(5)                        => "A straight strip of 5 or more"
  :ring                            => "A ring of stamps around a hole"
  :face_values(6)                  => "6 different face values"
}
