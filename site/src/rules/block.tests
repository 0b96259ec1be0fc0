import ./sketch { sketch }

test "a ring is a block, and its postage is the sum of its stamps" {
  ring = sketch("""
    .   .   .   .
      1   2   3
    .   .   .   .
      4       5
    .   .   .   .
      6   7   9
    .   .   .   .
    """)
  expect Block.of(ring)?.postage() == 37
}

test "stamps that meet only at a corner aren't a block" {
  diagonal = sketch("""
    .   .
      1
    .   .   .
          2
        .   .
    """)
  expect Block.of(diagonal) is none
}

expect Block.of([]) is none
