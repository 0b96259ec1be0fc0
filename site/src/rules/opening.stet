// Every game starts on the same island. The first letter can be answered at once, and the second
// needs just the sailboat from the tray.
import ./grid { Crossing }
import ./sketch { sketch }

pub const island = sketch(
  """
    F   F   .   . # .
      3y  1   2 # 1
    .   F   . # .   F   .
      1 ~ 4m  1   2   3
    .   . ~ T # .   L   .
          2   5s  1
        . ~ T # .   .
    """,
  left: 3,
  top: 3,
)

pub const first_tray = sketch("""
  L   .   F   .   T   .   .   .   .   .
    2v      3     ~ 2       4x    # 3
  .   .   .   .   . ~ .   .   .   T # .
  """)

// The tear that answers the first letter, which the map shows to a new player.
pub const first_tear = [Crossing { x: 3, y: 4 }, Crossing { x: 5, y: 4 }, Crossing { x: 5, y: 6 }]
