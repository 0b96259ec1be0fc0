// Every game starts on the same island. The first letter can be answered at once, and the second
// needs just the sailboat from the tray.
import ./sketch { sketch }

pub const island = sketch(
  """
    F   F   .   . # .
      3y  1   2 # 1
    .   F   . # .   F   .
      1 ~ 4m  1   2   3
    .   . ~ T # .   L   .
          2   5s  1
        . ~ T # .   .
    """,
  left: 3,
  top: 3,
)

pub const first_tray = sketch("""
  L   .   F   .   T   .   .   .   .   .
    2v      3     ~ 2       4x    # 3
  .   .   .   .   . ~ .   .   .   T # .
  """)
