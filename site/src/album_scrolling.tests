// Scrolling the album by the keyboard.
import test_tabs { BoundingBox, BrowserTab, becomes_true, css, open_tab, wait }
import ./rules/game { Game }
import ./rules/grid { all_spots }
import ./rules/helpers { game_with_meadows }
import ./devices { is_within, window }
import ./steps { choose_river, mail_and_return, mail_to_pip, open_saved }

with test_tabs

const heading = css(".album h2")
const foot = "Found a new country"

// Scrolling can stop a fraction of a pixel short, so the target's place is rounded.
fn shows_clear_of_tabs(tab: BrowserTab, target: Str, shown: BoundingBox) -> Bool {
  (box, bar) = (tab.bounding_box(target), tab.bounding_box(css(".app > header")))
  is_within(shown, BoundingBox { ..box, y: box.y.round() }) and not box.overlaps(bar)
}

// Returns how far down the album the key has gone, in pixels.
fn scroll_with(tab: BrowserTab, key: Str) -> F64 {
  before = tab.bounding_box(heading).y
  tab.press(key)
  wait(1s)
  before - tab.bounding_box(heading).y
}

test "Page Down moves the album down, End shows its foot and Home shows its heading again" {
  set_time_limit(2m)
  tab = open_tab("/")
  choose_river(tab)
  mail_and_return(tab, mail_to_pip)
  tab.click("Album")
  for (width, height) in [(1280, 800), (910, 560), (900, 700), (360, 700)] {
    tab.resize(width, height)
    for is_by_mouse in [false, true] {
      if is_by_mouse { tab.click(heading) } else { tab.press_in("How to play", "tab") }
      expect scroll_with(tab, "pagedown") > 0.0
      tab.press("end")
      expect becomes_true(2s, () => shows_clear_of_tabs(tab, foot, window(width, height)))
      tab.press("home")
      expect becomes_true(2s, () => shows_clear_of_tabs(tab, heading, window(width, height)))
      expect not tab.is_visible("Found a new country?")
    }
  }

  tab.press_in(foot, "space")
  expect tab.is_visible("Found a new country?")
}

// Three scenes, and then a sea that has gone home in 18 pieces, which fill several screens.
fn long_album() -> Game {
  var playing = game_with_meadows(108, answered: 3)
  for piece in all_spots.chunks(6) { playing.mail(piece, :home) }
  playing
}

const windows = [(1280, 800), (1280, 400), (901, 560), (901, 260), (900, 700), (320, 260)]

test "in any window, each key scrolls a long album its own way, and one press reaches either end" {
  set_time_limit(2m)
  (width, height) = windows[each(0..6)]
  tab = open_saved(long_album())
  tab.resize(width, height)
  tab.click("Album")

  // The focus is still on the album's tab, where the other keys choose a tab.
  expect scroll_with(tab, "pagedown") > 0.0 and scroll_with(tab, "pageup") < 0.0
  tab.press_in("How to play", "tab")
  for key in ["down", "pagedown", "space"] { expect scroll_with(tab, key) > 0.0 }
  _ = scroll_with(tab, "end")
  expect shows_clear_of_tabs(tab, foot, window(width, height))
  for key in ["up", "pageup"] { expect scroll_with(tab, key) < 0.0 }
  _ = scroll_with(tab, "home")
  expect shows_clear_of_tabs(tab, heading, window(width, height))
}

test "going back up a long album by Shift+Tab never hides a button under the tabs" {
  set_time_limit(2m)
  tab = open_saved(long_album())
  tab.resize(901, 560)
  tab.click("Album")
  tab.focus(foot)
  for _ in 0..18 {
    tab.press("shift+tab")
    expect becomes_true(2s, () => shows_clear_of_tabs(tab, css("button:focus"), window(901, 560)))
  }

  expect tab.bounding_box(css(".app > header")).y == 0.0
}
