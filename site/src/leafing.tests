// Scrolling the album by the keyboard.
import test_tabs { BrowserTab, becomes_true, css, open_tab, wait }
import ./steps { choose_river, mail_and_return, mail_to_pip }

with test_tabs

const heading = css(".album h2")
const foot = "Found a new country"

fn is_in_sight(tab: BrowserTab, target: Str, height: Int) -> Bool {
  (box, bar) = (tab.bounding_box(target), tab.bounding_box(css(".app > header")))
  0.0 <= box.y <= F64(height) - box.height and not box.overlaps(bar)
}

// Returns how far down the album the key has gone, in pixels.
fn scroll_with(tab: BrowserTab, key: Str) -> F64 {
  before = tab.bounding_box(heading).y
  tab.press(key)
  wait(1s)
  before - tab.bounding_box(heading).y
}

test "Page Down moves the album down, End shows its foot and Home shows its heading again" {
  set_time_limit(2m)
  tab = open_tab("/")
  choose_river(tab)
  mail_and_return(tab, mail_to_pip)
  tab.click("Album")
  for (width, height) in [(1280, 800), (910, 560), (900, 700), (360, 700)] {
    tab.resize(width, height)
    for is_by_mouse in [false, true] {
      if is_by_mouse { tab.click(heading) } else { tab.press_in("How to play", "tab") }
      expect scroll_with(tab, "pagedown") > 0.0
      tab.press("end")
      expect becomes_true(2s, () => is_in_sight(tab, foot, height))
      tab.press("home")
      expect becomes_true(2s, () => is_in_sight(tab, heading, height))
      expect not tab.is_visible("Found a new country?")
    }
  }

  tab.press_in(foot, "space")
  expect tab.is_visible("Found a new country?")
}
