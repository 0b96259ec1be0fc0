// Dragging a stamp from the tray, while something else is going on.
import test_tabs { BrowserTab, css, open_tab, wait }
import ./steps { map, pocket, saved_game, stamps_on_map }

with test_tabs

const windmill = pocket(4)

fn open_phone() -> BrowserTab {
  tab = open_tab("/")
  tab.resize(360, 700)
  tab
}

fn last_stuck(tab: BrowserTab) -> Text {
  placed = saved_game(tab).country.stamps.last() else panic("the country is empty")
  "{placed.stamp.landmark?.name else "stamp"} on ({placed.spot.x},{placed.spot.y})"
}

type Meddling = comes_late | rests_and_slips | rests_and_lifts

test "the windmill is stuck where it's let go, wherever another finger is on the map" {
  set_time_limit(2m)
  meddling = Meddling.all[each(0..3)]
  tab = open_phone()

  // These are a dotted square, one that isn't, and the stag.
  for (x, y) in [(650.0, 650.0), (250.0, 650.0), (350.0, 350.0)] {
    if meddling != :comes_late { tab.finger_down(map, x, y, finger: 2) }
    tab.finger_down(windmill, 20.0, 20.0)
    tab.finger_move(map, 550.0, 250.0)
    match meddling {
      :comes_late => tab.finger_down(map, x, y, finger: 2)
      :rests_and_slips => tab.finger_move(map, x + 2.0, y, finger: 2)
      :rests_and_lifts => tab.finger_up(finger: 2)
    }

    tab.finger_up()
    if meddling != :rests_and_lifts { tab.finger_up(finger: 2) }
    expect stamps_on_map(tab) == 13 and last_stuck(tab) == "windmill on (5,2)"
    expect tab.count(css(".loose, .trail")) == 0
    tab.click("Undo")
    wait(1s)
  }
}
