// Steps and readings that the page tests share.
import json
import test_tabs { BrowserTab, css, open_tab, wait }
import ./rules/game { Game }
import ./views/words

pub const map = css("#map")

pub fn pocket(number: Int) -> Text { css(".pocket:nth-of-type({number})") }

// These are the pockets that they're in as a game begins.
pub const sailboat = pocket(1)
pub const windmill = pocket(4)

pub fn dotted_square(x: Int, y: Int) -> Text {
  css(".offer[transform='translate({x * 100}.0 {y * 100}.0)']")
}

// The pieces that have been sent home are numbered from 1.
pub fn bring_back_button(number: Int) -> Text { css(".keepsakes li:nth-child({number}) button") }

// Pressed in this order, each of these moves the view.
pub const view_buttons = [
  "Zoom in", "Look east", "Look south", "Look west", "Look north", "Zoom out", "Zoom in",
  "Show all",
]

pub fn stamps_on_map(tab: BrowserTab) -> Int { tab.count(css(".land .stamp")) }

pub fn view_of(tab: BrowserTab) -> Text {
  tab.attribute(map, "viewBox") else panic("it has no frame")
}

pub fn whereabouts(tab: BrowserTab) -> Text { tab.texts(css("#whereabouts")).join("") }

// The point is measured in stamps, from the northwest corner of the sea.
pub fn point_to(tab: BrowserTab, x: F64, y: F64) { tab.point_at(map, x * 100.0, y * 100.0) }

pub fn click_spots(tab: BrowserTab, spots: [(Int, Int)]) {
  for (x, y) in spots {
    point_to(tab, F64(x) + 0.5, F64(y) + 0.5)
    tab.pointer_down()
    tab.pointer_up()
  }
}

pub fn click_all(tab: BrowserTab, targets: [Str]) {
  for target in targets { tab.click(target) }
}

pub fn press_all(tab: BrowserTab, keys: Str) {
  for key in keys.split(' ') {
    if key == "plus" {
      // `press` would take a + for the one in "ctrl+z".
      tab.key_down("+")
      tab.key_up("+")
    } else {
      tab.press(key)
    }
  }
}

// Finishes the opening lake.
pub fn stick_sailboat(tab: BrowserTab) {
  tab.click(sailboat)
  click_spots(tab, [(7, 5)])
}

// This needs no layout, so a test that has no other use for Chromium runs without it.
pub fn stick_sailboat_by_keys(tab: BrowserTab) {
  tab.click(sailboat)
  tab.focus(map)
  press_all(tab, "right right right down down down enter")
}

pub fn scales(tab: BrowserTab) -> Text { tab.texts(css("#scales")).join("") }

pub fn purse(tab: BrowserTab) -> Text { tab.texts(css("#purse strong")).join("") }

pub fn design_for(tab: BrowserTab, x: Int, y: Int) {
  tab.click("Order a stamp")
  click_spots(tab, [(x, y)])
}

// Drags through the crossings, a little off each one, as a hand would.
pub fn trace_through(tab: BrowserTab, crossings: [(Int, Int)]) {
  for i, (x, y) in crossings {
    point_to(tab, F64(x) + 0.2, F64(y) - 0.15)
    if i == 0 { tab.pointer_down() }
  }

  tab.pointer_up()
}

// Chooses the three stamps of the opening river, by the keyboard.
pub fn choose_river(tab: BrowserTab) {
  tab.focus(map)
  press_all(tab, "down down enter right enter down enter")
}

pub const mail_to_pip = "Mail to Pip Halloran, aged 8"

pub fn mail_and_return(tab: BrowserTab, button: Str) {
  tab.click(button)
  wait(1s)
  tab.click("Back to the country")
}

// A second is long enough for the parcel to fly off, and the map to glide to what's left.
pub fn send_home(tab: BrowserTab, piece: [(Int, Int)], then_wait: Duration = 1s) {
  click_spots(tab, piece)
  tab.click("Send home")
  wait(then_wait)
}

pub fn open_saved(saved: Game) -> BrowserTab { open_saved_text(json.encode(saved)) }

pub fn open_saved_text(text: Str) -> BrowserTab {
  tab = open_tab("/")
  tab.store(:local, "game", text)
  tab.reload()
  tab
}

// Sends the east of the island home for 14¢, and traces the river.
pub fn trace_river_with_14_cents() -> BrowserTab {
  tab = open_saved(Game(1))
  trace_through(tab, [(5, 3), (8, 3), (8, 6), (5, 6), (5, 3)])
  tab.click("Send home")
  wait(1s)
  trace_through(tab, [(3, 4), (5, 4), (5, 6)])
  expect purse(tab) == "14¢" and scales(tab) == "3 stamps: 1 + 4 + 2 = 7¢"
  tab
}

// This is in the form that the page saved before it had a purse.
pub const before_the_purse: Str = embed "before_the_purse.json"

pub fn saved_game(tab: BrowserTab) -> Game {
  text = tab.stored(:local, "game") else panic("nothing has been saved")
  json.try_decode<Game>(text) else panic("the save can't be read")
}

// The squares that have stamps, in reading order.
pub fn saved_land(tab: BrowserTab) -> List<(Int, Int)> {
  squares = saved_game(tab).country.stamps.map(it => (Int(it.spot.x), Int(it.spot.y)))
  squares.sorted_by(((x, y)) => (y, x))
}

// The stamp that was last stuck, ordered or brought back, and its square.
pub fn newest_stamp(tab: BrowserTab) -> Text {
  placed = saved_game(tab).country.stamps.last() else panic("the country is empty")
  "({placed.spot.x}, {placed.spot.y}) {words.stamp_summary(placed.stamp)}"
}
