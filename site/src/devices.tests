// The phones, fingers and mice that the page tests play with, and what their windows show.
import json
import test_tabs { BoundingBox, BrowserTab, css, open_blank_tab, wait }
import ./rules/game { Game }

// It presses and slides by pixels from the map's corner, whatever the map shows there.
pub type Pointer = finger | mouse

// It has a touch screen if it's played with a finger.
pub fn open_phone(pointer: Pointer, saved: Game? = none) -> BrowserTab {
  tab = open_blank_tab()
  if pointer == :finger { tab.add_touch_screen() }
  if saved is some(playing) { tab.store(:local, "game", json.encode(playing)) }
  tab.visit("/")
  tab.resize(360, 700)
  tab
}

// Taps or clicks.
pub fn Pointer.push(self, tab: BrowserTab, target: Str, times: Int = 1) {
  for _ in 0..times {
    if self == :finger { tab.tap(target) } else { tab.click(target) }
  }
}

pub fn Pointer.press(self, tab: BrowserTab, at: (F64, F64)) {
  if self == :finger { return tab.finger_down(css(".sea"), at.0, at.1) }
  tab.point_at(css(".sea"), at.0, at.1)
  tab.pointer_down()
}

pub fn Pointer.slide(self, tab: BrowserTab, from: (F64, F64), to: (F64, F64), time: Duration) {
  for step in 1..=5 {
    wait(time / 5)
    share = F64(step) / 5.0
    (x, y) = (from.0 + (to.0 - from.0) * share, from.1 + (to.1 - from.1) * share)
    if self == :finger {
      tab.finger_move(css(".sea"), x, y)
    } else {
      tab.point_at(css(".sea"), x, y)
    }
  }
}

pub fn Pointer.release(self, tab: BrowserTab) {
  if self == :finger { tab.finger_up() } else { tab.pointer_up() }
}

pub fn window(width: Int, height: Int) -> BoundingBox {
  BoundingBox { x: 0.0, y: 0.0, width: F64(width), height: F64(height) }
}

pub const phone_window = window(360, 700)

pub fn is_within(outer: BoundingBox, box: BoundingBox) -> Bool {
  outer.x <= box.x <= outer.x + outer.width - box.width
    and outer.y <= box.y <= outer.y + outer.height - box.height
}
