// Scrolling by finger, about a page that's larger than its window.
import test_tabs { BoundingBox, BrowserTab, css, wait }
import ./devices { open_phone }
import ./steps { dotted_square, mail_to_pip, map, scales }

with test_tabs

// What a finger should have to scroll by, in pixels each way.
const fingertip = 44.0

// A tab whose window's size is known, so that a finger can keep inside it.
type Screen { tab: BrowserTab, width: F64, height: F64 }

fn resized(tab: BrowserTab, width: Int, height: Int) -> Screen {
  tab.resize(width, height)
  Screen { tab, width: F64(width), height: F64(height) }
}

// A finger on one of these drags, and doesn't scroll.
fn Screen.drag_areas(self) -> List<BoundingBox> { @tab.bounding_boxes(css("#map, .pocket")) }

// The squares along either side of the window, from the top down, that have room for a finger.
fn Screen.fingerholds(self, drag_areas: [BoundingBox]) -> List<BoundingBox> {
  var found = List<BoundingBox>()
  for y in 0..=(@height - fingertip).to_int_clamped(0, 9999) {
    for x in [0.0, @width - fingertip] {
      square = BoundingBox { x, y: F64(y), width: fingertip, height: fingertip }
      if not drag_areas.any(area => area.overlaps(square)) { found.push(square) }
    }
  }

  found
}

// Slides a finger up or down by as much of `distance` as the window has room for.
fn Screen.swipe(self, distance: F64) {
  holds = @fingerholds(@drag_areas())
  expect not holds.is_empty()
  hold = holds[if distance < 0.0 { holds.size - 1 } else { 0 }]
  (x, y) = (hold.x + fingertip / 2.0, hold.y + fingertip / 2.0)
  @tab.finger_down(css("html"), x, y - @page().y)
  @tab.finger_move(css("html"), x, (y + distance).clamp(1.0, @height - 1.0) - @page().y)
  @tab.finger_up()
}

fn Screen.page(self) -> BoundingBox { @tab.bounding_box(css("html")) }

fn Screen.swipe_to(self, target: Str) {
  for _ in 0..20 {
    box = @tab.bounding_box(target)
    if 0.0 <= box.y <= @height - box.height { return }
    away = (@height - box.height) / 2.0 - box.y
    @swipe(if away < 0.0 { away - 15.0 } else { away + 15.0 })  // The first 15 pixels are slack.
  }

  panic("swiping didn't bring {target} into sight")
}

fn Screen.swipe_and_tap(self, target: Str) {
  @swipe_to(target)
  @tab.tap(target)
  wait(1s)
}

test "on a phone on its side, swipes lead from the map to all the rest, and Pip can be answered" {
  set_time_limit(2m)
  (width, height) = [(740, 280), (568, 260), (844, 340)][each(0..3)]
  tab = open_phone(:finger)
  screen = resized(tab, width, height)
  for is_reloaded in [true, false] {
    for target in ["Order a stamp", dotted_square(7, 5), "Back out"] {
      tab.tap(target)
      wait(1s)
    }

    if is_reloaded { tab.reload() }
    for target in ["Album", css(".tray"), css("#letter-0 h2"), css("#letter-0 footer")] {
      screen.swipe_to(target)
    }
  }

  for target in ["Order a stamp", "Back out"] { screen.swipe_and_tap(target) }
  screen.swipe_to(map)
  before = screen.page()
  tab.finger_down(map, 300.0, 400.0)
  tab.finger_move(map, 500.0, 400.0)
  tab.finger_move(map, 500.0, 600.0)
  tab.finger_up()
  expect scales(tab) == "3 stamps: 1 + 4 + 2 = 7¢" and screen.page() == before
  screen.swipe_and_tap(mail_to_pip)
  tab.tap("Back to the country")
  expect tab.texts(css("#score")) == ["★ 3 of 54"]
}

// These are on both sides of each width at which the layout changes.
const widths = [320, 560, 561, 700, 701, 900, 901, 1280]
const heights = [260, 300, 340, 380, 420, 560, 800]

test "wherever the page is scrolled, in any window, a finger has room to scroll it" {
  set_time_limit(2m)
  tab = open_phone(:finger)
  for width in widths {
    for height in heights {
      screen = resized(tab, width, height)
      (page, areas) = (screen.page(), screen.drag_areas())
      for scrolled in 0..=(page.height - screen.height).to_int_clamped(0, 9999) by 2 {
        moved = areas.map(area => BoundingBox { ..area, y: area.y - page.y - F64(scrolled) })
        has_room = not screen.fingerholds(moved).is_empty()
        expect (width, height, scrolled, has_room) == (width, height, scrolled, true)
      }
    }
  }
}

test "swipes lead to the foot of the page and back, in the shortest window of each layout" {
  set_time_limit(2m)
  screen = resized(open_phone(:finger), [320, 701, 901][each(0..3)], 260)
  for target in [css(".tray"), css("#letter-0 footer"), "Album"] { screen.swipe_to(target) }
}

test "a finger has room to scroll to all of the order form, in any window" {
  set_time_limit(2m)
  tab = open_phone(:finger)
  tab.tap("Order a stamp")
  tab.tap(dotted_square(7, 5))
  for width in widths {
    for height in heights {
      tab.resize(width, height)
      (choices, back_out) = (tab.bounding_box(css(".choices")), tab.bounding_box("Back out"))
      expect (width, height, choices.height >= fingertip) == (width, height, true)
      expect back_out.y + back_out.height <= F64(height)
    }
  }

  tab.resize(568, 260)
  tab.finger_down(css(".bill"), 20.0, 40.0)
  tab.finger_move(css(".bill"), 20.0, -100.0)
  tab.finger_up()
  bill = tab.bounding_box(css("#shortfall"))
  expect bill.y + bill.height <= 260.0
}
