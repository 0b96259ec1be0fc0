// A press on the map: whose it is, what ends it, and how the view keeps still under it.
import test_tabs { BrowserTab, css, open_tab, wait }
import ./rules/game { Game }
import ./rules/helpers { spot }
import ./devices { Pointer, open_phone }
import ./steps {
  click_spots, map, open_saved, point_to, saved_land, scales, view_buttons, view_of, windmill,
}

with test_tabs

test "a press that slides a quarter of a stamp is a click, and a little more begins a tear" {
  tab = open_tab("/")
  point_to(tab, 5.4, 5.5)
  tab.pointer_down()
  point_to(tab, 5.65, 5.5)
  tab.pointer_up()
  expect scales(tab) == "1 stamp: 5¢"
  point_to(tab, 4.4, 4.6)
  tab.pointer_down()
  point_to(tab, 4.75, 4.6)
  tab.pointer_up()
  expect tab.count(css(".loose")) == 0 and scales(tab).starts_with("Nothing is loose yet.")
}

test "a second finger doesn't disturb a tear, and a canceled touch isn't a tap" {
  tab = open_tab("/")
  tab.finger_down(map, 700.0, 400.0)
  tab.finger_down(map, 350.0, 350.0, finger: 2)
  tab.finger_move(map, 550.0, 350.0, finger: 2)
  tab.finger_up(finger: 2)
  tab.finger_move(map, 700.0, 500.0)
  tab.finger_up()
  tab.finger_down(map, 650.0, 450.0)
  tab.cancel_touch()
  expect scales(tab) == "1 stamp: 3¢"
  tab.finger_down(map, 650.0, 450.0)
  tab.finger_up()
  expect scales(tab) == "2 stamps: 2 + 3 = 5¢"
}

test "a finger that's lifted while the album is open doesn't leave the map dead" {
  tab = open_tab("/")
  tab.finger_down(map, 350.0, 350.0)
  tab.press_in("Country", "right")
  tab.finger_up()
  tab.click("Country")
  click_spots(tab, [(5, 5)])
  expect scales(tab) == "1 stamp: 5¢"
}

test "a finger that rests on the map while the view moves neither tears nor chooses" {
  set_time_limit(2m)
  tab = open_tab("/")
  slides = each(true, false)
  for label in view_buttons {
    tab.finger_down(css(".sea"), 400.0, 280.0)
    tab.press_in(label, "enter")
    if slides { tab.finger_move(css(".sea"), 420.0, 280.0) }
    tab.finger_up()
    expect tab.count(css(".loose, .trail")) == 0
  }
}

// With these five stamps sent home, the windmill fits no shore.
fn game_with_stray() -> Game {
  var playing = Game(1)
  for (x, y) in [(5, 3), (3, 4), (4, 5), (6, 5), (7, 4)] { playing.mail([spot(x, y)], :home) }
  playing
}

// Where a point of the sea is now, in pixels from the map's corner. It's measured in stamps.
fn aim(tab: BrowserTab, x: F64, y: F64) -> (F64, F64) {
  sea = tab.bounding_box(css(".sea"))
  edge = tab.bounding_box(css(".chart-edge"))
  stamp = edge.width / 12.4  // The chart's edge lies a fifth of a stamp outside the sea.
  (edge.x - sea.x + (x + 0.2) * stamp, edge.y - sea.y + (y + 0.2) * stamp)
}

test "a tear that's begun with a stray in hand frees what it was aimed at, however slow it is" {
  set_time_limit(2m)
  (pointer, saved) = (each(Pointer.mouse, Pointer.finger), game_with_stray())
  tab = if pointer == :finger { open_phone(pointer, saved: saved) } else { open_saved(saved) }
  framed = view_of(tab)
  for time in [500ms, 100ms, 2s] {
    tab.click(windmill)
    wait(1s)
    expect view_of(tab) != framed and scales(tab).starts_with("This stamp fits no shore")
    (from, to) = (aim(tab, 4.0, 4.0), aim(tab, 5.0, 4.0))
    pointer.press(tab, from)
    pointer.slide(tab, from, to, time)
    pointer.release(tab)
    expect scales(tab) == "2 stamps: 3 + 1 = 4¢"
    expect tab.attribute(windmill, "aria-pressed") == "false"
    wait(1s)
    expect view_of(tab) == framed
    tab.click("Mend")
  }
}

// Each of these has the view set off for another frame.
type Cause = stray_picked_up | stray_put_back | order_begun | stamp_stuck | piece_sent | move_undone

fn set_off(tab: BrowserTab, cause: Cause) {
  match cause {
    :stray_picked_up => tab.press("4")
    :stray_put_back | :order_begun => {
      tab.press("4")
      wait(1s)
      tab.press(if cause == :order_begun { "o" } else { "escape" })
    }
    :stamp_stuck => {
      tab.press("2")
      click_spots(tab, [(2, 3)])
    }
    :piece_sent | :move_undone => {
      click_spots(tab, [(3, 3)])
      tab.press_in("Send home", "enter")
      if cause == :move_undone {
        wait(1s)
        tab.press("ctrl+z")
      }
    }
  }
}

test "whatever has set the view moving, it keeps still from press to release, and then goes on" {
  set_time_limit(2m)
  (cause, slides) = (Cause.all[each(0..6)], each(false, true))
  tab = open_saved(game_with_stray())
  pointer: Pointer = if slides { :finger } else { :mouse }
  set_off(tab, cause)
  wait(100ms)
  (from, to) = (aim(tab, 5.5, 4.5), aim(tab, 5.5, 5.5))
  pointer.press(tab, from)
  pressed = view_of(tab)
  always(
    () => view_of(tab) == pressed,
    () => pointer.slide(tab, from, if slides { to } else { from }, 1s),
  )
  pointer.release(tab)
  wait(1s)
  followed = view_of(tab)
  tab.reload()
  expect followed != pressed and followed == view_of(tab)
}

test "a stray that's dragged from the tray lands under the finger, once the whole sea is shown" {
  tab = open_phone(:finger, saved: game_with_stray())
  framed = view_of(tab)
  tab.finger_down(windmill, 20.0, 20.0)
  tab.finger_move(css(".sea"), 50.0, 50.0)
  wait(1s)
  expect view_of(tab) != framed
  (low, high) = (aim(tab, 1.0, 1.0), aim(tab, 2.0, 2.0))
  expect low.0 < 50.0 < high.0 and low.1 < 50.0 < high.1
  expect tab.attribute(css(".preview .stamp"), "transform") == "translate(100.0 100.0)"
  tab.finger_up()
  expect saved_land(tab).has((1, 1))
}

test "the map keeps its place at the foot of a phone's page, though a tear shortens the letters" {
  tab = open_phone(:finger)
  tab.scroll_by(css(".scales"), 0.0, 1000.0)
  wait(1s)
  (sea, page) = (tab.bounding_box(css(".sea")), tab.bounding_box(css("html")))
  expect (page.y + page.height - 700.0).abs() < 1.0

  // A step that was aimed at the map itself would scroll all of it into view.
  for i, (x, y) in [aim(tab, 6.0, 6.0), aim(tab, 6.0, 5.0), aim(tab, 7.0, 5.0)] {
    down = y + sea.y - page.y
    if i == 0 {
      tab.finger_down(css("html"), x, down)
    } else {
      tab.finger_move(css("html"), x, down)
    }
  }

  expect scales(tab) == "1 stamp: 1¢" and tab.bounding_box(css(".sea")) == sea
  tab.finger_up()
  expect tab.bounding_box(css("html")).height < page.height
}
