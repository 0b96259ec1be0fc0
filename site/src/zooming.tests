// Zooming the map, and moving its view.
import test_tabs { BoundingBox, BrowserTab, css, open_tab, wait }
import ./rules/game { Game }
import ./rules/helpers { game_with_meadows }
import ./devices { Pointer, is_within, open_phone }
import ./steps {
  click_all, click_spots, map, open_saved, pocket, press_all, saved_game, scales, stamps_on_map,
  stick_sailboat_by_keys, trace_through, view_buttons, view_of, whereabouts,
}

with test_tabs

fn stamp_box(tab: BrowserTab, x: Int, y: Int) -> BoundingBox {
  tab.bounding_box(css(".land .stamp[transform='translate({x * 100}.0 {y * 100}.0)'] .meadow"))
}

test "a finger or a mouse can zoom in on each corner of the sea, and choose its stamp" {
  set_time_limit(2m)
  pointer = each(Pointer.finger, Pointer.mouse)
  tab = open_phone(pointer, saved: game_with_meadows(108))
  (whole, sea) = (view_of(tab), tab.bounding_box(css(".sea")))
  for (x, y, across, down, cents) in [
    (0, 0, "west", "north", 1),
    (11, 0, "east", "north", 3),
    (0, 8, "west", "south", 7),
    (11, 8, "east", "south", 9),
  ] {
    pointer.push(tab, "Zoom in", times: 2)
    expect not is_within(sea, stamp_box(tab, x, y))
    for side in [across, down] { pointer.push(tab, "Look {side}", times: 2) }
    stamp = stamp_box(tab, x, y)
    expect stamp.width >= 60.0 and is_within(sea, stamp)
    pointer.press(tab, (stamp.x + 30.0 - sea.x, stamp.y + 30.0 - sea.y))
    pointer.release(tab)
    pointer.push(tab, "Show all")
    expect view_of(tab) == whole and scales(tab) == "1 stamp: {cents}¢"
    expect tab.attribute(css(".loose .stamp"), "transform") == "translate({x * 100}.0 {y * 100}.0)"
    pointer.push(tab, "Mend")
  }
}

test "the keyboard can zoom in, and the view follows its cursor to each corner of the sea" {
  set_time_limit(2m)
  tab = open_phone(:mouse, saved: game_with_meadows(108))
  (whole, sea) = (view_of(tab), tab.bounding_box(css(".sea")))
  press_all(tab, "plus plus right")
  var x = 4, y = 3  // This is the first stamp in view.
  for (key, times, dx, dy) in [
    ("up", 3, 0, -1), ("left", 4, -1, 0), ("down", 8, 0, 1), ("right", 11, 1, 0), ("up", 8, 0, -1),
  ] {
    for _ in 0..times {
      tab.press(key)
      x += dx
      y += dy
      stamp = stamp_box(tab, x, y)
      expect whereabouts(tab).starts_with("Column {x + 1}, row {y + 1}:")
      expect stamp.width >= 60.0 and is_within(sea, stamp)
    }
  }

  expect tab.count(css(".loose")) == 0
  press_all(tab, "enter 0")
  expect view_of(tab) == whole and scales(tab) == "1 stamp: 3¢"
}

test "zooming in keeps the cursor in view, and it can then go out to sea" {
  tab = open_tab("/")
  tab.press_in(map, "right")
  press_all(tab, "plus plus plus")
  sea = tab.bounding_box(css(".sea"))
  expect whereabouts(tab).starts_with("Column 4, row 4:") and is_within(sea, stamp_box(tab, 3, 3))
  press_all(tab, "left left left left up up up up")
  expect whereabouts(tab) == "Column 1, row 1: sea"
  expect is_within(sea, tab.bounding_box(css(".cursor")))
}

test "+ zooms in when it's typed with Shift, as the help says" {
  tab = open_tab("/")
  whole = view_of(tab)
  tab.key_down("shift")
  press_all(tab, "plus")
  tab.key_up("shift")
  expect view_of(tab) != whole
  tab.click("How to play")
  expect tab.has_text(css("dialog"), "press +, − or 0")
}

test "the view keeps still while the cursor is well inside it" {
  tab = open_phone(:mouse, saved: game_with_meadows(108))
  press_all(tab, "plus plus")
  put = view_of(tab)
  press_all(tab, "right right down")
  expect whereabouts(tab).starts_with("Column 6, row 5:") and view_of(tab) == put
}

test "Enter doesn't choose a stamp that the view has left behind" {
  tab = open_tab("/")
  tab.press_in(map, "right")
  press_all(tab, "plus plus plus")
  for _ in 0..9 { tab.press_in("Look east", "enter") }
  tab.press_in(map, "enter")
  expect tab.count(css(".loose")) == 0
  tab.press("left")
  expect whereabouts(tab) == "Column 11, row 4: sea"
}

test "half a loop can be carried on from its red dot once the view has moved" {
  tab = open_tab("/")
  stick_sailboat_by_keys(tab)
  before = saved_game(tab)
  trace_through(tab, [(4, 4), (6, 4), (6, 5), (4, 5), (4, 4)])
  expect scales(tab) == "2 stamps: 4 + 1 = 5¢"
  tab.click("Mend")
  tab.click("Zoom in")
  trace_through(tab, [(4, 4), (6, 4), (6, 5)])
  zoomed = view_of(tab)
  tab.click("Look north")
  expect view_of(tab) != zoomed and tab.count(css(".trail-end")) == 1
  trace_through(tab, [(6, 5), (4, 5), (4, 4)])
  expect scales(tab) == "2 stamps: 4 + 1 = 5¢" and saved_game(tab) == before
  tab.click("Undo")
  expect stamps_on_map(tab) == 12 and tab.is_disabled("Undo")
}

test "the stamp in hand, the chosen piece and an unfinished tear outlast every button and key" {
  set_time_limit(2m)
  tab = open_saved(Game(1))
  if each(true, false) { trace_through(tab, [(3, 4), (5, 4)]) } else { click_spots(tab, [(5, 5)]) }
  tab.click(pocket(1))
  tab.click("Turn")
  (trail, piece) = (tab.count(css(".trail-end")), tab.texts(css(".loose text")))
  for label in view_buttons.list() + ["plus", "=", "down down down down", "-", "0"] {
    earlier = view_of(tab)
    if view_buttons.has(label) { tab.click(label) } else { press_all(tab, label) }
    expect view_of(tab) != earlier
    expect tab.name_of(css(".pocket[aria-pressed=true]")) == "2¢ sailboat, lake to the northeast"
    expect tab.count(css(".trail-end")) == trail and tab.texts(css(".loose text")) == piece
    expect saved_game(tab) == Game(1) and tab.is_disabled("Undo")
  }
}

test "sticking, tearing, mailing and Undo leave the view where it was put" {
  tab = open_tab("/")
  whole = view_of(tab)
  tab.click("Zoom in")
  tab.click("Look east")
  put = view_of(tab)
  always(
    () => view_of(tab) == put,
    () => {
      tab.click(pocket(2))
      click_spots(tab, [(8, 4)])
      trace_through(tab, [(7, 4), (7, 5)])
      tab.click("Send home")
      wait(1s)
      expect stamps_on_map(tab) == 11
      tab.click("Undo")
      wait(1s)
    },
  )

  // The map then follows the country again.
  tab.click("Show all")
  tab.click("Undo")
  wait(1s)
  expect view_of(tab) == whole
}

test "a reload or a fresh start shows the whole country, and a look at the album doesn't" {
  tab = open_tab("/")
  whole = view_of(tab)
  click_all(tab, ["Zoom in", "Album", "Country"])
  expect view_of(tab) != whole
  click_all(tab, ["Album", "Found a new country", "Start over"])
  expect view_of(tab) == whole
  tab.click("Zoom in")
  tab.reload()
  expect view_of(tab) == whole
}

test "zooming in stops at a limit, and zooming out stops at the whole country" {
  tab = open_tab("/")
  whole = view_of(tab)
  Pointer.mouse.push(tab, "Zoom in", times: 3)
  expect tab.attribute("Zoom in", "aria-disabled") == "true" and tab.is_enabled("Look west")
  Pointer.mouse.push(tab, "Zoom out", times: 2)
  expect view_of(tab) != whole
  tab.click("Zoom out")
  expect view_of(tab) == whole and tab.is_disabled("Look west")
}

test "no button hides any of the map, in any window" {
  set_time_limit(2m)
  tab = open_saved(game_with_meadows(96))
  tab.click(pocket(1))
  for (width, height) in [(1280, 800), (910, 400), (800, 700), (360, 700)] {
    tab.resize(width, height)
    sea = tab.bounding_box(css(".sea"))
    expect tab.bounding_boxes(css(".offer, .land .meadow")).count(box => is_within(sea, box)) == 108
    others = tab.bounding_boxes(css(".sea, .scales, .letters, header"))
    buttons = tab.bounding_boxes(css(".helm button"))
    expect buttons.size == 7 and not buttons.any(button => others.any(it => it.overlaps(button)))
  }
}
