import test_tabs { BrowserTab, css, open_tab }
import ./state/keys
import ./steps {
  click_spots, map, pocket, point_to, press_all, stamps_on_map, stick_sailboat_by_keys, whereabouts,
}

with test_tabs

test "a stamp is stuck where it fits, is replaced in the tray, and is there after a reload" {
  tab = open_tab("/")
  tab.click("2¢ sailboat, lake to the northwest")
  expect tab.count(css(".offer")) == 6
  click_spots(tab, [(7, 5)])
  expect whereabouts(tab) == "Column 8, row 6: 2¢ sailboat, lake to the northwest"
  expect tab.count(css(".pocket")) == 5 and tab.count(css(".offer")) == 0
  tab.reload()
  expect stamps_on_map(tab) == 13
}

test "a click where the stamp doesn't fit leaves it in hand" {
  tab = open_tab("/")
  tab.click(pocket(1))
  click_spots(tab, [(7, 3)])
  expect stamps_on_map(tab) == 12 and tab.count(css(".offer")) == 6
}

test "a stamp goes down the way that it was turned, or turns on until it fits" {
  tab = open_tab("/")
  tab.click(pocket(2))
  tab.click("Turn")
  click_spots(tab, [(8, 4)])
  expect whereabouts(tab) == "Column 9, row 5: 3¢ stamp, forest to the northeast"
  tab.click("Undo")
  tab.click(pocket(2))
  click_spots(tab, [(7, 3)])
  expect whereabouts(tab) == "Column 8, row 4: 3¢ stamp, forest to the southwest"
}

test "a stamp can be dragged from the tray, and shows how it will lie" {
  tab = open_tab("/")
  tab.point_at(pocket(1), 20.0, 20.0)
  tab.pointer_down()
  point_to(tab, 7.5, 5.5)
  expect tab.texts(css(".preview text")) == ["2¢"]
  tab.pointer_up()
  expect stamps_on_map(tab) == 13
  expect tab.count(css(".offer, .carried")) == 0
}

test "a drag that's interrupted sticks nothing" {
  tab = open_tab("/")
  tab.finger_down(pocket(1), 20.0, 20.0)
  tab.finger_move(map, 750.0, 550.0)
  expect tab.count(css(".carried")) == 1
  tab.cancel_touch()
  expect stamps_on_map(tab) == 12 and tab.count(css(".carried")) == 0
}

test "a move in another tab empties this one's hand, and can't be undone from here" {
  (first, second) = (open_tab("/"), open_tab("/"))
  stick_sailboat_by_keys(first)
  first.click(pocket(2))
  second.click(pocket(2))
  second.focus(map)
  press_all(second, "right enter")
  expect stamps_on_map(first) == 14 and first.count(css(".offer")) == 0
  expect first.is_disabled("Undo") and second.is_enabled("Undo")
}

fn drag_sailboat_to_lake(tab: BrowserTab) {
  tab.point_at(pocket(1), 20.0, 20.0)
  tab.pointer_down()
  point_to(tab, 7.5, 5.5)
}

test "a stamp that's put back in the middle of a drag stays back" {
  tab = open_tab("/")
  drag_sailboat_to_lake(tab)
  tab.press("escape")
  tab.pointer_up()
  click_spots(tab, [(7, 5)])
  expect stamps_on_map(tab) == 12
}

fn held_pocket(tab: BrowserTab) -> Int? {
  [1, 2, 3, 4, 5].first_where(number => tab.attribute(pocket(number), "aria-pressed") == "true")
}

test "the end of a drag leaves the hand as any key has left it, and the pocket still works" {
  set_time_limit(2m)
  tab = open_tab("/")
  for i, command in keys.commands {
    drag_sailboat_to_lake(tab)
    point_to(tab, 5.5, 4.5)  // It can't be stuck here.
    press_all(tab, command.keys.replace("mod", "ctrl"))
    before = held_pocket(tab)
    tab.pointer_up()
    expect (command.keys, held_pocket(tab)) == (command.keys, before)

    tab.press("escape")
    if i % 2 == 0 { tab.click(pocket(1)) } else { tab.press_in(pocket(1), "enter") }
    expect held_pocket(tab) == 1
  }
}
