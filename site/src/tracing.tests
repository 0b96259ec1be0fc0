import test_tabs { css, open_tab }
import ./steps { choose_river, click_spots, map, pocket, scales, stamps_on_map, trace_through }

with test_tabs

test "a tear from coast to coast lifts a piece, and the scales add it up" {
  tab = open_tab("/")
  expect tab.attribute(css(".guide-line"), "d") == "M300.0 400.0L500.0 400.0L500.0 600.0"
  trace_through(tab, [(3, 4), (5, 4), (5, 6)])
  expect tab.count(css(".guide-line")) == 0
  expect scales(tab) == "3 stamps: 1 + 4 + 2 = 7¢"
  expect tab.texts(css(".loose text")) == ["1¢", "4¢", "2¢"]
  tab.click("Other side")
  expect scales(tab) == "9 stamps: 3 + 1 + 2 + 1 + 1 + 2 + 3 + 5 + 1 = 19¢"
  tab.click("Mend")
  expect tab.count(css(".loose, .trail")) == 0 and stamps_on_map(tab) == 12
}

test "an unfinished tear goes on from its end, and a stroke elsewhere starts over" {
  tab = open_tab("/")
  trace_through(tab, [(3, 4), (5, 4)])
  expect scales(tab).starts_with("Nothing is loose yet.")
  trace_through(tab, [(5, 4), (5, 3)])
  expect scales(tab) == "2 stamps: 3 + 1 = 4¢"
  trace_through(tab, [(7, 4), (7, 5)])
  expect scales(tab) == "1 stamp: 3¢"
}

test "clicked stamps that meet only at a corner aren't a piece" {
  tab = open_tab("/")
  click_spots(tab, [(3, 3), (4, 4)])
  expect scales(tab).starts_with("These stamps aren't one piece.")
  click_spots(tab, [(4, 3), (3, 3), (8, 2)])
  expect scales(tab) == "2 stamps: 1 + 4 = 5¢"
}

test "the keyboard can choose a piece" {
  tab = open_tab("/")
  choose_river(tab)
  expect scales(tab) == "3 stamps: 1 + 4 + 2 = 7¢"
}

test "starting a tear puts back the stamp in hand" {
  tab = open_tab("/")
  tab.click(pocket(1))
  trace_through(tab, [(7, 4), (7, 6)])
  expect scales(tab) == "1 stamp: 3¢" and stamps_on_map(tab) == 12
}

test "a second finger doesn't disturb a tear, and a canceled touch isn't a tap" {
  tab = open_tab("/")
  tab.finger_down(map, 700.0, 400.0)
  tab.finger_down(map, 350.0, 350.0, finger: 2)
  tab.finger_move(map, 550.0, 350.0, finger: 2)
  tab.finger_up(finger: 2)
  tab.finger_move(map, 700.0, 500.0)
  tab.finger_up()
  tab.finger_down(map, 650.0, 450.0)
  tab.cancel_touch()
  expect scales(tab) == "1 stamp: 3¢"
  tab.finger_down(map, 650.0, 450.0)
  tab.finger_up()
  expect scales(tab) == "2 stamps: 2 + 3 = 5¢"
}
