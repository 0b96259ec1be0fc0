// Tracing a tear, or choosing a piece stamp by stamp.
import test_tabs { css, open_tab, wait }
import ./steps {
  choose_river, click_spots, map, pocket, point_to, press_all, scales, stamps_on_map, trace_through,
  whereabouts, windmill,
}

with test_tabs

test "a tear from coast to coast lifts a piece, and the scales add it up" {
  tab = open_tab("/")
  expect tab.attribute(css(".guide-line"), "d") == "M300.0 400.0L500.0 400.0L500.0 600.0"
  trace_through(tab, [(3, 4), (5, 4), (5, 6)])
  expect tab.count(css(".guide-line")) == 0
  expect scales(tab) == "3 stamps: 1 + 4 + 2 = 7¢"
  expect tab.texts(css(".loose text")) == ["1¢", "4¢", "2¢"]
  tab.click("Other side")
  expect scales(tab) == "9 stamps: 3 + 1 + 2 + 1 + 1 + 2 + 3 + 5 + 1 = 19¢"
  tab.click("Mend")
  expect tab.count(css(".loose, .trail")) == 0 and stamps_on_map(tab) == 12
}

test "an unfinished tear goes on from its end, and a stroke elsewhere starts over" {
  tab = open_tab("/")
  trace_through(tab, [(3, 4), (5, 4)])
  expect scales(tab).starts_with("Nothing is loose yet.")
  trace_through(tab, [(5, 4), (5, 3)])
  expect scales(tab) == "2 stamps: 3 + 1 = 4¢"
  trace_through(tab, [(7, 4), (7, 5)])
  expect scales(tab) == "1 stamp: 3¢"
}

test "clicked stamps that meet only at a corner aren't a piece" {
  tab = open_tab("/")
  click_spots(tab, [(3, 3), (4, 4)])
  expect scales(tab).starts_with("These stamps aren't one piece.")
  click_spots(tab, [(4, 3), (3, 3), (8, 2)])
  expect scales(tab) == "2 stamps: 1 + 4 = 5¢"
}

test "the keyboard can choose a piece" {
  tab = open_tab("/")
  choose_river(tab)
  expect scales(tab) == "3 stamps: 1 + 4 + 2 = 7¢"
}

test "starting a tear puts back the stamp in hand" {
  tab = open_tab("/")
  tab.click(pocket(1))
  trace_through(tab, [(7, 4), (7, 6)])
  expect scales(tab) == "1 stamp: 3¢" and stamps_on_map(tab) == 12
}

test "the guide goes once the island has grown, since its tear may no longer reach a coast" {
  tab = open_tab("/")
  tab.click(pocket(4))
  click_spots(tab, [(2, 4)])
  expect tab.count(css(".guide-line")) == 0
}

test "the arrow keys find the country again after the land under them is mailed" {
  tab = open_tab("/")
  trace_through(tab, [(4, 3), (4, 5)])
  tab.click("Other side")
  tab.focus(map)
  press_all(tab, "right right right right right")
  tab.press_in("Send home", "enter")
  wait(1s)
  tab.press_in(map, "left")
  expect whereabouts(tab).starts_with("Column 4, row 4: 3¢ stag")
}

test "a loop round nine stamps and one round the middle stamp free the ring, in either order" {
  outer_first: List<(Int, Int)> = [
    (4, 3), (7, 3), (7, 6), (4, 6), (4, 3), (5, 3), (5, 4), (6, 4), (6, 5), (5, 5), (5, 4),
  ]
  inner_first: List<(Int, Int)> = [
    (5, 4), (6, 4), (6, 5), (5, 5), (5, 3), (7, 3), (7, 6), (4, 6), (4, 3), (5, 3),
  ]
  tab = open_tab("/")
  trace_through(tab, each(outer_first, inner_first))
  expect scales(tab) == "8 stamps: 1 + 2 + 1 + 4 + 2 + 2 + 5 + 1 = 18¢"
  point_to(tab, 5.5, 4.5)
  expect whereabouts(tab).starts_with("Column 6, row 5")
    and not whereabouts(tab).ends_with("inside the tear")
  point_to(tab, 5.5, 3.5)
  expect whereabouts(tab).ends_with("inside the tear")
}

test "the scales give the terms of the sum for up to 12 stamps" {
  tab = open_tab("/")
  tab.click(windmill)
  click_spots(tab, [(5, 2)])
  wait(1s)
  trace_through(tab, [(3, 2), (8, 2), (8, 6), (3, 6), (3, 2)])
  expect scales(tab) == "13 stamps: 30¢"
  click_spots(tab, [(5, 2)])
  expect scales(tab) == "12 stamps: 3 + 1 + 2 + 1 + 1 + 4 + 1 + 2 + 3 + 2 + 5 + 1 = 26¢"
}
