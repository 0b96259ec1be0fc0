// Picking up a stamp, turning it and sticking it with a click.
import test_tabs { css, open_tab }
import ./steps { click_spots, pocket, stamps_on_map, whereabouts }

with test_tabs

test "a stamp is stuck where it fits, is replaced in the tray, and is there after a reload" {
  tab = open_tab("/")
  tab.click("2¢ sailboat, lake to the northwest")
  expect tab.count(css(".offer")) == 6
  click_spots(tab, [(7, 5)])
  expect whereabouts(tab) == "Column 8, row 6: 2¢ sailboat, lake to the northwest"
  expect tab.count(css(".pocket")) == 5 and tab.count(css(".offer")) == 0
  tab.reload()
  expect stamps_on_map(tab) == 13
}

test "a click where the stamp doesn't fit leaves it in hand" {
  tab = open_tab("/")
  tab.click(pocket(1))
  click_spots(tab, [(7, 3)])
  expect stamps_on_map(tab) == 12 and tab.count(css(".offer")) == 6
}

test "a stamp goes down the way that it was turned, or turns on until it fits" {
  tab = open_tab("/")
  tab.click(pocket(2))
  tab.click("Turn")
  click_spots(tab, [(8, 4)])
  expect whereabouts(tab) == "Column 9, row 5: 3¢ stamp, forest to the northeast"
  tab.click("Undo")
  tab.click(pocket(2))
  click_spots(tab, [(7, 3)])
  expect whereabouts(tab) == "Column 8, row 4: 3¢ stamp, forest to the southwest"
}
