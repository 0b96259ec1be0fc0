// Picking up a stamp, turning it and sticking it with a click.
import test_tabs { css, open_tab }
import ./rules/helpers { game_with_meadows }
import ./steps {
  click_all, click_spots, open_saved, pocket, sailboat, scales, stamps_on_map, whereabouts,
}

with test_tabs

test "a stamp is stuck where it fits, is replaced in the tray, and is there after a reload" {
  tab = open_tab("/")
  tab.click("2¢ sailboat, lake to the northwest")
  expect tab.count(css(".offer")) == 6
  click_spots(tab, [(7, 5)])
  expect whereabouts(tab) == "Column 8, row 6: 2¢ sailboat, lake to the northwest"
  expect tab.count(css(".pocket")) == 5 and tab.count(css(".offer")) == 0
  tab.reload()
  expect stamps_on_map(tab) == 13
}

test "a click where the stamp doesn't fit leaves it in hand" {
  tab = open_tab("/")
  tab.click(pocket(1))
  click_spots(tab, [(7, 3)])
  expect stamps_on_map(tab) == 12 and tab.count(css(".offer")) == 6
}

test "a stamp goes down the way that it was turned, or turns on until it fits" {
  tab = open_tab("/")
  tab.click(pocket(2))
  tab.click("Turn")
  click_spots(tab, [(8, 4)])
  expect whereabouts(tab) == "Column 9, row 5: 3¢ stamp, forest to the northeast"
  tab.click("Undo")
  tab.click(pocket(2))
  click_spots(tab, [(7, 3)])
  expect whereabouts(tab) == "Column 8, row 4: 3¢ stamp, forest to the southwest"
}

test "Put back empties the hand, and the scales show the chosen piece again" {
  tab = open_tab("/")
  click_spots(tab, [(5, 5)])
  tab.click(sailboat)
  expect tab.texts(css(".scales button")) == ["Put back"]
  tab.click("Put back")
  expect tab.count(css(".offer")) == 0 and tab.is_disabled("Turn") and tab.is_disabled("Undo")
  expect scales(tab) == "1 stamp: 5¢"
}

test "a stamp stays turned until another is picked up" {
  tab = open_tab("/")
  click_all(tab, [pocket(2), "Turn"])
  expect tab.name_of(pocket(2)) == "3¢ stamp, forest to the northeast"
  tab.click(pocket(2))
  expect tab.name_of(pocket(2)) == "3¢ stamp, forest to the northeast"
  click_all(tab, [sailboat, pocket(2)])
  expect tab.name_of(pocket(2)) == "3¢ stamp, forest to the northwest"
}

test "on a full sea, the page says that there's no room for the stamp in hand" {
  tab = open_saved(game_with_meadows(108))
  tab.click(pocket(1))
  expect scales(tab) == "There's no room for this stamp. Mail a piece to make some."
}
