// The page as a whole: what it first draws, its shortcuts, and random use.
import test_tabs { css, open_tab }
import ./steps { press_all, scales, stamps_on_map, stick_sailboat_by_keys, whereabouts }

with test_tabs

test "the opening island is drawn, with its face values and landmarks" {
  tab = open_tab("/")
  expect tab.texts(css(".land .stamp text")).join("") == "3¢1¢2¢1¢1¢4¢1¢2¢3¢2¢5¢1¢"
  expect tab.count(css(`use[href="#sprite-station"]`)) == 1
}

test "each kind of ground, river and railway is drawn on the stamps that have it" {
  tab = open_tab("/")
  for (drawing, values) in [
    (".ground-forest", "3¢ 1¢ 1¢ 1¢ 4¢ 2¢ 3¢"),
    (".ground-town", "4¢ 1¢ 2¢ 5¢"),
    (".ground-lake", "2¢ 3¢ 1¢"),
    (".river[d^=M]", "1¢ 4¢ 2¢"),
    (".rails[d^=M]", "2¢ 1¢ 1¢ 5¢"),
  ] {
    expect tab.texts(css(".land .stamp:has({drawing}) text")).join(" ") == values
  }
}

test "the shortcuts do what the help says" {
  tab = open_tab("/")
  press_all(tab, "1 right")
  expect whereabouts(tab) == "Column 6, row 3: your stamp fits here"
  press_all(tab, "r enter")
  expect whereabouts(tab) == "Column 6, row 3: 2¢ sailboat, lake to the northeast"
  press_all(tab, "enter 2 escape")
  expect scales(tab) == "1 stamp: 2¢"
  tab.press("escape")
  expect tab.count(css(".loose")) == 0
  tab.press("ctrl+z")
  expect stamps_on_map(tab) == 12
}

test "the shortcuts are off behind the help and the album" {
  tab = open_tab("/")
  stick_sailboat_by_keys(tab)
  for (open, close) in [("How to play", "Close"), ("Album", "Country")] {
    tab.click(open)
    tab.press("ctrl+z")
    tab.click(close)
    expect stamps_on_map(tab) == 13
  }
}

test "random use never breaks the page" {
  set_time_limit(2m)
  open_tab("/").run_random_steps(60)
}
