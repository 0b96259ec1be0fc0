// The page as a whole: what it first draws, its shortcuts, and random use.
import test_tabs { css, open_tab, wait }
import ./steps {
  click_spots, mail_and_return, mail_to_pip, press_all, purse, scales, stamps_on_map,
  stick_sailboat, stick_sailboat_by_keys, trace_through, whereabouts,
}

with test_tabs

test "the opening island is drawn, with its face values and landmarks" {
  tab = open_tab("/")
  expect tab.texts(css(".land .stamp text")).join("") == "3¢1¢2¢1¢1¢4¢1¢2¢3¢2¢5¢1¢"
  expect tab.count(css(`use[href="#sprite-station"]`)) == 1
}

test "each kind of ground, river and railway is drawn on the stamps that have it" {
  tab = open_tab("/")
  for (drawing, values) in [
    (".ground-forest", "3¢ 1¢ 1¢ 1¢ 4¢ 2¢ 3¢"),
    (".ground-town", "4¢ 1¢ 2¢ 5¢"),
    (".ground-lake", "2¢ 3¢ 1¢"),
    (".river[d^=M]", "1¢ 4¢ 2¢"),
    (".rails[d^=M]", "2¢ 1¢ 1¢ 5¢"),
  ] {
    expect tab.texts(css(".land .stamp:has({drawing}) text")).join(" ") == values
  }
}

test "the shortcuts do what the help says" {
  tab = open_tab("/")
  press_all(tab, "1 right")
  expect whereabouts(tab) == "Column 6, row 3: your stamp fits here"
  press_all(tab, "r enter")
  expect whereabouts(tab) == "Column 6, row 3: 2¢ sailboat, lake to the northeast"
  press_all(tab, "enter 2 escape")
  expect scales(tab) == "1 stamp: 2¢"
  tab.press("escape")
  expect tab.count(css(".loose")) == 0
  tab.press("ctrl+z")
  expect stamps_on_map(tab) == 12
}

test "the shortcuts are off behind the help and the album" {
  tab = open_tab("/")
  stick_sailboat_by_keys(tab)
  for (open, close) in [("How to play", "Close"), ("Album", "Country")] {
    tab.click(open)
    tab.press("ctrl+z")
    tab.click(close)
    expect stamps_on_map(tab) == 13
  }
}

test "random use never breaks the page" {
  set_time_limit(2m)
  open_tab("/").run_random_steps(60)
}

test "README's first game plays as it's shown" {
  set_time_limit(2m)
  tab = open_tab("/")
  trace_through(tab, [(3, 4), (5, 4), (5, 6)])
  expect scales(tab) == "3 stamps: 1 + 4 + 2 = 7¢"
  mail_and_return(tab, mail_to_pip)
  stick_sailboat(tab)
  wait(1s)
  click_spots(tab, [(5, 5), (6, 4), (7, 4), (6, 5), (7, 5)])
  expect scales(tab) == "5 stamps: 2 + 3 + 5 + 1 + 2 = 13¢"
  mail_and_return(tab, "Mail to Odile Marchand")
  expect tab.is_visible("★ 6 of 54") and purse(tab) == "18¢"
  tab.click("Album")
  expect tab.texts(css(".ledger dd")) == ["18", "5", "8", "5"]
}
