import test_tabs { css, open_tab, wait }
import ./devices { open_phone }
import ./steps {
  choose_river, click_spots, mail_and_return, mail_to_pip, open_saved_text, pocket, press_all,
  saved_game, scales, send_home, stamps_on_map, stick_sailboat, stick_sailboat_by_keys,
  trace_through, whereabouts,
}

with test_tabs

test "the opening island is drawn, with its face values and landmarks" {
  tab = open_tab("/")
  expect tab.texts(css(".land .stamp text")).join("") == "3¢1¢2¢1¢1¢4¢1¢2¢3¢2¢5¢1¢"
  expect tab.count(css(`use[href="#sprite-station"]`)) == 1
}

test "each kind of ground, river and railway is drawn on the stamps that have it" {
  tab = open_tab("/")
  for (drawing, values) in [
    (".ground-forest", "3¢ 1¢ 1¢ 1¢ 4¢ 2¢ 3¢"),
    (".ground-town", "4¢ 1¢ 2¢ 5¢"),
    (".ground-lake", "2¢ 3¢ 1¢"),
    (".river[d^=M]", "1¢ 4¢ 2¢"),
    (".rails[d^=M]", "2¢ 1¢ 1¢ 5¢"),
  ] {
    expect tab.texts(css(".land .stamp:has({drawing}) text")).join(" ") == values
  }
}

test "an empty album has a place for every scene" {
  tab = open_tab("/")
  tab.click("Album")
  expect tab.count(css(".vacant")) == 18 and not tab.is_visible("Sent home")
  expect tab.texts(css(".ledger dd")) == ["17", "12", "0", "5"]
}

test "the album holds every stamp that has left the country" {
  tab = open_tab("/")
  choose_river(tab)
  mail_and_return(tab, mail_to_pip)
  stick_sailboat(tab)
  send_home(tab, [(5, 5)], then_wait: 0s)
  tab.reload()
  expect stamps_on_map(tab) == 9
  tab.click("Album")
  expect tab.texts(css(".ledger dd")) == ["18", "9", "4", "5"]
  expect tab.texts(css(".contents")) == ["3 stamps, 7¢, to Pip Halloran, aged 8"]
  expect tab.texts(css("figure .stars")) == ["★★★"]
  expect tab.texts(css("figure .stamp text")).sorted() == ["1¢", "2¢", "4¢"]
  expect tab.is_visible("Sent home") and tab.texts(css(".keepsakes text")) == ["5¢"]
  expect tab.is_visible("1 of 18 letters answered") and tab.is_visible("★ 3 of 54")
}

test "the whole country can be mailed away, and begun again from one stamp" {
  tab = open_tab("/")
  trace_through(tab, [(3, 3), (8, 3), (8, 6), (3, 6), (3, 3)])
  tab.click("Send home")
  wait(1s)
  expect stamps_on_map(tab) == 0
  tab.click(pocket(4))
  click_spots(tab, [(11, 8)])
  expect stamps_on_map(tab) == 1
}

test "starting over asks first, and can't be undone" {
  tab = open_tab("/")
  stick_sailboat_by_keys(tab)
  tab.click("Album")
  tab.click("Found a new country")
  tab.click("Cancel")
  expect tab.texts(css(".ledger dd")) == ["18", "13", "0", "5"]
  tab.click("Found a new country")
  tab.click("Start over")
  expect stamps_on_map(tab) == 12 and tab.is_disabled("Undo")
}

test "the shortcuts do what the help says" {
  tab = open_tab("/")
  press_all(tab, "1 right")
  expect whereabouts(tab) == "Column 6, row 3: your stamp fits here"
  press_all(tab, "r enter")
  expect whereabouts(tab) == "Column 6, row 3: 2¢ sailboat, lake to the northeast"
  press_all(tab, "enter 2 escape")
  expect scales(tab) == "1 stamp: 2¢"
  tab.press("escape")
  expect tab.count(css(".loose")) == 0
  tab.press("ctrl+z")
  expect stamps_on_map(tab) == 12
}

test "the shortcuts are off behind the help and the album" {
  tab = open_tab("/")
  stick_sailboat_by_keys(tab)
  for (open, close) in [("How to play", "Close"), ("Album", "Country")] {
    tab.click(open)
    tab.press("ctrl+z")
    tab.click(close)
    expect stamps_on_map(tab) == 13
  }
}

test "a save that can't be read is replaced by a new country, and the page says so" {
  tab = open_saved_text("torn to shreds")
  expect stamps_on_map(tab) == 12 and scales(tab).contains("couldn't be read")
  stick_sailboat_by_keys(tab)
  expect stamps_on_map(tab) == 13 and not scales(tab).contains("couldn't be read")
}

test "play goes on when nothing can be saved" {
  tab = open_tab("/")
  tab.set_storage_full(true)
  choose_river(tab)
  mail_and_return(tab, mail_to_pip)
  expect stamps_on_map(tab) == 9
}

test "moves that couldn't be saved are saved with the next, once there's room" {
  tab = open_tab("/")
  stick_sailboat_by_keys(tab)
  tab.set_storage_full(true)
  press_all(tab, "up up 2 enter down right 4 enter ctrl+z")
  expect stamps_on_map(tab) == 14 and saved_game(tab).country.stamps.size == 13
  tab.set_storage_full(false)
  press_all(tab, "4 enter")
  expect saved_game(tab).country.stamps.size == 15
}

test "both views fit a phone" {
  tab = open_phone(:mouse)
  choose_river(tab)
  expect not tab.overflows_horizontally(css("html"))
  mail_and_return(tab, mail_to_pip)
  tab.click("Album")
  expect not tab.overflows_horizontally(css(".album"))
}

test "random use never breaks the page" {
  set_time_limit(2m)
  open_tab("/").run_random_steps(60)
}
