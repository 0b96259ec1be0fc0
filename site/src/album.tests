// What the album shows, and the fresh start at its foot.
import test_tabs { css, open_tab }
import ./steps {
  choose_river, mail_and_return, mail_to_pip, send_home, stamps_on_map, stick_sailboat,
  stick_sailboat_by_keys,
}

with test_tabs

test "an empty album has a place for every scene" {
  tab = open_tab("/")
  tab.click("Album")
  expect tab.count(css(".vacant")) == 18 and not tab.is_visible("Sent home")
  expect tab.texts(css(".ledger dd")) == ["17", "12", "0", "5"]
}

test "the album holds every stamp that has left the country" {
  tab = open_tab("/")
  choose_river(tab)
  mail_and_return(tab, mail_to_pip)
  stick_sailboat(tab)
  send_home(tab, [(5, 5)], then_wait: 0s)
  tab.reload()
  expect stamps_on_map(tab) == 9
  tab.click("Album")
  expect tab.texts(css(".ledger dd")) == ["18", "9", "4", "5"]
  expect tab.texts(css(".contents")) == ["3 stamps, 7¢, to Pip Halloran, aged 8"]
  expect tab.texts(css("figure .stars")) == ["★★★"]
  expect tab.texts(css("figure .stamp text")).sorted() == ["1¢", "2¢", "4¢"]
  expect tab.is_visible("Sent home") and tab.texts(css(".keepsakes text")) == ["5¢"]
  expect tab.is_visible("1 of 18 letters answered") and tab.is_visible("★ 3 of 54")
}

test "starting over asks first, and can't be undone" {
  tab = open_tab("/")
  stick_sailboat_by_keys(tab)
  tab.click("Album")
  tab.click("Found a new country")
  tab.click("Cancel")
  expect tab.texts(css(".ledger dd")) == ["18", "13", "0", "5"]
  tab.click("Found a new country")
  tab.click("Start over")
  expect stamps_on_map(tab) == 12 and tab.is_disabled("Undo")
}
