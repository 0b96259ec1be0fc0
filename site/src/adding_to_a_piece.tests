// Adding a stamp while a traced piece is lifted.
import test_tabs { css, open_tab }
import ./steps {
  choose_river, design_for, mail_and_return, mail_to_pip, purse, saved_land, scales, send_home,
  stamps_on_map, stick_sailboat, trace_through,
}

with test_tabs

// Without these, (7,4) is an islet, which a stamp on (7,5) links to the mainland.
const isthmus = [(6, 3), (6, 4)]

test "a stamp that's stuck to the piece brings along the islet that it links to it" {
  set_time_limit(2m)
  tab = open_tab("/")
  send_home(tab, isthmus)
  trace_through(tab, [(5, 3), (5, 6)])
  expect scales(tab) == "4 stamps: 2 + 1 + 5 + 1 = 9¢"
  stick_sailboat(tab)
  expect scales(tab) == "6 stamps: 2 + 1 + 3 + 5 + 1 + 2 = 14¢"
  tab.click("Send home")
  expect saved_land(tab) == [(3, 3), (4, 3), (3, 4), (4, 4), (4, 5)] and purse(tab) == "15¢"
}

test "the side that was chosen by Other side is kept when a stamp links an islet to it" {
  set_time_limit(2m)
  tab = open_tab("/")
  send_home(tab, isthmus)
  trace_through(tab, [(3, 4), (4, 4), (4, 3)])
  tab.click("Other side")
  expect scales(tab) == "8 stamps: 1 + 2 + 1 + 4 + 1 + 2 + 5 + 1 = 17¢"
  stick_sailboat(tab)
  expect scales(tab) == "10 stamps: 1 + 2 + 1 + 4 + 1 + 3 + 2 + 5 + 1 + 2 = 22¢"
  tab.click("Send home")
  expect saved_land(tab) == [(3, 3)]
}

test "an ordered stamp brings along an islet too" {
  set_time_limit(2m)
  tab = open_tab("/")
  choose_river(tab)
  mail_and_return(tab, mail_to_pip)
  send_home(tab, isthmus)
  trace_through(tab, [(5, 3), (5, 4)])
  tab.click("Other side")
  expect scales(tab) == "4 stamps: 2 + 1 + 5 + 1 = 9¢"
  design_for(tab, 7, 5)
  tab.click("Pay 11¢")
  expect scales(tab) == "6 stamps: 2 + 1 + 3 + 5 + 1 + 1 = 13¢" and purse(tab) == "0¢"
  tab.click("Send home")
  expect saved_land(tab) == [(3, 3), (4, 3)]
}

test "a stamp that bridges the tear fastens the piece again" {
  tab = open_tab("/")
  trace_through(tab, [(7, 4), (7, 5)])
  expect scales(tab) == "1 stamp: 3¢"
  stick_sailboat(tab)
  expect tab.count(css(".loose")) == 0 and stamps_on_map(tab) == 13
  expect scales(tab).starts_with("Nothing is loose yet.")
}
