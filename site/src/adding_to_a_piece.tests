// A stamp that's stuck or ordered while a traced piece is lifted joins it, or bridges the tear.
import test_tabs { css, open_tab, wait }
import ./steps {
  choose_river, click_spots, design_for, mail_and_return, mail_to_pip, pocket, purse, saved_land,
  scales, send_home, stamps_on_map, stick_sailboat, trace_river_with_14_cents, trace_through,
}

with test_tabs

// Without these, (7,4) is an islet, which a stamp on (7,5) links to the mainland.
const isthmus = [(6, 3), (6, 4)]

test "a stamp that's stuck to the piece brings along the islet that it links to it" {
  set_time_limit(2m)
  tab = open_tab("/")
  send_home(tab, isthmus)
  trace_through(tab, [(5, 3), (5, 6)])
  expect scales(tab) == "4 stamps: 2 + 1 + 5 + 1 = 9¢"
  stick_sailboat(tab)
  expect scales(tab) == "6 stamps: 2 + 1 + 3 + 5 + 1 + 2 = 14¢"
  tab.click("Send home")
  expect saved_land(tab) == [(3, 3), (4, 3), (3, 4), (4, 4), (4, 5)] and purse(tab) == "15¢"
}

test "the side that was chosen by Other side is kept when a stamp links an islet to it" {
  set_time_limit(2m)
  tab = open_tab("/")
  send_home(tab, isthmus)
  trace_through(tab, [(3, 4), (4, 4), (4, 3)])
  tab.click("Other side")
  expect scales(tab) == "8 stamps: 1 + 2 + 1 + 4 + 1 + 2 + 5 + 1 = 17¢"
  stick_sailboat(tab)
  expect scales(tab) == "10 stamps: 1 + 2 + 1 + 4 + 1 + 3 + 2 + 5 + 1 + 2 = 22¢"
  tab.click("Send home")
  expect saved_land(tab) == [(3, 3)]
}

test "an ordered stamp brings along an islet too" {
  set_time_limit(2m)
  tab = open_tab("/")
  choose_river(tab)
  mail_and_return(tab, mail_to_pip)
  send_home(tab, isthmus)
  trace_through(tab, [(5, 3), (5, 4)])
  tab.click("Other side")
  expect scales(tab) == "4 stamps: 2 + 1 + 5 + 1 = 9¢"
  design_for(tab, 7, 5)
  tab.click("Pay 11¢")
  expect scales(tab) == "6 stamps: 2 + 1 + 3 + 5 + 1 + 1 = 13¢" and purse(tab) == "0¢"
  tab.click("Send home")
  expect saved_land(tab) == [(3, 3), (4, 3)]
}

test "a stamp that bridges the tear fastens the piece again" {
  tab = open_tab("/")
  trace_through(tab, [(7, 4), (7, 5)])
  expect scales(tab) == "1 stamp: 3¢"
  stick_sailboat(tab)
  expect tab.count(css(".loose")) == 0 and stamps_on_map(tab) == 13
  expect scales(tab).starts_with("Nothing is loose yet.")
}

test "a stamp that's stuck inside a traced loop is judged with the rest" {
  tab = open_tab("/")
  trace_through(tab, [(5, 4), (8, 4), (8, 6), (5, 6), (5, 4)])
  stick_sailboat(tab)
  expect scales(tab) == "6 stamps: 1 + 2 + 3 + 5 + 1 + 2 = 14¢"
  expect tab.is_visible("Mail to Odile Marchand")
}

test "an ordered stamp joins a traced piece, or fastens it if it bridges the tear" {
  set_time_limit(2m)
  tab = trace_river_with_14_cents()
  design_for(tab, 3, 5)
  tab.click("Back out")
  design_for(tab, 3, 5)
  tab.click("Pay 11¢")
  expect scales(tab) == "4 stamps: 1 + 4 + 2 + 1 = 8¢" and purse(tab) == "3¢"

  tab.click("Undo")
  tab.click(pocket(2))
  click_spots(tab, [(2, 3)])
  wait(1s)
  trace_through(tab, [(3, 4), (5, 4)])
  expect tab.count(css(".loose .stamp")) == 3
  design_for(tab, 2, 4)
  tab.click("Pay 11¢")
  expect tab.count(css(".loose")) == 0 and stamps_on_map(tab) == 7
}
