// Bringing back a piece that was sent home.
import test_tabs { BrowserTab, css, open_tab, wait }
import ./rules/game { Game }
import ./rules/grid { all_spots }
import ./rules/helpers { game_with_meadows, spot }
import ./devices { Pointer, is_within, open_phone, phone_window }
import ./steps {
  before_the_purse, bring_back_button, choose_river, click_spots, design_for, mail_and_return,
  mail_to_pip, map, open_saved, open_saved_text, pocket, purse, saved_game, send_home,
  stamps_on_map, stick_sailboat, view_of,
}

with test_tabs

const buttons = css(".keepsakes button")
const top_row = [(3, 3), (4, 3), (5, 3), (6, 3)]

fn bring_back(tab: BrowserTab, number: Int, cents: Int) {
  tab.click("Album")
  expect tab.texts(bring_back_button(number)) == ["Bring back for {cents}¢"]
  tab.click(bring_back_button(number))
  wait(1s)
  expect tab.is_visible(map)
}

fn shows_opening_island(tab: BrowserTab) -> Bool {
  land = saved_game(tab).country.stamps.sorted_by(placed => placed.stamp.serial)
  land == Game(1).country.stamps and stamps_on_map(tab) == 12
}

test "a piece comes back after a reload, for what it paid, and Undo sends it to the album again" {
  set_time_limit(2m)
  tab = open_tab("/")
  send_home(tab, top_row)
  expect purse(tab) == "6¢"
  tab.reload()
  sent = saved_game(tab)
  bring_back(tab, 1, 6)
  expect shows_opening_island(tab) and purse(tab) == "0¢"
  tab.click("Album")
  expect not tab.is_visible("Sent home") and tab.count(buttons) == 0
  expect tab.texts(css(".account dd")) == ["0¢", "0¢", "0¢", "0¢"]
  expect tab.texts(css(".ledger dd")) == ["17", "12", "0", "5"]

  tab.click("Country")
  tab.click("Undo")
  expect saved_game(tab) == sent and stamps_on_map(tab) == 8 and purse(tab) == "6¢"
  bring_back(tab, 1, 6)
  tab.reload()
  expect stamps_on_map(tab) == 12 and purse(tab) == "0¢"
  send_home(tab, top_row)
  expect purse(tab) == "6¢"
}

test "the other pieces keep their order, and a collector's scene has no button" {
  set_time_limit(2m)
  tab = open_tab("/")
  choose_river(tab)
  mail_and_return(tab, mail_to_pip)
  send_home(tab, [(3, 3)])
  send_home(tab, [(7, 4)])
  send_home(tab, [(5, 5), (6, 5)])
  expect purse(tab) == "18¢"
  letters = tab.texts(css(".letters h2"))
  bring_back(tab, 2, 2)
  expect stamps_on_map(tab) == 6 and saved_game(tab).country.has(spot(7, 4))
  expect tab.texts(css(".letters h2")) == letters
  tab.click("Album")
  expect [1, 2].map(number => tab.attribute(bring_back_button(number), "aria-label") else "") == [
    "Bring back for 2¢: piece 1, 1 stamp with stag, from column 4, row 4",
    "Bring back for 5¢: piece 2, 2 stamps with station, from column 6, row 6",
  ]
  expect tab.texts(css(".account dd")) == ["9¢", "7¢", "0¢", "16¢"]
  expect tab.texts(css("figure .stars")) == ["★★★"]
  expect tab.count(css(".mounts button")) == 0 and tab.count(buttons) == 2
}

test "a piece may come back as an island" {
  set_time_limit(2m)
  tab = open_tab("/")
  send_home(tab, [(7, 4)])
  send_home(tab, [(6, 3), (6, 4), (6, 5)])
  expect purse(tab) == "5¢"
  bring_back(tab, 1, 2)
  expect stamps_on_map(tab) == 9 and purse(tab) == "3¢"
  expect tab.count(css(`.land .stamp[transform="translate(700.0 400.0)"]`)) == 1
  bring_back(tab, 1, 3)
  expect shows_opening_island(tab) and purse(tab) == "0¢"
}

test "a piece that paid nothing comes back for nothing, and can go to a collector" {
  set_time_limit(2m)
  tab = open_tab("/")
  send_home(tab, [(6, 5)])
  bring_back(tab, 1, 0)
  stick_sailboat(tab)
  wait(1s)
  click_spots(tab, [(6, 4), (7, 4), (5, 5), (6, 5), (7, 5)])
  mail_and_return(tab, "Mail to Odile Marchand")
  expect tab.is_visible("★ 3 of 54") and purse(tab) == "9¢"
}

test "it mends the tear, empties the hand or ends an order, and leaves the tray and the view" {
  set_time_limit(2m)
  tab = open_tab("/")
  send_home(tab, [(3, 3)])
  tab.click("Zoom in")
  click_spots(tab, [(5, 4)])
  tab.click(each(pocket(2), "Order a stamp"))
  expect tab.count(css(".loose")) == 1 and tab.count(css(".offer")) > 0
  (tray, view) = (saved_game(tab).tray, view_of(tab))
  bring_back(tab, 1, 2)
  expect tab.count(css(".loose, .offer, .pocket[aria-pressed=true]")) == 0
  expect saved_game(tab).tray == tray and view_of(tab) == view
}

test "a piece that can't come back says why, until what's in its way has gone" {
  set_time_limit(2m)
  tab = open_saved(Game(1))
  send_home(tab, [(7, 4)])
  send_home(tab, top_row)
  send_home(tab, [(4, 4), (4, 5), (5, 5)])
  design_for(tab, 7, 5)
  tab.type("northeast corner", "town")
  tab.click("Pay 11¢")
  tab.click(pocket(2))
  wait(1s)
  click_spots(tab, [(3, 3)])
  tab.click("Album")
  expect tab.count(css(".keepsakes button:disabled")) == 3
  expect [1, 2, 3].flat_map(number => {
    tab.texts(css("#{tab.attribute(bring_back_button(number), "aria-describedby") else "none"}"))
  })
    == [
      "The 1¢ stamp at column 8, row 6 doesn't match it.",
      "The 3¢ stamp at column 4, row 4 is in its place.",
      "The purse is 3¢ short.",
    ]

  tab.click("Country")
  wait(1s)
  send_home(tab, [(7, 5)])
  bring_back(tab, 1, 2)
  expect purse(tab) == "5¢"
}

test "the pieces in an older save have their buttons" {
  tab = open_saved_text(before_the_purse)
  tab.click("Album")
  expect tab.texts(buttons) == ["Bring back for 0¢", "Bring back for 6¢", "Bring back for 11¢"]
}

fn all_sent_home(take playing: Game) -> Game {
  playing.mail(all_spots, :home)
  playing
}

fn tab_to(tab: BrowserTab, target: Str) {
  for _ in 0..20 {
    if not tab.is_focused(target) { tab.press("tab") }
  }

  expect tab.is_focused(target)
}

test "a finger, a mouse or the keyboard can bring the whole island back on a phone, into sight" {
  set_time_limit(2m)
  (pointer, by_keyboard) =
    each((Pointer.finger, false), (Pointer.mouse, false), (Pointer.mouse, true))
  tab = open_phone(pointer, saved: all_sent_home(Game(1)))
  expect purse(tab) == "25¢" and stamps_on_map(tab) == 0
  if by_keyboard {
    tab_to(tab, "Country")
    tab.press("right")
    tab_to(tab, buttons)
    expect is_within(phone_window, tab.bounding_box(buttons))
    tab.press("enter")
  } else {
    for target in ["Album", buttons] { pointer.push(tab, target) }
  }

  expect shows_opening_island(tab) and purse(tab) == "0¢"
  expect tab.is_focused(map)
  for target in [map, "Album"] { expect is_within(phone_window, tab.bounding_box(target)) }
  tab.press("ctrl+z")
  expect purse(tab) == "25¢"
}

test "a piece as large as the sea fits a phone's album, and comes back" {
  set_time_limit(2m)
  tab = open_phone(:finger, saved: all_sent_home(game_with_meadows(108)))
  tab.tap("Album")
  tab.focus(buttons)
  expect not tab.overflows_horizontally(css("html, .album, .keepsakes"))
  for target in [buttons, css(".keepsakes .specimen")] {
    expect is_within(phone_window, tab.bounding_box(target))
  }

  tab.tap(buttons)
  expect stamps_on_map(tab) == 108 and purse(tab) == "0¢"
}

test "the rest of a double click, or an Enter that's held down, chooses no stamp on the map" {
  set_time_limit(2m)
  var playing = game_with_meadows(108)
  for square in all_spots[..24] { playing.mail([square], :home) }
  tab = open_saved(playing)
  tab.press_in(map, "right")
  tab.click("Album")
  tab.focus(bring_back_button(3))
  pressed = tab.bounding_box(bring_back_button(3))
  if each(true, false) {
    tab.double_click(bring_back_button(3))
  } else {
    tab.key_down("enter")
    tab.key_repeat("enter")
    tab.key_up("enter")
  }

  expect tab.bounding_boxes(css(".land .meadow")).any(stamp => stamp.overlaps(pressed))
  expect stamps_on_map(tab) == 85 and tab.count(css(".loose")) == 0
}

test "the help explains what bringing a piece back costs and needs" {
  tab = open_tab("/")
  tab.click("How to play")
  for phrase in ["That costs just what it paid", "Its squares have to be empty"] {
    expect tab.has_text(css("dialog"), phrase)
  }
}
