// What the page says of the purse.
import json
import test_tabs { css, open_tab }
import ./rules/game { Game }
import ./rules/helpers { game_with, game_with_15_cents }
import ./steps {
  before_the_purse, choose_river, click_spots, mail_and_return, mail_to_pip, open_saved,
  open_saved_text, purse, scales, send_home, stamps_on_map, stick_sailboat_by_keys,
}

with test_tabs

test "stars and pieces sent home fill the purse, and the scales say first what home pays" {
  tab = open_tab("/")
  expect purse(tab) == "0¢"
  choose_river(tab)
  mail_and_return(tab, mail_to_pip)
  expect purse(tab) == "9¢"
  click_spots(tab, [(3, 3), (4, 3), (5, 3), (6, 3)])
  expect scales(tab) == "4 stamps: 3 + 1 + 2 + 1 = 7¢"
  expect tab.is_visible("Sending it home pays 6¢.") and purse(tab) == "9¢"
  tab.click("Send home")
  expect purse(tab) == "15¢"
  tab.click("Album")
  expect tab.texts(css(".account dd")) == ["9¢", "6¢", "0¢", "15¢"]
  tab.click("Country")
  tab.click("Undo")
  expect purse(tab) == "9¢"
}

test "an older save with 25 stars, and 1¢, 7¢ and 12¢ sent home, opens with 92¢" {
  tab = open_saved_text(before_the_purse)
  expect tab.is_visible("★ 25 of 54") and purse(tab) == "92¢"
  tab.click("Album")
  expect tab.texts(css(".account dd")) == ["75¢", "17¢", "0¢", "92¢"]
}

test "a save that has spent more than it earned is set aside" {
  overdrawn = json.encode(game_with_15_cents()).replace(`"spent":0`, `"spent":16`)
  tab = open_saved_text(overdrawn)
  expect stamps_on_map(tab) == 12
    and purse(tab) == "0¢"
    and scales(tab).contains("couldn't be read")
  stick_sailboat_by_keys(tab)
  expect tab.stored(:local, "game.unread") == overdrawn
}

test "once everyone has given three stars, no letter is waiting, and home still pays" {
  tab = open_saved(game_with(Game(1).country.stamps, answered: 18, is_perfect: true))
  expect tab.is_visible("★ 54 of 54") and purse(tab) == "162¢"
  expect tab.is_visible("No letters today")
  send_home(tab, [(5, 5)])
  expect purse(tab) == "166¢"
}
