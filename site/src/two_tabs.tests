// Two tabs that share a game. One that's frozen, or in the back/forward cache, doesn't hear what
// the other saves.
import json
import test_tabs { BrowserTab, css, open_tab }
import ./rules/game { Game }
import ./rules/helpers { game_with_15_cents, spot }
import ./rules/robot
import ./steps {
  choose_river, click_all, design_for, mail_to_pip, map, open_saved, pocket, press_all, purse,
  saved_game, stamps_on_map, stick_sailboat_by_keys,
}

with test_tabs

test "a move in another tab empties this one's hand, and can't be undone from here" {
  (first, second) = (open_tab("/"), open_tab("/"))
  stick_sailboat_by_keys(first)
  first.click(pocket(2))
  second.click(pocket(2))
  second.focus(map)
  press_all(second, "right enter")
  expect stamps_on_map(first) == 14 and first.count(css(".offer")) == 0
  expect first.is_disabled("Undo") and second.is_enabled("Undo")
}

test "two tabs can't both mail the same piece" {
  (first, second) = (open_tab("/"), open_tab("/"))
  choose_river(first)
  choose_river(second)
  first.click("Send home")
  expect stamps_on_map(second) == 9 and not second.is_visible(mail_to_pip)
}

fn save_unheard(tab: BrowserTab, newer: Game) {
  tab.store(:local, "game", json.encode(newer), is_heard: false)
}

test "Undo in a tab that has fallen behind keeps the letters that another has answered" {
  tab = open_saved(Game(1))
  stick_sailboat_by_keys(tab)
  save_unheard(tab, robot.played(1, 4))
  tab.click("Undo")
  expect saved_game(tab).unanswered().size == 14
}

type Move = stick | mail | send_home | take_back | start_over

// What the other tab makes of the game, once the sailboat has been launched.
fn moved_elsewhere(take shared: Game, move: Move) -> Game {
  match move {
    :stick => expect shared.stick(1, 3, spot(7, 3))
    :mail => shared.mail([spot(3, 4), spot(4, 4), spot(4, 5)], :collector(0))
    :send_home => shared.mail([spot(3, 4)], :home)
    :take_back => return Game(1)
    :start_over => return Game(2)
  }

  shared
}

fn attempt(tab: BrowserTab, move: Move) {
  match move {
    :stick => press_all(tab, "4 left left up enter")
    :mail => tab.click(mail_to_pip)
    :send_home => tab.click("Send home")
    :take_back => tab.click("Undo")
    :start_over => click_all(tab, ["Album", "Found a new country", "Start over"])
  }
}

test "a move is saved just if it's made on the newest game, and otherwise the tab catches up" {
  set_time_limit(2m)
  tab = open_saved(Game(1))
  stick_sailboat_by_keys(tab)
  press_all(tab, "up left left left left enter right enter down enter")  // This chooses the river.
  shared = saved_game(tab)
  mine = Move.all[each(0..5)]
  theirs = Move.all.get(each(0..=5)) else {
    attempt(tab, mine)
    expect saved_game(tab) != shared and tab.count(css(".toast[data-kind=warning]")) == 0
    return
  }

  newer = moved_elsewhere(shared, theirs)
  save_unheard(tab, newer)
  attempt(tab, mine)
  expect saved_game(tab) == newer
  expect stamps_on_map(tab) == newer.country.stamps.size
  expect tab.is_disabled("Undo") and tab.count(css(".loose, .offer, .in-flight")) == 0
  expect tab.has_text(css(".toast[data-kind=warning]"), "changed in another tab")
}

test "two tabs can't both spend the same cents, even if the second has missed the first's order" {
  set_time_limit(2m)
  is_heard = each(true, false)
  first = open_saved(game_with_15_cents())
  second = open_tab("/", browser: if is_heard { "tab" } else { "frozen" })
  if not is_heard {
    save_unheard(second, game_with_15_cents())
    second.reload()
  }

  design_for(first, 7, 5)
  design_for(second, 8, 4)
  first.click("Pay 11¢")
  ordered = saved_game(first)
  if not is_heard {
    save_unheard(second, ordered)
    second.click("Pay 11¢")
  }

  for tab in [first, second] {
    expect tab.count(css(".designer")) == 0 and purse(tab) == "4¢" and saved_game(tab) == ordered
    expect stamps_on_map(tab) == 6
      and tab.count(css(`.land [transform="translate(700.0 500.0)"]`)) == 1
  }

  expect second.count(css(".toast"), showing: "changed in another tab") == 1
    and second.is_disabled("Undo")
}

fn game_with_two_at_home() -> Game {
  var playing = Game(1)
  for (x, y) in [(3, 3), (7, 4)] { playing.mail([spot(x, y)], :home) }
  playing
}

const first_button = css(".keepsakes li:first-child button")
const last_button = css(".keepsakes li:last-child button")

test "a tab that has missed a piece's return brings nothing back, and catches up in the album" {
  set_time_limit(2m)
  first = open_saved(game_with_two_at_home())
  second = open_tab("/", browser: "frozen")
  save_unheard(second, game_with_two_at_home())
  second.reload()
  expect purse(second) == "4¢"
  for tab in [first, second] { tab.click("Album") }
  first.click(first_button)
  returned = saved_game(first)
  save_unheard(second, returned)
  second.click(each(last_button, first_button))
  expect second.has_text(css(".toast[data-kind=warning]"), "changed in another tab")
  expect second.texts(css(".keepsakes text")) == ["3¢"]
  second.click("Country")
  for tab in [first, second] {
    expect saved_game(tab) == returned and purse(tab) == "2¢" and stamps_on_map(tab) == 11
  }

  expect returned.country.has(spot(3, 3)) and second.is_disabled("Undo")
}

test "the focus stays with its piece when another tab brings back an earlier one" {
  set_time_limit(2m)
  (first, second) = (open_saved(game_with_two_at_home()), open_tab("/"))
  for tab in [first, second] { tab.click("Album") }
  second.focus(last_button)
  first.click(first_button)
  second.press("enter")
  for tab in [first, second] { expect purse(tab) == "0¢" and stamps_on_map(tab) == 12 }
}
