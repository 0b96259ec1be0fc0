// How far Undo goes back.
import test_tabs { BrowserTab, open_tab, wait }
import ./rules/game { Game }
import ./steps {
  choose_river, click_spots, mail_and_return, mail_to_pip, open_saved, saved_game, send_home,
  stamps_on_map,
}

with test_tabs

// Sticks the first stamp of the tray on the first spot that takes it.
fn stick_a_stamp(tab: BrowserTab) {
  playing = saved_game(tab)
  spot = playing.country.spots_for(playing.tray[0])[0]
  tab.press("1")
  wait(400ms)  // The map glides to take in the new shore.
  click_spots(tab, [(spot.x, spot.y)])
}

fn send_a_stamp_home(tab: BrowserTab) {
  spot = saved_game(tab).country.stamps[0].spot
  send_home(tab, [(spot.x, spot.y)], then_wait: 400ms)  // The map glides to fit what's left.
}

test "Undo puts back each of the last 50 games exactly, and goes no further" {
  set_time_limit(480s)
  tab = open_saved(Game(1))
  var earlier = List<Game>()
  for move in 0..51 {
    earlier.push(saved_game(tab))
    if move % 3 == 2 { send_a_stamp_home(tab) } else { stick_a_stamp(tab) }
    expect saved_game(tab) != earlier[move]
  }

  for move in reverse 1..51 {
    tab.click("Undo")
    expect saved_game(tab) == earlier[move]
  }

  expect tab.is_disabled("Undo")
  tab.press("ctrl+z")
  expect saved_game(tab) == earlier[1]
}

test "a reload keeps what was undone, and leaves nothing more to undo" {
  tab = open_tab("/")
  choose_river(tab)
  mail_and_return(tab, mail_to_pip)
  mailed = saved_game(tab)
  stick_a_stamp(tab)
  tab.click("Undo")
  expect tab.is_enabled("Undo")
  tab.reload()
  expect saved_game(tab) == mailed and stamps_on_map(tab) == 9 and tab.is_disabled("Undo")
}
