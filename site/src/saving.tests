// What's saved, and what happens when a save can't be read or written.
import random { Rng }
import test_tabs { BrowserTab, open_tab, wait }
import ./rules/game { Game, Slot, tray_size }
import ./rules/helpers { game_with_15_cents }
import ./rules/order { fitted, price }
import ./rules/stamp { Placed, Stamp }
import ./steps {
  bring_back_button, choose_river, click_all, click_spots, design_for, mail_and_return, mail_to_pip,
  map, open_saved, open_saved_text, press_all, purse, saved_game, scales, send_home, stamps_on_map,
  stick_sailboat_by_keys, trace_through,
}

with test_tabs

test "a save that can't be read is replaced by a new country, and the page says so" {
  tab = open_saved_text("torn to shreds")
  expect stamps_on_map(tab) == 12 and scales(tab).contains("couldn't be read")
  stick_sailboat_by_keys(tab)
  expect stamps_on_map(tab) == 13 and not scales(tab).contains("couldn't be read")
}

test "play goes on when nothing can be saved" {
  tab = open_tab("/")
  tab.set_storage_full(true)
  choose_river(tab)
  mail_and_return(tab, mail_to_pip)
  expect stamps_on_map(tab) == 9
}

test "moves that couldn't be saved are saved with the next, once there's room" {
  tab = open_tab("/")
  stick_sailboat_by_keys(tab)
  tab.set_storage_full(true)
  press_all(tab, "up up 2 enter down right 4 enter ctrl+z")
  expect stamps_on_map(tab) == 14 and saved_game(tab).country.stamps.size == 13
  tab.set_storage_full(false)
  press_all(tab, "4 enter")
  expect saved_game(tab).country.stamps.size == 15
}

// A `choice` picks among the spots or pieces that the step could use.
type Step =
  | stick(Slot, choice: u8)
  | send_home(choice: u8)
  | bring_back(choice: u8)
  | order(choice: u8)
  | take_back
  | start_over
  | reload
  | idle(Pastime)

type Pastime = turn_a_stamp | tear | read_the_help | cancel_starting_over | escape_starting_over
type Turn { step: Step, in_second_tab: Bool }

fn pass_time(tab: BrowserTab, pastime: Pastime) {
  match pastime {
    :turn_a_stamp => press_all(tab, "2 right r r 3 escape")
    :tear => if saved_game(tab).country.stamps.first() is some(placed) {
      (x, y) = (Int(placed.spot.x), Int(placed.spot.y))
      trace_through(tab, [(x, y), (x + 1, y), (x + 1, y + 1), (x, y + 1), (x, y)])
      tab.click("Mend")
    }
    :read_the_help => click_all(tab, ["How to play", "Close"])
    :cancel_starting_over => click_all(tab, ["Album", "Found a new country", "Cancel", "Country"])
    :escape_starting_over => {
      click_all(tab, ["Album", "Found a new country"])
      tab.press("escape")
      tab.click("Country")
    }
  }
}

// The claims in app.stet say who may save. This checks what they save, in two tabs that share a
// game.
fn play(session: [Turn], take expected: Game = Game(1)) {
  tabs = [open_saved(expected), open_tab("/")]
  var histories = [List<Game>(), List<Game>()]
  for turn in session {
    (mine, other) = if turn.in_second_tab { (1, 0) } else { (0, 1) }
    tab = tabs[mine]
    before = copy expected
    match turn.step {
      :stick(slot, choice) => {
        offers = before.country.spots_for(before.tray[slot])
        spot = offers[choice % offers.size]
        tab.press("{slot + 1}")
        wait(400ms)  // The map glides to take in the offers.
        click_spots(tab, [(spot.x, spot.y)])
        turns = before.country.turns_to_fit(before.tray[slot], spot) else panic("it was offered")
        expect expected.stick(slot, turns, spot)
        histories[mine].push(before)
      }
      :send_home(choice) => {
        spot = before.country.stamps[choice % before.country.stamps.size].spot
        send_home(tab, [(spot.x, spot.y)], then_wait: 0s)
        expected.mail([spot], :home)
        histories[mine].push(before)
      }
      :bring_back(choice) => {
        at_home = before.album.filter(parcel => parcel.to == :home)
        if at_home.is_empty() { continue }
        number = choice % at_home.size
        button = bring_back_button(number + 1)
        tab.click("Album")
        if expected.bring_back(before.album.find(at_home[number]) else panic("it's there")) {
          tab.click(button)
          histories[mine].push(before)
        } else {
          expect tab.is_disabled(button)
          tab.click("Country")
        }
      }
      :order(choice) => {
        shore = before.country.shore()
        spot = shore[choice % shore.size]
        plain = Stamp.meadow(before.issued)
        ordered = Placed { spot, stamp: fitted(plain, before.country.settled_at(spot)) }
        design_for(tab, spot.x, spot.y)
        pay = "Pay {price(ordered.stamp)}¢"
        if expected.order(ordered) {
          tab.click(pay)
          histories[mine].push(before)
        } else {
          expect tab.is_disabled(pay)
          tab.click("Back out")
        }
      }
      :take_back => {
        tab.press_in(map, "ctrl+z")
        if histories[mine].pop() is some(earlier) { expected = earlier }
      }
      :start_over => {
        click_all(tab, ["Album", "Found a new country", "Start over"])
        expected = saved_game(tab)  // Its seed is random.
        expect expected.album.is_empty() and expected.country == Game(1).country
        histories[mine].clear()
      }
      :reload => {
        tab.reload()
        histories[mine].clear()
      }
      :idle(pastime) => pass_time(tab, pastime)
    }

    if expected != before { histories[other].clear() }
    wait(400ms)
    for i, each_tab in tabs {
      expect saved_game(each_tab) == expected
      expect stamps_on_map(each_tab) == expected.country.stamps.size
      expect purse(each_tab) == "{expected.purse()}¢"
      expect each_tab.is_disabled("Undo") == histories[i].is_empty()
    }
  }
}

test "nothing but a move changes the saved game, or what Undo takes back" {
  set_time_limit(2m)
  steps = [Step.stick(0, 0)].list() + Pastime.all.map(it => Step.idle(it)) + [Step.take_back]
  play(steps.map(step => Turn { step, in_second_tab: false }))
}

test "two tabs that take turns to order, earn and undo keep one purse" {
  set_time_limit(2m)
  turns: List<(Step, Bool)> = [
    (:order(0), false), (:order(1), true), (:take_back, true), (:take_back, false),
    (:order(2), true), (:send_home(2), false), (:send_home(2), false), (:send_home(1), true),
    (:order(3), true), (:stick(0, 0), true), (:take_back, true), (:take_back, true),
    (:order(4), false), (:reload, false), (:start_over, true),
  ]
  play(
    turns.map(((step, in_second_tab)) => Turn { step, in_second_tab }),
    expected: game_with_15_cents(),
  )
}

test "two tabs that take turns to send home, bring back, order and undo keep one game" {
  set_time_limit(2m)
  turns: List<(Step, Bool)> = [
    (:send_home(2), false), (:bring_back(0), true), (:bring_back(0), false), (:take_back, true),
    (:take_back, false), (:send_home(4), true), (:order(0), false), (:bring_back(0), true),
    (:bring_back(1), true), (:reload, true), (:bring_back(1), false), (:take_back, false),
  ]
  play(
    turns.map(((step, in_second_tab)) => Turn { step, in_second_tab }),
    expected: game_with_15_cents(),
  )
}

// Moves are the likeliest, so that there's usually something to undo.
fn any_step(edit rng: Rng) -> Step {
  match rng.below(16) {
    0..=4 => :stick(Slot(rng.below(tray_size)), u8(rng.below(256)))
    5..=6 => :send_home(u8(rng.below(256)))
    7..=10 => :take_back
    11 => :start_over
    12 => :reload
    13..=14 => :bring_back(u8(rng.below(256)))
    else => :idle(Pastime.all[rng.below(Pastime.all.size)])
  }
}

// Chromium would take minutes over generated sessions, so these are a few long ones.
test "two tabs save the same game as the rules would, move for move" {
  set_time_limit(5m)
  var rng = random.new(each(1..=3)), session = List<Turn>(), in_second_tab = false
  for _ in 0..40 {
    if rng.chance(0.25) { in_second_tab = not in_second_tab }
    session.push(Turn { step: any_step(edit rng), in_second_tab })
  }

  play(session)
}
