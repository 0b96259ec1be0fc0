// Dragging a stamp from the tray, by itself or while something else is going on.
import json
import test_tabs { BrowserTab, css, open_tab, wait }
import ./rules/game { Game }
import ./rules/helpers { game_with }
import ./state/keys
import ./devices { open_phone }
import ./steps {
  choose_river, click_spots, mail_to_pip, map, newest_stamp, pocket, point_to, press_all, sailboat,
  scales, stamps_on_map, windmill,
}

with test_tabs

fn drag_sailboat_to_lake(tab: BrowserTab) {
  tab.point_at(sailboat, 20.0, 20.0)
  tab.pointer_down()
  point_to(tab, 7.5, 5.5)
}

test "a stamp can be dragged from the tray, and shows how it will lie" {
  tab = open_tab("/")
  drag_sailboat_to_lake(tab)
  expect tab.texts(css(".preview text")) == ["2¢"]
  tab.pointer_up()
  expect stamps_on_map(tab) == 13
  expect tab.count(css(".offer, .carried")) == 0
}

test "a stamp that's let go over the letters stays in hand, and a click then sticks it" {
  tab = open_tab("/")
  tab.point_at(sailboat, 20.0, 20.0)
  tab.pointer_down()
  tab.point_at(css("#letter-0"), 50.0, 50.0)
  tab.pointer_up()
  expect stamps_on_map(tab) == 12 and tab.count(css(".offer")) == 6
  expect tab.attribute(sailboat, "aria-pressed") == "true"
  click_spots(tab, [(7, 5)])
  expect newest_stamp(tab) == "(7, 5) 2¢ sailboat, lake to the northwest"
}

test "a drag that's interrupted sticks nothing" {
  tab = open_tab("/")
  tab.finger_down(sailboat, 20.0, 20.0)
  tab.finger_move(map, 750.0, 550.0)
  expect tab.count(css(".carried")) == 1
  tab.cancel_touch()
  expect stamps_on_map(tab) == 12 and tab.count(css(".carried")) == 0
}

test "a stamp that's put back in the middle of a drag stays back" {
  tab = open_tab("/")
  drag_sailboat_to_lake(tab)
  tab.press("escape")
  tab.pointer_up()
  click_spots(tab, [(7, 5)])
  expect stamps_on_map(tab) == 12
}

fn held_pocket(tab: BrowserTab) -> Int? {
  [1, 2, 3, 4, 5].first_where(number => tab.attribute(pocket(number), "aria-pressed") == "true")
}

test "the end of a drag leaves the hand as any key has left it, and the pocket still works" {
  set_time_limit(2m)
  tab = open_tab("/")
  for i, command in keys.commands {
    drag_sailboat_to_lake(tab)
    point_to(tab, 5.5, 4.5)  // It can't be stuck here.
    press_all(tab, command.keys.replace("mod", "ctrl"))
    before = held_pocket(tab)
    tab.pointer_up()
    expect (command.keys, held_pocket(tab)) == (command.keys, before)

    tab.press("escape")
    if i % 2 == 0 { tab.click(sailboat) } else { tab.press_in(sailboat, "enter") }
    expect held_pocket(tab) == 1
  }
}

type Meddling = comes_late | rests_and_slips | rests_and_lifts

test "the windmill is stuck where it's let go, wherever another finger is on the map" {
  set_time_limit(2m)
  meddling = Meddling.all[each(0..3)]
  tab = open_phone(:finger)

  // These are a dotted square, one that isn't, and the stag.
  for (x, y) in [(650.0, 650.0), (250.0, 650.0), (350.0, 350.0)] {
    if meddling != :comes_late { tab.finger_down(map, x, y, finger: 2) }
    tab.finger_down(windmill, 20.0, 20.0)
    tab.finger_move(map, 550.0, 250.0)
    match meddling {
      :comes_late => tab.finger_down(map, x, y, finger: 2)
      :rests_and_slips => tab.finger_move(map, x + 2.0, y, finger: 2)
      :rests_and_lifts => tab.finger_up(finger: 2)
    }

    tab.finger_up()
    if meddling != :rests_and_lifts { tab.finger_up(finger: 2) }
    expect stamps_on_map(tab) == 13 and newest_stamp(tab) == "(5, 2) 4¢ windmill"
    expect tab.count(css(".loose, .trail")) == 0
    tab.click("Undo")
    wait(1s)
  }
}

// Each finger goes down, moves and is lifted. These are all the ways for their steps to overlap,
// where `true` is a step of the finger that drags the stamp.
fn interleavings() -> List<List<Bool>> {
  all = List.filled_by(64, bits => List.filled_by(6, i => (bits >> i) & 1 == 1))
  all.filter(order => order.count(it => it) == 3 and order[..3].has(not order[0]))
}

fn previewed(tab: BrowserTab) -> Text? { tab.attribute(css(".preview .stamp"), "transform") }

test "whatever another finger does during a drag, and whenever, the stamp follows its own" {
  set_time_limit(2m)
  (target, x, y) = [
    (map, 650.0, 650.0),
    (map, 350.0, 350.0),
    (windmill, 30.0, 30.0),
    (pocket(2), 20.0, 20.0),
  ][each(0..4)]
  tab = open_phone(:finger)
  expect interleavings().size == 18
  for order in interleavings() {
    var own_steps = 0, other_steps = 0
    for is_own in order {
      if is_own { own_steps += 1 } else { other_steps += 1 }
      match (is_own, if is_own { own_steps } else { other_steps }) {
        (true, 1) => tab.finger_down(windmill, 20.0, 20.0)
        (true, 2) => tab.finger_move(map, 550.0, 250.0)
        (true, _) => tab.finger_up()
        (false, 1) => tab.finger_down(target, x, y, finger: 2)

        // Any more than a slip, before the drag has begun, would be a gesture of its own.
        (false, 2) if own_steps < 2 => tab.finger_move(target, x + 2.0, y, finger: 2)
        (false, 2) => tab.finger_move(map, 750.0, 350.0, finger: 2)
        (false, _) => tab.finger_up(finger: 2)
      }

      if own_steps == 2 {
        expect (order, previewed(tab)) == (order, "translate(500.0 200.0)")
      }
    }

    expect (order, stamps_on_map(tab), newest_stamp(tab)) == (order, 13, "(5, 2) 4¢ windmill")
    expect (order, tab.count(css(".loose, .trail, .offer"))) == (order, 0)
    tab.press("ctrl+z")
    wait(500ms)
  }
}

test "a finger that outlasts a drag doesn't stick the stamp that's left in hand, or preview it" {
  tab = open_phone(:finger)
  tab.finger_down(map, 650.0, 650.0, finger: 2)
  tab.finger_down(windmill, 20.0, 20.0)
  tab.finger_move(map, 250.0, 650.0)
  tab.finger_up()
  tab.finger_move(map, 652.0, 650.0, finger: 2)
  expect tab.count(css(".preview")) == 0
  tab.finger_up(finger: 2)
  expect stamps_on_map(tab) == 12
  tab.finger_down(map, 650.0, 650.0)
  expect previewed(tab) == "translate(600.0 600.0)"
  tab.finger_up()
  expect newest_stamp(tab) == "(6, 6) 4¢ windmill"
}

test "a tear goes on past a touch on the tray, and stops once a stamp is dragged from it" {
  tab = open_phone(:finger)
  tab.finger_down(map, 300.0, 400.0, finger: 2)
  tab.finger_move(map, 400.0, 400.0, finger: 2)
  tab.finger_down(windmill, 20.0, 20.0)
  tab.finger_move(map, 400.0, 300.0, finger: 2)
  expect tab.texts(css(".loose text")) == ["3¢"]
  tab.finger_move(map, 650.0, 650.0)
  tab.finger_move(map, 400.0, 400.0, finger: 2)
  tab.finger_up()
  tab.finger_up(finger: 2)
  expect tab.texts(css(".loose text")) == ["3¢"] and newest_stamp(tab) == "(6, 6) 4¢ windmill"
}

test "a stamp lands where it's let go, even if an arrow key is pressed on the way" {
  tab = open_tab("/")
  tab.finger_down(windmill, 20.0, 20.0)
  tab.finger_move(map, 550.0, 250.0)
  tab.press_in(map, "left")
  expect previewed(tab) == "translate(500.0 200.0)"
  tab.finger_up()
  expect newest_stamp(tab) == "(5, 2) 4¢ windmill"
}

test "however a drag is cut short, the map and the tray work afterward" {
  set_time_limit(2m)
  tab = open_tab("/")
  choose_river(tab)
  tab.press_in(mail_to_pip, "enter")
  tab.finger_down(sailboat, 20.0, 20.0)
  tab.finger_move(map, 250.0, 650.0)
  match each("reply", "album", "another tab") {
    "album" => tab.press_in("Country", "right")
    "another tab" => tab.store(:local, "game", json.encode(game_with(Game(1).country.stamps)))
    else => {}
  }

  wait(1s)
  tab.finger_up()
  if tab.is_visible("Back to the country") { tab.click("Back to the country") }
  tab.click("Country")
  wait(1s)
  click_spots(tab, [(5, 5)])
  expect scales(tab) == "1 stamp: 5¢" and tab.count(css(".carried")) == 0
  tab.finger_down(pocket(4), 20.0, 20.0)
  tab.finger_move(map, 550.0, 250.0)
  expect tab.count(css(".carried")) == 1
}
