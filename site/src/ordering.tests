// Picking a square, paying and backing out.
import test_tabs { css, open_tab, wait }
import ./rules/game { Game }
import ./rules/helpers { game_with_15_cents, game_with_meadows }
import ./devices { Pointer, is_within, open_phone, phone_window }
import ./steps {
  choose_river, click_all, click_spots, design_for, dotted_square, mail_to_pip, map, newest_stamp,
  open_saved, pocket, press_all, purse, saved_game, scales, stamps_on_map,
  trace_river_with_14_cents, trace_through, view_of, whereabouts,
}

with test_tabs

const form = css(".designer")

test "a square that's taken, or touches only at a corner, can't be picked, and the page says why" {
  tab = open_tab("/")
  design_for(tab, 5, 4)
  expect scales(tab) == "That square is taken. Pick a dotted one."
  click_spots(tab, [(8, 5)])
  expect scales(tab) == "That square shares no edge with the country. Pick a dotted one."
  expect tab.count(form) == 0 and tab.count(css(".loose")) == 0 and tab.count(css(".offer")) == 13
  click_spots(tab, [(6, 2)])
  expect tab.count(form) == 1
  expect tab.is_visible("The purse is 11¢ short.") and tab.is_disabled("Pay 11¢")
}

test "with no country or no room, the page says that there's no square to order for" {
  for (count, reason) in [(0, "With no country"), (108, "The sea is full")] {
    tab = open_saved(game_with_meadows(count))
    tab.click("Order a stamp")
    expect scales(tab).starts_with(reason) and scales(tab).contains("no square to order for")
    expect tab.count(css(".offer")) == 0
    tab.close()
  }
}

test "backing out in any way keeps the piece, the purse, the view and what Undo would do" {
  set_time_limit(2m)
  tab = trace_river_with_14_cents()
  tab.click("Zoom in")
  (before, view) = (saved_game(tab), view_of(tab))
  for (has_picked, by_key) in [(false, false), (false, true), (true, false), (true, true)] {
    tab.click("Order a stamp")
    trace_through(tab, [(4, 4), (5, 4), (4, 5)])  // This would have torn something else.
    if has_picked { click_spots(tab, [(5, 4)]) }
    expect tab.count(form) == if has_picked { 1 } else { 0 }
    if by_key { tab.press("escape") } else { tab.click("Back out") }
    wait(1s)
    expect tab.count(css(".designer, .offer")) == 0 and scales(tab) == "3 stamps: 1 + 4 + 2 = 7¢"
    expect saved_game(tab) == before and view_of(tab) == view
  }

  tab.click("Undo")
  expect saved_game(tab) == Game(1) and tab.is_disabled("Undo")
}

test "an order puts back the stamp in hand, and picking one up or making a move ends the order" {
  tab = open_tab("/")
  choose_river(tab)
  press_all(tab, "1 o")
  expect tab.count(css(".pocket[aria-pressed=true]")) == 0 and tab.count(css(".offer")) == 13
  tab.click(pocket(1))
  expect tab.is_visible("Order a stamp") and tab.count(css(".offer")) == 6
  tab.press("o")
  tab.click(mail_to_pip)
  expect tab.is_visible("Order a stamp") and tab.count(css(".offer")) == 0
}

test "a double click on Pay buys one stamp" {
  tab = open_saved(game_with_15_cents())
  design_for(tab, 7, 5)
  tab.double_click("Pay 11¢")
  expect purse(tab) == "4¢" and stamps_on_map(tab) == 6
}

test "a finger or a mouse can order on a phone, zoomed or not, and all of the form is in sight" {
  set_time_limit(2m)
  (pointer, is_zoomed) = (each(Pointer.finger, Pointer.mouse), each(true, false))
  tab = open_phone(pointer, saved: game_with_15_cents())
  sea = tab.bounding_box(css(".sea"))
  pointer.push(tab, "Order a stamp")
  if is_zoomed {
    for label in ["Zoom in", "Look east"] { pointer.push(tab, label) }
  }

  view = view_of(tab)
  pointer.push(tab, dotted_square(7, 5))
  for box in tab.bounding_boxes(css(".proof, .bill, .designer label, .designer button")) {
    expect is_within(phone_window, box)
  }

  expect not tab.overflows_horizontally(css("html, .choices, .landmark"))
  expect tab.bounding_box(css(".sea")) == sea
  pointer.push(tab, css(".landmark", text: "sailboat"))
  pointer.push(tab, "Pay 14¢")
  expect newest_stamp(tab) == "(7, 5) 1¢ sailboat, lake to the northwest"
  expect not is_zoomed or view_of(tab) == view
}

test "the keyboard alone can order, zoomed or not" {
  set_time_limit(2m)
  tab = open_phone(:mouse, saved: game_with_15_cents())
  tab.press_in("Order a stamp", "enter")
  press_all(tab, "right")
  if each(true, false) { press_all(tab, "plus plus") }
  press_all(tab, "right right down down")
  expect whereabouts(tab) == "Column 8, row 6: sea, where a stamp can be ordered"

  // These are the face value, the east and south sides, the southeast corner and the landmark.
  press_all(tab, "enter down tab down tab tab down down down tab down tab tab")
  expect tab.is_focused("Pay 15¢")
  tab.press("enter")
  expect newest_stamp(tab)
    == "(7, 5) 2¢ watermill, lake to the northwest, town to the southeast, river going east"
  expect tab.is_focused(map)
}

test "the rest of a double click on a square doesn't pay for it" {
  set_time_limit(2m)
  tab = open_saved(game_with_15_cents())
  tab.resize(1920, 1080)
  click_all(tab, ["Zoom in", "Look north"])
  design_for(tab, 8, 4)
  (pay, sea) = (tab.bounding_box("Pay 11¢"), tab.bounding_box(css(".sea")))
  click_all(tab, ["Back out", "Order a stamp"])
  tab.point_at(css(".sea"), pay.x + 30.0 - sea.x, pay.y + 5.0 - sea.y)
  tab.double_click(css(".sea"))
  expect tab.bounding_box("Pay 11¢") == pay and purse(tab) == "15¢"
}

test "the help explains the purse and the price" {
  tab = open_tab("/")
  tab.click("How to play")
  for phrase in ["Each star puts 3¢ in your purse", "It costs 10¢, plus its face value, plus 3¢"] {
    expect tab.has_text(css("dialog"), phrase)
  }
}
