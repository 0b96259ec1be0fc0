// What fits each window, and what the pointer and the keyboard can get at in it.
import test_tabs { BoundingBox, becomes_true, css, open_tab, wait }
import ./devices { is_within, open_phone, window }
import ./steps {
  choose_river, click_spots, mail_and_return, mail_to_pip, map, pocket, press_all, scales,
  send_home, stamps_on_map, trace_through,
}

with test_tabs

const windows = [(1280, 800), (910, 560), (800, 700), (360, 700)]

test "clicking Other side again without moving the mouse swaps back, and mails nothing" {
  tab = open_tab("/")
  trace_through(tab, [(3, 4), (5, 4), (5, 6)])
  tab.click("Other side")
  tab.click("Other side")
  wait(1s)
  tab.pointer_down()
  tab.pointer_up()
  expect stamps_on_map(tab) == 12 and scales(tab).starts_with("9 stamps")
}

test "each button beside the scales keeps its place, whatever piece is on them" {
  set_time_limit(2m)
  tab = open_tab("/")
  for (width, height) in windows {
    tab.resize(width, height)
    var places = Map<Text, BoundingBox>()

    // Both sides of these make short sums, long ones, and stamps that aren't one piece.
    for clicked in [(5, 3), (5, 4), (5, 5), (3, 3)] {
      click_spots(tab, [clicked])
      for _ in 0..2 {
        for label in tab.texts(css(".scales button")) {
          place = tab.bounding_box(label)
          expect (label, place) == (label, places.get_or_insert(label, place))
        }

        tab.click("Other side")
      }
    }

    expect places.size == 3
    tab.click("Mend")
  }
}

test "the keyboard can scroll to the third letter in a narrow window" {
  tab = open_tab("/")
  tab.resize(800, 700)
  tab.press_in(pocket(5), "tab")
  expect tab.is_focused("Order a stamp")
  press_all(tab, "tab right right right")
  expect becomes_true(2s, () => is_within(window(800, 700), tab.bounding_box(css("#letter-2"))))
}

test "Tab and the arrow keys bring every letter into view, in any window" {
  set_time_limit(2m)
  (width, height) = windows[each(0..4)]
  tab = open_tab("/")
  tab.resize(width, height)
  var seen = Set<Int>()
  tab.focus("How to play")
  for _ in 0..12 {
    tab.press("tab")
    if tab.is_focused("Country") { break }  // It has come round to the top again.
    press_all(tab, "down down down down down down")
    for _ in 0..3 {
      wait(500ms)
      for i, letter in tab.bounding_boxes(css(".letters article")) {
        if is_within(window(width, height), letter) { seen.add(i) }
      }

      tab.press("right")
    }
  }

  expect seen.keys().sorted() == [0, 1, 2]
}

test "a stamp can be stuck under the notice that a piece was sent home" {
  tab = open_phone(:mouse)
  send_home(tab, [(5, 5)], then_wait: 0s)
  tab.click(pocket(1))
  click_spots(tab, [(5, 2)])
  expect stamps_on_map(tab) == 12 and tab.has_text(css(".toast"), "Sent home")
}

test "the pointer reaches all of the map, however many notices are showing" {
  set_time_limit(2m)
  tab = open_tab("/")
  for x in 4..=6 { send_home(tab, [(x, 5)], then_wait: 400ms) }
  for (width, height) in windows {
    tab.resize(width, height)
    sea = tab.bounding_box(css(".sea"))
    for notice in tab.bounding_boxes(css(".toasts, .toasts *")) {
      // This step fails if anything is in the way.
      tab.point_at(
        css(".sea"),
        notice.x + notice.width / 2.0 - sea.x,
        notice.y + notice.height / 2.0 - sea.y,
      )
    }
  }

  expect tab.count(css(".toast")) == 3
}

test "both views fit a phone" {
  tab = open_phone(:mouse)
  choose_river(tab)
  expect not tab.overflows_horizontally(css("html"))
  mail_and_return(tab, mail_to_pip)
  tab.click("Album")
  expect not tab.overflows_horizontally(css(".album"))
}

test "the purse and what home pays are in sight beside the longest sum, and the map is no smaller" {
  set_time_limit(2m)
  tab = open_tab("/")
  trace_through(tab, [(3, 3), (8, 3), (8, 6), (3, 6), (3, 3)])

  // The map's sizes are those that it had before there was a purse.
  for (width, height, map_width, map_height) in [
    (1280, 800, 836.0, 563.0), (910, 400, 466.0, 309.0), (800, 700, 800.0, 294.0),
    (360, 700, 360.0, 291.0),
  ] {
    tab.resize(width, height)
    (sea, strip) = (tab.bounding_box(css(".sea")), tab.bounding_box(css(".scales")))
    expect sea.width >= map_width and sea.height >= map_height
    (cents, takings) = (tab.bounding_box(css("#purse")), tab.bounding_box(css("#takings")))
    expect cents.y + cents.height <= F64(height) and cents.x + cents.width <= F64(width)
    expect takings.y + takings.height <= strip.y + strip.height
    expect not tab.bounding_boxes(css(".scales button")).any(button => button.overlaps(takings))
  }
}

test "the map is as large as ever on an upright phone and on a desktop" {
  tab = open_tab("/")
  for (width, height, size) in [(360, 700, (360.0, 291.0)), (1280, 800, (836.0, 563.0))] {
    tab.resize(width, height)
    box = tab.bounding_box(map)
    expect (box.width.round(), box.height.round()) == size
  }
}
