// What the pointer and the keyboard can get at, as the page is really laid out.
import test_tabs { open_tab, wait }
import ./steps { scales, stamps_on_map, trace_through }

with test_tabs

test "clicking Other side again without moving the mouse swaps back, and mails nothing" {
  tab = open_tab("/")
  trace_through(tab, [(3, 4), (5, 4), (5, 6)])
  tab.click("Other side")
  tab.click("Other side")
  wait(1s)
  tab.pointer_down()
  tab.pointer_up()
  expect stamps_on_map(tab) == 12 and scales(tab).starts_with("9 stamps")
}
