// The choices on the order form, and what paying for them does.
import test_tabs { BrowserTab, css, open_tab, wait }
import ./rules/helpers { game_with_15_cents }
import ./steps {
  click_spots, design_for, mail_and_return, open_saved, purse, saved_game, scales, send_home,
}

with test_tabs

// The corners and sides that can't be chosen, with what they show and why.
fn ruled_out(tab: BrowserTab) -> List<Text> {
  [
    "northwest corner", "northeast corner", "southeast corner", "southwest corner", "north side",
    "east side", "south side", "west side",
  ]
    .filter(field => tab.is_disabled(field))
    .map(field => {
      place = field.cut(' ').0
      "{place} {tab.value(field)}: {tab.texts(css("#why-{place}")).join("")}"
    })
}

fn landmark(name: Str) -> Text { css(".landmark:has([aria-label={name}])") }

fn shown(tab: BrowserTab) -> Text { tab.name_of(css(".proof")) }

fn album_figures(tab: BrowserTab, list: Str) -> Text {
  tab.click("Album")
  figures = tab.texts(css("{list} dd")).join(" ")
  tab.click("Country")
  figures
}

fn design_sailboat(tab: BrowserTab, cents: Int) {
  design_for(tab, 7, 5)
  tab.click(landmark("sailboat"))
  tab.type("Face value", "{cents}¢")
}

test "the sailboat that finishes the lake is too dear at 3¢, and is bought as shown at 2¢" {
  tab = open_saved(game_with_15_cents())
  design_sailboat(tab, 3)
  expect ruled_out(tab) == [
    "northwest lake: Fixed by a neighbor",
    "northeast meadow: Fixed by a neighbor",
    "southwest meadow: Fixed by a neighbor",
    "north blank: Fixed by a neighbor",
    "west blank: Fixed by a neighbor",
  ]
  expect tab.texts(css(".bill dd")) == ["10¢", "3¢", "3¢", "16¢", "15¢"]
  expect tab.is_visible("The purse is 1¢ short.") and tab.is_disabled("Pay 16¢")
  tab.type("Face value", "2¢")
  expect not tab.has_text(css(".bill"), "short")
  expect shown(tab) == "2¢ sailboat, lake to the northwest"
  expect tab.texts(css(".proof text")) == ["2¢", "3¢", "1¢", "2¢"]

  // The very same boat is drawn on the map, in the very same place.
  boat = `.stamp[transform="translate(700.0 500.0)"] use[href="#sprite-sailboat"]`
  moored = ["x", "y"].map(axis => tab.attribute(css(".proof {boat}"), axis))
  tab.click("Pay 15¢")
  expect ["x", "y"].map(axis => tab.attribute(css(".land {boat}"), axis)) == moored
  expect purse(tab) == "0¢" and saved_game(tab).tray == game_with_15_cents().tray
  expect album_figures(tab, ".ledger") == "18 6 7 5"
}

test "Undo takes back an order and its price, and one that's kept can be mailed like any stamp" {
  set_time_limit(2m)
  tab = open_saved(game_with_15_cents())
  design_sailboat(tab, 2)
  tab.click("Pay 15¢")
  tab.click("Undo")
  expect purse(tab) == "15¢" and saved_game(tab) == game_with_15_cents()
  expect album_figures(tab, ".ledger") == "17 5 7 5"
  wait(1s)
  design_sailboat(tab, 2)
  tab.click("Pay 15¢")
  tab.reload()
  click_spots(tab, [(6, 4), (7, 4), (5, 5), (6, 5), (7, 5)])
  expect scales(tab).ends_with("= 13¢")
  mail_and_return(tab, "Mail to Odile Marchand")
  expect purse(tab) == "9¢"
  click_spots(tab, [(5, 4)])
  expect tab.is_visible("Sending it home pays 0¢.")
  tab.click("Send home")
  expect album_figures(tab, ".account") == "18¢ 6¢ 15¢ 9¢"
  tab.click("Order a stamp")
  expect scales(tab).starts_with("With no country, there's no square to order for.")
}

test "a railway rules out the windmill, a crossing gets a bridge, and a lake clears its sides" {
  tab = open_tab("/")
  design_for(tab, 6, 2)
  expect ruled_out(tab).has("south railway: Fixed by a neighbor")
  expect tab.texts(css(".landmark:has(:enabled)")) == ["none", "station"]
  expect tab.texts(css("#why-windmill, #why-castle")) == ["Needs four plain sides"; 2]
  tab.click(landmark("station"))
  for (side, way) in [("north", "railway"), ("east", "river"), ("west", "river")] {
    tab.type("{side} side", way)
  }

  expect shown(tab) == "1¢ bridge, river going east and west, railway going north and south"
  expect tab.is_checked("bridge") and tab.is_disabled("station") and tab.is_disabled("none")
  expect tab.texts(css("#why-station")) == ["A crossing has to have a bridge"]
  expect tab.count(css(".proof .bridge")) == 1 and tab.is_visible("The purse is 14¢ short.")

  tab.type("northwest corner", "lake")
  expect ruled_out(tab).filter(it => not it.starts_with("south"))
    == ["north blank: Only plain by a lake", "west blank: Only plain by a lake"]
  expect shown(tab) == "1¢ station, lake to the northwest, river going east, railway going south"
  expect tab.is_checked("station") and tab.is_disabled("bridge")

  tab.type("northwest corner", "town")
  expect tab.value("north side") == "railway" and tab.is_checked("bridge")
}

test "a stamp that touches only a corner fixes it" {
  tab = open_tab("/")
  send_home(tab, [(6, 3), (6, 4), (6, 5)])
  expect purse(tab) == "3¢"
  design_for(tab, 6, 5)
  expect ruled_out(tab) == [
    "northwest meadow: Fixed by a neighbor",
    "northeast lake: Fixed by a neighbor",
    "southwest meadow: Fixed by a neighbor",
    "north blank: Only plain by a lake",
    "east blank: Only plain by a lake",
    "west blank: Fixed by a neighbor",
  ]
  tab.click(landmark("windmill"))
  expect tab.texts(css("#why-castle")) == ["Can't have a lake"] and tab.is_disabled("Pay 14¢")
  tab.type("southeast corner", "forest")
  expect tab.texts(css("#why-windmill")) == ["Needs 3 meadow corners"]
  expect tab.is_checked("none") and tab.is_disabled("Pay 11¢")
}

test "the form starts afresh after backing out" {
  tab = open_tab("/")
  design_for(tab, 7, 5)
  tab.type("Face value", "9¢")
  tab.type("southeast corner", "town")
  expect tab.texts(css("#price")) == ["19¢"]
  tab.click("Back out")
  design_for(tab, 7, 5)
  expect tab.texts(css("#price")) == ["11¢"] and shown(tab) == "1¢ stamp, lake to the northwest"
}
