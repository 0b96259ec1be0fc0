// A tab that's frozen, or in the back/forward cache, doesn't hear what the other tabs save.
import json
import test_tabs { BrowserTab }
import ./rules/game { Game }
import ./rules/robot
import ./steps { launch_sailboat, open_saved, saved_game }

with test_tabs

fn save_unheard(tab: BrowserTab, newer: Game) {
  tab.store(:local, "game", json.encode(newer), is_heard: false)
}

test "Undo in a tab that has fallen behind keeps the letters that another has answered" {
  tab = open_saved(Game(1))
  launch_sailboat(tab)
  save_unheard(tab, robot.played(1, 4))
  tab.click("Undo")
  expect saved_game(tab).unanswered().size == 14
}
