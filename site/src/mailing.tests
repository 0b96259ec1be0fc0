// Mailing a piece, and the letters and replies.
import test_tabs { css, open_tab, wait }
import ./rules/helpers { game_with }
import ./rules/robot
import ./rules/sketch { sketch }
import ./steps {
  choose_river, click_spots, mail_to_pip, open_saved, open_saved_text, pocket, stamps_on_map,
  stick_sailboat_by_keys, trace_through,
}

with test_tabs

test "mailing the river leaves a new coast, and brings a reply and the next letter" {
  tab = open_tab("/")
  choose_river(tab)
  expect tab.texts(css("#letter-0 .postage")) == ["Postage 7¢ ★ exact!"]
  expect not (tab.attribute(css(".band-8"), "d") else "").contains("M500.0 400.0C")
  tab.double_click(mail_to_pip)
  wait(1s)
  expect tab.texts(css("dialog .earned")) == ["The scene", "A watermill", "Exact postage"]
  expect tab.texts(css("dialog .stamp text")).sorted() == ["1¢", "2¢", "4¢"]
  expect tab.count(css(".finale")) == 0
  tab.click("Back to the country")
  expect stamps_on_map(tab) == 9
  expect (tab.attribute(css(".band-8"), "d") else "").contains("M500.0 400.0C")
  expect tab.texts(css(".letters h2 small")) == ["Lyon", "Freiburg", "Otaru"]
}

test "a letter ticks off only what's inside the tear" {
  tab = open_tab("/")
  stick_sailboat_by_keys(tab)
  click_spots(tab, [(6, 4), (7, 4), (6, 5), (7, 5)])
  expect tab.texts(css("#letter-1 .met")) == ["A whole lake", "P.S. A sailboat, for a star"]
  expect tab.texts(css("#letter-1 button:disabled")) == ["Not the scene"]
  click_spots(tab, [(5, 5), (4, 5)])
  expect tab.texts(css("#letter-0 li"))[0] == "One river through 3 stamps (1 of 3)"
  expect tab.texts(css("#letter-1 .postage")) == ["Postage 13¢ 2¢ over"]
  expect tab.texts(css("#letter-1 .stars")) == ["★★☆"]
  tab.click("Mail to Odile Marchand")
  wait(1s)
  expect tab.texts(css("dialog li:not(.earned)")) == ["Paid 15¢ for 13¢"]
  expect tab.texts(css("dialog .paid")) == ["15¢"]
}

test "the right scene waits until it's in one piece and covers the postage" {
  tab = open_tab("/")
  tab.click(pocket(2))
  click_spots(tab, [(7, 3), (7, 3), (6, 3), (6, 4), (7, 4)])
  expect tab.texts(css("#letter-2 button:disabled")) == ["3¢ short"]
  click_spots(tab, [(5, 5)])
  expect tab.texts(css("#letter-2 button:disabled")) == ["Not in one piece"]
  click_spots(tab, [(5, 4)])
  tab.click("Mail to Dr. Anselm Voss")
  wait(1s)
  expect tab.texts(css("dialog .earned")) == ["The scene"]
  tab.click("Back to the country")
  expect stamps_on_map(tab) == 7
}

test "Amara and Luis's lines are all ticked only once both stations are on a long railway" {
  lines = sketch("""
    .   .   .   .   .   .
    # 3 # 3 # 3 # 3 # 3 #
    .   .   .   .   .   .
    # 4s# 3s# 1 # 1 # 1 #
    .   .   .   .   .   .
    """)
  tab = open_saved(game_with(lines, answered: 11))
  expect tab.has_text(css("#letter-11 .message"), "Please send us two stations on one line.")
  click_spots(tab, [(0, 0), (1, 0), (2, 0), (3, 0), (4, 0), (0, 1), (1, 1)])
  expect tab.texts(css("#letter-11 .met")) == ["One railway through 5 stamps"]
  expect tab.texts(css("#letter-11 button:disabled")) == ["Not the scene"]
  unticked = css("#letter-11 li:not(.met, .postscript)")
  expect tab.texts(unticked) == ["2 stations on one railway through 5 stamps"]
  click_spots(tab, [(2, 1), (3, 1), (4, 1)])
  expect tab.count(unticked) == 0 and tab.is_visible("Mail to Amara and Luis")
}

// In this save, Amara and Luis have taken two stations on a short railway beside a long one.
const old_verdict: Str = embed "old_verdict.json"

test "a scene that would now be refused stays in the album, with its stars" {
  tab = open_saved_text(old_verdict)
  tab.click("Album")
  expect tab.texts(css(".contents")) == ["7 stamps, 22¢, to Amara and Luis"]
  expect tab.texts(css("figure .stars")) == ["★★☆"] and tab.is_visible("★ 2 of 54")
}

test "a parcel that's taken back on its way gets no reply" {
  tab = open_tab("/")
  choose_river(tab)
  tab.click(mail_to_pip)
  tab.click("Undo")
  wait(2s)
  expect stamps_on_map(tab) == 12 and tab.count(css("dialog, .in-flight")) == 0
}

test "the last answer completes the album" {
  set_time_limit(2m)
  var nearly = robot.played(6, 17)
  answer = robot.play_to_answer(edit nearly)
  tab = open_saved(nearly)
  click_spots(tab, answer.piece.map(spot => (Int(spot.x), Int(spot.y))))
  tab.click(css(".ready button"))
  wait(1s)
  nearly.mail(answer.piece, answer.to)
  expect tab.has_text(css(".finale"), "for {nearly.album.sum(parcel => parcel.stars())} stars")
  tab.click("Back to the country")
  tab.click("Album")
  expect tab.is_visible("The Complete Album") and tab.count(css("figure")) == 18
}

test "a second answer to a letter isn't another finale" {
  set_time_limit(2m)
  var finished = robot.played(6, 18)
  answer = robot.play_to_answer(edit finished)
  tab = open_saved(finished)
  click_spots(tab, answer.piece.map(spot => (Int(spot.x), Int(spot.y))))
  :collector(number) = answer.to else panic("the robot answers only collectors")
  tab.click(css("#letter-{number} button"))
  wait(1s)
  expect tab.is_visible("Back to the country") and tab.count(css(".finale")) == 0
}

test "the whole country can be mailed away, and begun again from one stamp" {
  tab = open_tab("/")
  trace_through(tab, [(3, 3), (8, 3), (8, 6), (3, 6), (3, 3)])
  tab.click("Send home")
  wait(1s)
  expect stamps_on_map(tab) == 0
  tab.click(pocket(4))
  click_spots(tab, [(11, 8)])
  expect stamps_on_map(tab) == 1
}
