# Reviews

Each review says how things stood at its commit. Two of their bugs are still open: "Back to the
country" can leave the player in the album, and the second half of a double click can choose a
stamp. The other six have been fixed.

## 2027-01-08, second review, at 6a341b5

Five more bugs were found, and none is fixed. All are in how the page is worked: none was found in
the rules, and no stamp or cent is lost. The code hasn't changed since the review below, so its
three bugs are still open. Squares and crossings are counted as they are there.

### What was tried

The built page, in Chromium, where the review below didn't look. Touch was Chromium's emulation.

- All 18 letters, the finale and the letters that come round again, from 44 positions in two of the
  robot's games. A separate judge agreed with a letter's ticks and button in all 2,409 checks.
- A hand-made three-star scene for each letter, put in the save. The page gave all 54 stars.
- Windows from 280 to 1920 pixels wide, phones on their side, dark mode and larger fonts.
- Two fingers, a stamp that fits no shore, scrolling by keyboard, a form's list opened by mouse, a
  reply that arrives over the order form or the album, and a tear of 600 steps on a full sea.
- Blocked storage and a killed browser. Outside the page, every design in eight more scatterings.

### Bugs, worst first

1. **A second finger on the map decides where a dragged stamp is stuck.**
   - Input: in a new game at 360 by 700, drag the tray's windmill to (5,2) with one finger. Touch
     (6,6) with another, and lift the first.
   - Right: the windmill is stuck on (5,2), where it was let go. README says to drag a stamp to its
     square, and that a second finger on the map is ignored.
   - Seen: it's stuck on (6,6), and saved. The same happens if the other finger was already resting
     there, and slips by one pixel just before the drop. If that finger is on (2,6), which isn't
     dotted, nothing is stuck.

2. **On a phone on its side, the map can fill the window, and then nothing can be scrolled to.**
   - Input: in a new game at 740 by 280, by touch, press "Order a stamp". That's about what a phone
     of 360 by 740 has left under the browser's bars. Pick (7,5), press "Back out", and swipe up or
     down anywhere.
   - Right: a finger can get back to the tray, the letters and the "Back out" beside the purse.
     README says that ordering works by touch alone, and the game can't go on without them.
   - Seen: only the map is in sight, and no swipe moves the page. A reload comes back to the same
     place. Turning the phone upright frees it. It happens at 740 by 290 too, but not at 844 by 340.

3. **In a window over 900 pixels wide, the keyboard can't scroll down the album from its top.**
   - Input: in a new game at 1280 by 800, mail (3,4) (4,4) (4,5) to Pip and open the album. Click
     its heading, or Tab to it. Press Down, Page Down, Space and End.
   - Right: the album scrolls, as it does at 900 by 700. Over half of it is out of sight, and the
     ticket and README have players use it by the keyboard alone.
   - Seen: none of the four keys moves it. One more Tab jumps past all the scenes to "Found a new
     country", from where Page Up works and Space offers to erase the game.

4. **A tear goes astray if it's begun with a stamp in hand that fits no shore.**
   - Input: in a new game, send home (5,3), (3,4), (4,5), (6,5) and (7,4), one at a time. Pick up
     the windmill, which shows the whole sea. Drag straight from crossing (4,4) to (5,4), taking
     about half a second, by mouse at 1280 by 800 or by touch at 360 by 700.
   - Right: (3,3) and (4,3) come loose, as they do with the tray's second stamp in hand. The drag
     runs along the perforations from coast to coast.
   - Seen: the map zooms in under the pointer in mid-stroke, and nothing comes loose. In one of the
     robot's games, a stroke that should have freed three stamps freed two, or one when slower.

5. **"Back to the country" can leave the player in the album.**
   - Input: in a new game, mail (3,4) (4,4) (4,5) to Pip, and press "Album" before the reply comes,
     which takes 0.9 seconds. Press "Back to the country" on the reply.
   - Right: the page shows the country, as the button says.
   - Seen: the reply closes, and the album is still showing.

### For the owner to decide

- **A killed browser does lose moves,** as README warns. A piece sent home 8 seconds before the kill
  was in the country again afterward, with no notice. The rest of the save was sound.
- **Larger fonts cut off the scales.** At 1024 by 768 with the browser's font at 20 pixels, what
  home pays is half hidden, even for three stamps. At 24 pixels that amount is gone, and so are the
  start of the sum and the end of "Mend".
- **A letter that comes round again doesn't show its collector's best.** Its button shows stars
  even if the scene adds none. Seven of the robot's eight later scenes gave up stamps for nothing.
- **A new country opens scrolled down on a phone.** After "Start over" at 360 by 700, the tabs and
  the top 111 pixels of the map are out of sight.

## 2027-01-08, at 2df0645

Three bugs were found, and none is fixed. No stamp or cent is lost by any of them. Squares and
crossings are counted from (0,0) at the sea's northwest corner.

### What was tried

All of it was on the built page, in Chromium.

- About 460 random moves, by mouse at 1280 by 800 and by touch at 360 by 700, up to a full sea. A
  separate model agreed on the offered squares, the pieces, the ticks, the orders, the "Bring back"
  buttons, the purse, Undo, reloads and where each stamp was. Only the early letters came up.
- Double clicks and taps, held keys, shortcuts behind dialogs, a reply that arrives in mid-drag, and
  stamps stuck next to a traced piece.
- Two tabs at once, full storage, a save cut short, 14 edited saves and albums of 15,000 stamps.

### Bugs, worst first

1. **A stamp that joins a traced piece to an islet can swap the piece for the other side.**
   - Input: in a new game, send home (6,3) (6,4), which leaves (7,4) as an islet. Trace from
     crossing (5,3) down to (5,6), which lifts (5,3) (5,4) (5,5) (6,5). Stick the tray's sailboat
     on (7,5).
   - Right: those four stay lifted, with the sailboat and the islet that it holds. README says that
     a stamp that's stuck to a traced piece joins it unless it bridges the tear, and this one is two
     squares from the tear. With no islet there, it does join.
   - Seen: all four are put down, and the five stamps west of the tear are lifted instead. "Send
     home" then sends those five.
   - It also undoes "Other side". After the same two go home, trace (3,4) (4,4) (4,3), press "Other
     side" for 8 stamps, and stick the sailboat on (7,5). The piece is now just the stag.

2. **Tab can leave the focused "Bring back" button far off the screen,** when the pieces before it
   can't come back.
   - Input: in a new game, send home (3,3) (3,4), then (4,3) (4,4) (4,5), then (5,3) (5,4) (5,5),
     then (6,5). Order a stamp of face value 6¢ for (7,5), which empties the purse. Reload at 360 by
     700, open the album and press Tab until piece 4's button, the only one enabled, has the focus.
   - Right: the button and its piece are in sight. The ticket and README say that bringing back
     works by the keyboard alone at that size, and a player has to see what Enter will buy.
   - Seen: the page scrolls only as far as pieces 1 and 2, and the button is 1,206 pixels down a
     window of 700. Nothing in sight has the focus.
   - It happens at 1280 by 800 too. In a played game with 13 blocked pieces, the button of the one
     just sent home was 1,193 pixels down. "Found a new country" is missed in the same way.

3. **The second half of a double click or tap chooses a stamp on the map that it uncovers.**
   - Input: in a new game at 1920 by 1080, choose (3,4) (4,4) (4,5). Press "Zoom in", "Look north"
     and "Order a stamp", pick (7,3), and double-click "Back out".
   - Right: the piece is still those three. README says that backing out keeps the piece.
   - Seen: the stamp under the button is added, and the scales say "These stamps aren't one piece".
   - By touch at 360 by 700, send home (3,3), then (7,4), then (5,5) (6,5). Scroll to the album's
     end, and double-tap the top edge of the first "Bring back", right of its middle. No stamp
     should be chosen afterward, as in the ticket's case 7, but the scales show "1 stamp: 1¢".

### For the owner to decide

README names each of these gaps, so none is counted as a bug.

- **Two tabs that move at the same instant lose one move, with no warning.** Both said "Sent home",
  and only one piece was in the album, in three tries of three. Nothing was lost at 30 ms apart, so
  a player is unlikely to meet it. The loss of a minute in a killed browser wasn't tried.
- **A piece that was sent home is often stuck there.** After one random game, all 13 were blocked.
  Each reason names just one stamp, by a column and row that the map doesn't show.
- **The album freezes the page as it opens:** 2 seconds for 1,400 stamps, 7 for 5,000 and 16 for
  15,000. It's now the only way to bring a piece back. Sticking a stamp took 0.5 seconds at most.
- **A save that can't be read can't be got back from the page.** One that was cut short gave a new
  game, with one line under the map to say so. Its text is kept in the browser, as "game.unread".
