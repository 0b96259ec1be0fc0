# Reviews

## 2027-01-08, at 2df0645

Three bugs were found, and none is fixed. No stamp or cent is lost by any of them. Squares and
crossings are counted from (0,0) at the sea's northwest corner.

### What was tried

All of it was on the built page, in Chromium.

- About 460 random moves, by mouse at 1280 by 800 and by touch at 360 by 700, up to a full sea. A
  separate model agreed on the offered squares, the pieces, the ticks, the orders, the "Bring back"
  buttons, the purse, Undo, reloads and where each stamp was. Only the early letters came up.
- Double clicks and taps, held keys, shortcuts behind dialogs, a reply that arrives in mid-drag, and
  stamps stuck next to a traced piece.
- Two tabs at once, full storage, a save cut short, 14 edited saves and albums of 15,000 stamps.

### Bugs, worst first

1. **A stamp that joins a traced piece to an islet can swap the piece for the other side.**
   - Input: in a new game, send home (6,3) (6,4), which leaves (7,4) as an islet. Trace from
     crossing (5,3) down to (5,6), which lifts (5,3) (5,4) (5,5) (6,5). Stick the tray's sailboat
     on (7,5).
   - Right: those four stay lifted, with the sailboat and the islet that it holds. README says that
     a stamp that's stuck to a traced piece joins it unless it bridges the tear, and this one is two
     squares from the tear. With no islet there, it does join.
   - Seen: all four are put down, and the five stamps west of the tear are lifted instead. "Send
     home" then sends those five.
   - It also undoes "Other side". After the same two go home, trace (3,4) (4,4) (4,3), press "Other
     side" for 8 stamps, and stick the sailboat on (7,5). The piece is now just the stag.

2. **Tab can leave the focused "Bring back" button far off the screen,** when the pieces before it
   can't come back.
   - Input: in a new game, send home (3,3) (3,4), then (4,3) (4,4) (4,5), then (5,3) (5,4) (5,5),
     then (6,5). Order a stamp of face value 6¢ for (7,5), which empties the purse. Reload at 360 by
     700, open the album and press Tab until piece 4's button, the only one enabled, has the focus.
   - Right: the button and its piece are in sight. The ticket and README say that bringing back
     works by the keyboard alone at that size, and a player has to see what Enter will buy.
   - Seen: the page scrolls only as far as pieces 1 and 2, and the button is 1,206 pixels down a
     window of 700. Nothing in sight has the focus.
   - It happens at 1280 by 800 too. In a played game with 13 blocked pieces, the button of the one
     just sent home was 1,193 pixels down. "Found a new country" is missed in the same way.

3. **The second half of a double click or tap chooses a stamp on the map that it uncovers.**
   - Input: in a new game at 1920 by 1080, choose (3,4) (4,4) (4,5). Press "Zoom in", "Look north"
     and "Order a stamp", pick (7,3), and double-click "Back out".
   - Right: the piece is still those three. README says that backing out keeps the piece.
   - Seen: the stamp under the button is added, and the scales say "These stamps aren't one piece".
   - By touch at 360 by 700, send home (3,3), then (7,4), then (5,5) (6,5). Scroll to the album's
     end, and double-tap the top edge of the first "Bring back", right of its middle. No stamp
     should be chosen afterward, as in the ticket's case 7, but the scales show "1 stamp: 1¢".

### For the owner to decide

README names each of these gaps, so none is counted as a bug.

- **Two tabs that move at the same instant lose one move, with no warning.** Both said "Sent home",
  and only one piece was in the album, in three tries of three. Nothing was lost at 30 ms apart, so
  a player is unlikely to meet it. The loss of a minute in a killed browser wasn't tried.
- **A piece that was sent home is often stuck there.** After one random game, all 13 were blocked.
  Each reason names just one stamp, by a column and row that the map doesn't show.
- **The album freezes the page as it opens:** 2 seconds for 1,400 stamps, 7 for 5,000 and 16 for
  15,000. It's now the only way to bring a piece back. Sticking a stamp took 0.5 seconds at most.
- **A save that can't be read can't be got back from the page.** One that was cut short gave a new
  game, with one line under the map to say so. Its text is kept in the browser, as "game.unread".
