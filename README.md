# A Country of Stamps

This is a game for one player, in a web page. You grow a landscape from postage stamps, and tear off
pieces of it for the collectors who write in. The sea closes over whatever you mail, and the scenes
fill an album. Collectors give stars, and stars pay for stamps of your own design. There's no way to
lose.

## Starting it

You need Stet, and Node 22.15 or later. Run this, and open the address that it prints.

    stet run --watch

Here's a first game. Squares, and the crossings at their corners, count from (0,0) at the sea's
northwest corner. The stag is on (3,3).

1. Drag along the red dashes, through crossings (3,4), (5,4) and (5,6). The river comes loose, and
   the scales under the map say "3 stamps: 1 + 4 + 2 = 7¢".
2. Press "Mail it" on Pip's letter, and "Back to the country" on the reply.
3. Click the sailboat in the tray, and then the dotted square (7,5), which finishes the lake.
4. Click the station on (5,5), and the lake's four stamps on (6,4), (7,4), (6,5) and (7,5). The
   scales say "5 stamps: 2 + 3 + 5 + 1 + 2 = 13¢".
5. Mail them to Odile, and go back to the country. The page shows "★ 6 of 54" and a purse of 18¢.
6. Open the album. It counts 18 stamps issued, with 5 in the country, 8 in the album and 5 in the
   tray.

## The rules

### Sticking a stamp

Click a stamp in the tray and then a dotted square, or drag it there. R turns it, with all of its
ground, river and railway. Sticking is free, and the tray is always refilled to five stamps. Every
other stamp is in the country or the album, and never in both.

The sea is 12 stamps by 9. The country's picture has to be continuous, so no stamp lies on another,
and neighbors have the same ground, river or railway wherever they meet. A stamp that matches may
always go beside another. One that fits no shore may start an island.

### Tearing off a piece

Drag along the perforations, from coast to coast or in a loop. The piece that's lifted is loose,
which means that the tear runs along every edge between it and the land that stays. "Other side"
lifts the rest of its island instead. A click adds one stamp to the piece or leaves it out, and so
do the arrow keys and Enter.

A loop frees what's inside it, even if it's traced again. With no land in a loop, the tear frees the
part that it curls around, or else the smallest.

### Mailing it

A piece has to be connected along edges. Its postage is the exact sum of its stamps' face values,
and has to cover what's due. A waiting collector takes any such piece that meets each of their
wishes, judged only on what lies inside the tear. Any connected piece can also be sent home, which
is how to trim a coast.

Each of the 18 letters gives a star for its scene, one for its P.S. and one for exact postage. Only
a collector's best scene counts. Nobody writes a second time while a letter is unanswered. After
that, those who gave fewer than three stars come round again, until everyone has given three.

The letters use these words:

- A lake, forest or town spreads along a stamp's side, but not across its diagonal. It's *whole* if
  none of it reaches an edge of the piece. Only whole ones count toward "2 whole lakes", "across 8
  stamps" or "beside".
- A landmark is *beside* one if it's on one of the same stamps, or shares an edge with one.
- *One river* or railway is all the stamps that it runs through, from edge to edge with no gap.
- A *ring* is a piece with water inside that the sea can't reach, even between two stamps that meet
  at a corner.

A letter's wishes are about the same thing. Isambard needs a bridge on a river through at least 3
stamps, Amara and Luis two stations on a railway through at least 5, and the Mayor a station beside
a whole town across at least 8. Any such river, railway or town in the piece will do. A P.S. is
judged by itself, and may be met anywhere in the piece.

### The purse

The purse starts empty, and is never below zero. Each star pays 3¢, so a collector's later scene
pays only for the stars that it adds. A piece sent home pays its face values less 1¢, which the
scales show beforehand. Only ordering a stamp and bringing a piece back take from the purse. The
album has the account.

### Ordering a stamp

Press "Order a stamp" or O, pick a dotted square and design the very stamp that you need there. The
square has to be empty, and share an edge with the country. The stamp costs 10¢, plus a face value
from 1¢ to 9¢, plus 3¢ for a landmark or a bridge. Any design that keeps these rules can be had:

- Whatever the stamps around it have settled is fixed, even by one that touches only its corner.
- No river or railway leaves by a side that has lake at either end.
- A station needs railway, a watermill river, a sailboat lake, a stag forest and a church town. A
  windmill needs three meadow corners, a castle two and no lake, and both need four plain sides.
- A river and a railway that run straight across each other always get a bridge, and nothing else
  does.

On the form, the corners come first, then the sides, then the landmark. So choosing lake makes the
sides beside it plain, and a landmark goes when what it needs does. They come back if that choice is
changed. Paying sticks the stamp at once, and leaves the tray and the album alone.

Beginning an order puts back the stamp in hand, and picking one up ends the order. While a square is
being picked, nothing on the map tears or chooses. "Back out" or Escape costs nothing, and keeps the
piece and the view. If the game changes meanwhile, as from another tab, nothing is ordered.

### Bringing a piece back

Each piece under "Sent home" in the album has a button that brings it back. Its label gives the
piece's number, size, landmarks and place. A collector's scene never comes back.

The piece returns whole to the squares that it was torn from, the same way up, even as an island. It
costs just what it paid, which comes off what home has paid and isn't counted as spent. The other
pieces keep their order, and the tray, the collectors' scenes, the stars and the letters stay as
they were. The page then shows the country and gives the map the focus, with the tear mended, the
hand empty and any order ended.

A piece has to wait while:

- a stamp is on one of its squares,
- a stamp beside it doesn't match it, even one that touches only a corner, or
- the purse has less than it costs.

Its button is then disabled, and the album gives the first of those reasons, naming a stamp that's
in the way. Nothing is moved to make room, and no part of a piece comes back alone. A piece whose
own stamps don't match, which only an edited save can have, never comes back.

### Undo and saving

Sticking, mailing, ordering and bringing back are one move each. Undo takes back up to 50 moves,
each with its money, until the page is reloaded. "Found a new country", at the foot of the album,
makes a fresh start, and always asks first.

The game is saved in the browser after every move, and tabs share it. A tab that has missed
another's moves saves nothing over them. It drops its own move, catches up and says so.

A save is checked each time it's read. It counts as unreadable if it has a stamp lost or copied, a
country whose picture is broken, a mailed piece that's in parts or short of the postage saved with
it, or more spent than earned. It then gives way to a new game without asking. A save that has no
purse opens with all that its album has earned.

### The view

The buttons by the map zoom in and out, show the whole country and move the view. The keys are + (or
=), − and 0, and the view follows the arrow keys' cursor. Each step zooms by half as much again, up
to five times the scale of the whole sea. At 360 by 700, two steps make the widest country's stamps
64 pixels across. There's no pinch or wheel, and a drag on the map never pans. Zooming leaves the
hand, the tear, the save and Undo alone, and a finger that's resting on the map as you move the view
does nothing.

The map frames the country by itself until you zoom. Then the view stays where it's put, through
every move, tearing, Undo and whatever another tab does. "Show all", zooming back out to the
country's scale, a reload or a fresh start has it follow the country again.

From a press on the map until its release, the view doesn't move by itself, even if it was gliding.
It catches up afterward. Nor does a phone's page slide under the press as the letters' words change.
A stamp that fits no shore shows the whole sea even as it's dragged from the tray, and its preview
stays under the pointer.

Since a finger on the map can't scroll the page, a window up to 900 pixels wide keeps the map at
least 96 pixels shorter than itself. In a wider one, the zoom's buttons and the letters are beside
it. So any window of at least 320 by 260 shows something 44 pixels across to scroll by.

### Finer points

**Loops within loops.** An inner loop that shares no edge with the outer one leaves a hole,
whichever comes first and however the stroke ends. For any stroke, count the fewest torn edges that
must be crossed to reach a stamp from beyond the sea. Of the stamps that need any, those that need
the fewest come loose. So loops side by side all count, and an outer loop that adds only sea to an
inner one is ignored.

**Adding to a traced piece.** A stamp that's stuck or ordered onto a traced piece *joins* it, and
brings along any islet that it links to it. The side that "Other side" chose is kept. Only a stamp
that *bridges* the tear fastens the piece again, by linking it to the land that lies across the tear
from it. The tear then frees whatever it would if it were traced afresh, which may be nothing. If
one tear cuts off two headlands, a stamp that links them bridges nothing, so both are lifted. A
piece that was chosen stamp by stamp stays as it is.

**Other fingers.** The map follows one finger or mouse at a time, and ignores a second. A stamp
that's dragged from the tray lands where its own pointer lets it go. From the moment that it's
touched, any other finger on the map does nothing, whether it came before or after. That finger has
to be lifted and put down again before it counts. But a tear that's already under way goes on until
the stamp is really dragged, and then stays as it is. Other fingers on the tray are ignored from
then on too.

## Limits

- Stet's pages are experimental, and this one has been tried only in Chromium, with emulated touch.
- The save is in the browser's local storage. A browser that's killed can lose the last minute of
  moves, and two tabs that save within a few milliseconds can lose one.
- A save's verdicts are trusted, and its scenes aren't judged against their wishes again. So
  changing a letter takes no stars away, but someone who edits their save can give themselves some,
  and the money that they pay.
- Only the total that orders have cost is saved. A version of the page that has no purse drops it
  when it saves, which refunds those orders.
- The album has no pages. It takes about 3 seconds to open with 1,400 stamps in it.
- "Back to the country" leaves you in the album, if you opened it before the reply came.
- The second half of a double click or tap on "Back out" or "Bring back" can choose a stamp.
- Large fonts cut off the scales, as at 1024 by 768 with a font of 24 pixels. At 360 by 700 with a
  touch screen, their buttons overhang by 2 pixels.
- On a phone, a new country opens scrolled down.
- A letter that comes round again doesn't show its collector's best, so a scene can go for no gain.

## What's proved

These two commands check the program. Some tests need Chromium, and one needs Python.

    stet prove --thorough
    stet test --thorough --scripts

The proofs below are about the code in site/src/rules, and they share two gaps. Nothing proves that
the code won't panic or hang. And the page around it is only tested. That covers whether a click or
a button asks for the piece, stamp or square that you meant, and all that's shown, from the picture
and the dotted squares to the letters' words and ticks, the amounts and the reasons.

- **No stamp is ever lost or copied.** Sticking moves only the chosen stamp, and mailing only those
  inside the tear (game.stet).
- **The picture is always continuous,** a stamp that matches is never refused beside another, and
  turning a stamp turns all of it (stamp.stet, country.stet). When a stamp may start an island is
  only tested.
- **A traced piece really is loose,** however the tear winds, and even after more stamps are stuck
  down (tear.stet). *Which* piece is loose, or that any is, is only tested, as is "Other side".
- **Adding a stamp puts down none of a traced piece, unless it bridges the tear.** The piece gains
  just what it has to, to stay loose (tear.stet). What a bridge leaves lifted is only tested.
- **A mailed piece is connected, and its postage is the exact sum of its stamps.** Stamps count as
  unconnected only if they really do fall apart (block.stet, proofs/block.stet).
- **A piece is accepted exactly when the rules for mailing say,** and nothing outside the tear
  counts toward its verdict or its stars (post.stet, game.stet).
- **A wish is met exactly when the piece has what it asks for,** and the three letters named above
  each need one thing that has it all (wish.stet, survey.stet, proofs/collectors.stet). The wish for
  a ring is only tested.
- **A scene's stars, a collector's best and who may write next follow the rules,** and some letter
  is waiting until everyone has given three (post.stet, game.stet). The total of the stars, and the
  letters' order, are only tested.
- **The purse is exactly what stars and home have paid, less what orders have cost.** It starts
  empty and is never overdrawn, and each move changes it by the amount that its rule gives
  (purse.stet, game.stet).
- **An order sticks just the stamp that was asked for and takes just its price, or changes
  nothing.** It succeeds exactly when the square and the design keep the rules, and the purse can
  pay. The tray and the album are untouched (order.stet, game.stet).
- **An allowed design that fits is left as it was chosen,** and no design overrides what the
  neighbors have fixed (order.stet). Finding what they've fixed is only tested. So is that the form
  offers every choice, and that its choices always come to an allowed stamp.
- **A piece comes back exactly when its rules say, as it went and for what it paid, or nothing
  changes.** The rest of the album, the tray, the number of stamps issued, what's been spent on
  orders, the stars and the waiting letters are untouched, in the same order (game.stet).
- **Sending a piece home and bringing it back gains and loses nothing.** One that has just gone can
  always come back, which leaves the same purse, the same album and the same stamps on the same
  squares (proofs/game.stet).

These three are proved of the whole page, if it behaves as Stet's model of pages says (app.stet,
state/camera.stet).

- **Only the four moves, Undo and a fresh start change the saved game.** Mailing starts only from a
  letter or the scales, bringing back only from the album's "Sent home", and paying only from the
  order form. That each saves its own move and no more is only tested.
- **Zooming or moving the view doesn't itself stick, order, choose, tear or mail anything.** That
  the zoom's buttons and keys do nothing else is only tested.
- **A fresh start always follows a yes** to "Found a new country?". Replacing an unreadable save
  isn't counted as one.

## What's only tested

Every other rule is only tested. Each file of tests is named for its subject, and these go furthest.

- **Rings** are tried on every piece within 4 stamps by 4. A slow judge, who shares no code with the
  wishes, also has to agree on every letter's wishes in generated landscapes (rules/judging.tests).
- **Which piece a tear frees,** and what a bridge leaves, are tried on generated tears and land with
  holes, bays and islets (rules/freeing.tests, rules/tear.tests). The page has to tell the tear of
  each new stamp (adding_to_a_piece.tests), and every page test checks after each event that a
  traced piece is still loose (state/tearing.stet).
- **Undo** has to put back each of the last 50 games exactly, and no more (undoing.tests).
- **What's saved** is compared with the rules, move for move, in two tabs that take turns
  (saving.tests). Each move is also tried in a tab that has fallen behind, and two tabs can't spend
  the same cents (two_tabs.tests).
- **A drag from the tray** is tried in every order of its steps and another finger's, on the map or
  the tray (dragging.tests). A press on the map is tried under six things that set the view moving
  (map_presses.tests).
- **Ordering, bringing back and the zoom** each work by touch, mouse or keyboard alone at 360 by
  700. Ordering works zoomed or not, bringing back leaves the map in sight, and the zoom reaches
  each corner of a full sea, with buttons that hide none of the map (ordering.tests,
  order_form.tests, bringing_back.tests, zooming.tests). The form's lists are the browser's own, and
  no test opens one by touch or mouse.
- **Each of the 31,973 allowed designs is drawn,** with one scattering of its scenery. Only a boat
  may stand in the lake, the face value and the landmark have to keep clear of each other and of the
  railway, and a river may meet a railway only at a bridge (art/scene.tests).
- **The layout** is tried at four sizes of window. The keyboard can scroll to every letter, toasts
  don't block the map, and the buttons beside the scales keep still (layout.tests).
- **A finger has room to scroll** the page, wherever it's scrolled, and the order form, in 56
  windows from 320 by 260 up (touch_scrolling.tests).
- **The keyboard scrolls the album** in a wide window or a narrow one. Down, Page Down, Space and
  End go down, and Up, Page Up and Home go back (album_scrolling.tests). End and Tab reach its foot
  even past pieces that haven't been drawn yet (test/album_foot.py).
- **A robot plays three games to the end,** which shows that the printer's stamps can answer every
  letter (rules/robot.tests). No test shows that all 54 stars can be won.

## The code

The program is in site/src, and begins at app.stet.

- rules/ is the game, with its claims and no vars or views. Start with game.stet. The lemmas are in
  rules/proofs/.
- art/ lays out the drawings, also with no vars or views.
- state/ has the vars. Every move goes through play.stet, and every finger or mouse on the map or
  the tray's stamps through pointers.stet.
- views/ has the markup and its styles.
- The page tests are beside app.stet. They share steps.tests, devices.tests and rules/helpers.tests.

The page uses Stet's look, icons, dialog, toasts, tabs, shortcuts, extra/undo, and the rules and
buttons of extra/zoomable. It leaves the Zoomable view itself and extra/gestures' pointers, because
they pan on a drag, and here a drag tears. The order form has plain lists and radio buttons, which
are too short to need a combobox or a menu.
