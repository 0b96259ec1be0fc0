# A Country of Stamps

Grow a landscape from postage stamps, then tear off pieces of it for the collectors who write in.
The sea closes over whatever you mail, and the scenes fill an album.

- **Stick.** Click a stamp in the tray and then a dotted square, or drag it there. R turns it.
- **Tear.** Drag along the perforations, from coast to coast or in a loop. A click adds one stamp to
  the piece or leaves it out, and so do the arrow keys and Enter.
- **Mail.** Each of the 18 letters gives a star for its scene, one for its P.S. and one for exact
  postage. Any piece can also be sent home, which is how to trim a coast.
- **Bring back.** Each piece under "Sent home" in the album has a button that returns it to the
  country, for what it paid.
- **Order.** Stars and pieces sent home earn money. Press "Order a stamp" or O, pick a dotted square
  and design the very stamp that you need there.
- **Zoom.** The buttons by the map zoom in and out, show the whole country and move the view. The
  keys are + (or =), − and 0, and the view follows the arrow keys' cursor.

There's no way to lose. A stamp that fits no shore may start an island, and the sea is 12 stamps by
9. Once every letter is answered, those short of three stars come round again. The game is saved in
the browser, and Undo goes back up to 50 moves, until the page is reloaded.

    stet run --watch                   # serves the page, with Node 22.15 or later
    stet prove --thorough
    stet test --thorough --scripts     # some tests need Chromium, and one Python

It's written in Stet, whose pages are experimental, and it has been tried only in Chromium.

## Adding to a traced piece

A stamp that's stuck or ordered onto a traced piece joins it, and brings along any islet that it
links to it. The side that "Other side" chose is kept. Only a stamp that *bridges* the tear fastens
the piece again, by linking it to the land that lies across the tear from it. The tear then frees
whatever it would if it were traced afresh, which may be nothing.

If one tear cuts off two headlands, a stamp that links them bridges nothing, so both are lifted. A
piece that was chosen stamp by stamp stays as it is.

## One pointer at a time

A stamp that's dragged from the tray lands where its own finger or mouse lets it go. From the moment
that it's touched, any other finger on the map does nothing, whether it came before or after. That
finger has to be lifted and put down again before it counts.

A tear that's already under way goes on until the stamp is really dragged, and then stays as it is.
Other fingers on the tray are ignored from then on too.

## The purse

It starts empty, and only orders and bringing a piece back take from it. Each star pays 3¢, and a
collector's later scene pays only for the stars that it adds. A piece sent home pays its face values
less 1¢, which the scales show beforehand. The album has the account. A game from before there was
a purse opens with all that its album has earned.

## Bringing a piece back

A piece that was sent home returns whole to the squares that it was torn from, the same way up, even
as an island. It costs just what it paid, which comes off what home has paid and isn't counted as
spent. It's one move, which Undo takes back. The page then shows the country, with the tear mended,
the hand empty, any order ended and a zoomed view where it was. A collector's scene never returns.

The picture has to stay continuous and the purse can't go below zero, so a piece has to wait while:

- a stamp is on one of its squares,
- a stamp beside it doesn't match it, even one that touches only a corner, or
- the purse has less than it costs.

Its button is then disabled, and the album gives the first of those reasons, naming a stamp that's
in the way. Nothing is moved to make room, and no part of a piece comes back alone. A piece whose
own stamps don't match, which only an edited save can have, never comes back.

## Ordering a stamp

An order is for an empty square that shares an edge with the country. It costs 10¢, plus a face
value from 1¢ to 9¢, plus 3¢ for a landmark or a bridge.

- Whatever the stamps around it have settled is fixed, even by one that touches only its corner.
- No river or railway leaves by a side that has lake at either end.
- A station needs railway, a watermill river, a sailboat lake, a stag forest and a church town. A
  windmill needs three meadow corners, a castle two and no lake, and both need four plain sides.
- A river and a railway that run straight across each other always get a bridge, and nothing else
  does.
- The corners come first, then the sides, then the landmark. So choosing lake makes the sides beside
  it plain, and a landmark goes when what it needs does. They come back if that choice is changed.

Paying sticks the stamp at once and leaves the tray alone. It's one move, which Undo takes back with
its price, and the stamp joins or fastens a traced piece as any other would.

Beginning an order puts back the stamp in hand, and picking one up ends the order. While a square is
being picked, nothing on the map tears or chooses. "Back out" or Escape costs nothing, and keeps the
piece and the view. If the game changes meanwhile, as from another tab, nothing is ordered.

## The view

The map frames the country by itself until the player zooms. Then the view stays where it's put,
through sticking, ordering, tearing, mailing, bringing back, Undo and whatever another tab does.
"Show all", zooming back out to the country's scale, a reload or a fresh start has it follow the
country again.

From a press on the map until its release, the view doesn't move by itself, even if it was gliding.
It catches up afterward. A stamp that fits no shore still shows the whole sea as it's dragged from
the tray, and its preview stays under the pointer.

A press zooms by half as much again, up to five times the scale of the whole sea. At 360 by 700, two
presses make the widest country's stamps 64 pixels across. A drag on the map never pans and a
second finger is ignored. The zoom needs no pinch or wheel, and has neither.

Since a finger on the map can't scroll the page, a window up to 900 pixels wide keeps the map at
least 96 pixels shorter than itself. In a wider one, the zoom's buttons and the letters are beside
it. So any window of at least 320 by 260 shows something 44 pixels across to scroll by.

## Limits

- **Five stamps stay in the tray,** which is always refilled.
- **The save is in the browser's local storage.** A browser that's killed can lose the last minute
  of moves, and two tabs that save within a few milliseconds can lose one.
- **A save's verdicts are trusted,** so changing a letter takes no stars away. Someone who edits
  their save can therefore give themselves some, and the money that they pay.
- **Only the total that orders have cost is saved.** A version of the page from before the purse
  drops it when it saves, which refunds those orders.
- **The album has no pages.** It takes about 3 seconds to open with 1,400 stamps in it.

## The rules, and what's proved

The rules below are proved of the code in site/src/rules. They share two gaps:

- **The page around them is only tested.** That covers whether a click or a button asks for the
  piece, stamp or square that you meant, and all that's shown: the picture, the dotted squares, the
  letters' words and ticks, the amounts and the reasons. It also covers Undo and what's saved.
- Nothing proves that the code won't panic or hang.

### Tearing and mailing

- **A mailed block is connected along edges.** Stamps count as unconnected only if they really do
  fall apart (block.stet).
- **Its postage is the exact sum of its stamps,** and covers what's due (block.stet, post.stet).
- **A request is judged only on what lies inside the tear.** A waiting collector takes a piece
  exactly when it's connected, covers the postage and meets each wish. Home takes any connected
  piece (post.stet, game.stet).
- **A wish is met exactly when the piece has what it asks for** (wish.stet, survey.stet). The wish
  for a ring is only tested.
  - A lake, forest or town spreads along a stamp's side, but not across its diagonal. It's *whole*
    if none of it reaches an edge of the piece. Only whole ones count toward "2 whole lakes",
    "across 8 stamps" or "beside".
  - A landmark is *beside* one if it's on one of the same stamps, or shares an edge with one.
  - *One river* or railway is all the stamps that it runs through, from edge to edge with no gap.
- **A letter's wishes are about the same thing.** Isambard needs a bridge on a river through at
  least 3 stamps, Amara and Luis two stations on a railway through at least 5, and the Mayor a
  station beside a whole town across at least 8. Any such river, railway or town in the piece will
  do. A P.S. is judged by itself, and may be met anywhere in it (collectors.stet, post.stet).
- **The scene, the P.S. and exact postage earn a star each,** and only a collector's best scene
  counts. Nobody writes a second time while a letter is unanswered, or after giving three stars.
  Until everyone has given three, some letter is waiting (post.stet, game.stet). The total of the
  stars, and the letters' order, are only tested.
- **A traced piece really is loose.** The tear runs along every edge between it and the land that
  stays, however the tear winds, and even after more stamps are stuck down (tear.stet). The proof
  doesn't say *which* piece is loose, or that any is. That's only tested, as is "Other side".
- **Adding a stamp puts down none of a traced piece, unless it bridges the tear.** The piece gains
  just what it has to, to stay loose (tear.stet). What a bridge leaves lifted is only tested.

### Stamps and money

- **Every stamp ends up in the country or the album,** and never in both, apart from the five that
  wait in the tray. Sticking moves only the chosen stamp, and mailing only those inside the tear
  (game.stet).
- **The country's picture is continuous.** No stamp lies on another, and neighbors have the same
  ground, river or railway wherever they meet. A stamp that matches may always go beside another,
  and turning it turns all of its ground, river and railway together (stamp.stet, country.stet).
  When a stamp may start an island is only tested.
- **The purse is exactly what stars and home have paid, less what orders have cost.** It starts
  empty and is never below zero. A piece sent home adds its face values less 1¢, a scene adds 3¢ for
  each star beyond that collector's best, and sticking is free (purse.stet, game.stet).
- **An order sticks just the stamp that was asked for and takes just its price, or changes
  nothing.** A new stamp can be ordered exactly when its square shares an edge with the country, it
  continues the picture, it keeps the rules for lakes and landmarks, and the purse can pay. The tray
  and the album stay as they were (order.stet, game.stet).
- **Every allowed stamp that fits can be designed.** What's proved is that such a design is left as
  it was chosen, and that no design overrides what the neighbors have fixed (order.stet). Finding
  what they've fixed is only tested. So is that the form offers every choice, and that its choices
  always come to an allowed stamp.
- **A piece comes back exactly as it went, for just what it paid, or nothing changes.** It can come
  back exactly when it was sent home, its squares are empty, it continues the picture and the purse
  can pay. The other pieces keep their order. The tray, the number of stamps issued and what's been
  spent on orders stay as they were (game.stet).
- **Sending a piece home and bringing it back gains and loses nothing.** One that has just gone can
  always come back, which leaves the same purse, the same album and the same stamps on the same
  squares (game.stet).
- **Bringing a piece back never changes a collector's scene, the stars or the waiting letters,** or
  their order (game.stet).

### What the page may do

These are proved of the whole page, if it behaves as Stet's model of pages says (app.stet,
camera.stet).

- **Only sticking, ordering, mailing, bringing back, Undo and a fresh start change the saved game.**
  Mailing starts only from a letter or the scales, bringing back only from the album's "Sent home",
  and paying only from the order form. That each saves its own move and no more is only tested.
- **Zooming or moving the view doesn't itself stick, order, choose, tear or mail anything.** That
  the zoom's buttons and keys do nothing else, and that a finger resting on the map does nothing as
  the view moves, are only tested.
- **A fresh start always follows a yes** to "Found a new country?". A save that can't be read is
  another matter: it gives way to a new game without asking.

A save is checked each time it's read. It counts as unreadable if it has a stamp lost or copied, a
country whose picture is broken, a mailed block that's in pieces or short of the postage saved with
it, or more spent than earned. The album's scenes aren't judged against their wishes again.

## What's only tested

- **A ring** is a block with water inside that the sea can't reach, even between two stamps that
  meet at a corner. That's tried on every block within 4 stamps by 4. A slow judge, who shares no
  code with the wishes, also has to agree on every letter's wishes in generated landscapes
  (judging.tests).
- **Which piece a tear frees,** on generated tears and land with holes, bays and islets
  (freeing.tests, tear.tests). A loop frees what's inside it, even if it's traced again. An inner
  loop that shares no edge with it leaves a hole, whichever comes first and however the stroke ends.
  - For any stroke, count the fewest torn edges that must be crossed to reach a stamp from beyond
    the sea. Of the stamps that need any, those that need the fewest come loose. So loops side by
    side all count, and an outer loop that adds only sea to an inner one is ignored.
  - With no land in a loop, it's the part that the tear curls around, or else the smallest.
- **Undo** puts back each of the last 50 games exactly, and no more (undoing.tests).
- **What's saved** is what the rules give, move for move, in two tabs that take turns
  (saving.tests). A tab that has missed another's moves saves nothing over them. It drops its own
  move, catches up and says so (two_tabs.tests).
- **A stamp that bridges the tear** fastens the piece again, and the page tells the tear of each
  stamp that's stuck or ordered (freeing.tests, adding_to_a_piece.tests). Every page test also checks, after
  each event, that a traced piece is still loose (tearing.stet).
- **A dragged stamp follows its own finger,** in every order of its steps and another finger's, on
  the map or the tray (dragging.tests).
- **Ordering** works by touch, mouse or keyboard alone, zoomed or not, at 360 by 700, where the map
  is as large as it was. Backing out changes nothing, and two tabs can't spend the same cents
  (ordering.tests, order_form.tests, purse.tests, two_tabs.tests). The form's lists are the
  browser's own, and no test opens one by touch or mouse.
- **Bringing back** works by touch, mouse or keyboard alone at 360 by 700, and leaves the map in
  sight with the focus. Each button's label gives its piece's number, size, landmarks and place.
  Undo, a reload, older saves and two tabs are tried too (bringing_back.tests, saving.tests,
  two_tabs.tests).
- **Every allowed design is drawn soundly.** On each of the 31,973, with one scattering of its
  scenery, only a boat stands in the lake, and the face value and the landmark keep clear of each
  other and of the railway. A river meets a railway only at a bridge (scene.tests).
- **The zoom** reaches each corner of a full sea on a phone, by touch, mouse or keyboard alone. The
  hand, the tear, the save and Undo outlast it, and its buttons hide none of the map (zooming.tests,
  zooming.tests).
- **The view keeps still under a press,** whatever had set it moving, and follows the country again
  afterward. Nor does a phone's page slide as the letters' words change (map_presses.tests).
- **What can be reached,** at four sizes of window: the keyboard can scroll to every letter, toasts
  don't block the map, and the buttons beside the scales keep still (layout.tests).
- **A finger has room to scroll** the page, wherever it's scrolled, and the order form, in 56
  windows from 320 by 260 up (touch_scrolling.tests). Touch is Chromium's emulation.
- **The keyboard scrolls the album,** wide window or narrow: Down, Page Down, Space and End go down,
  and Up, Page Up and Home go back (album_scrolling.tests). End and Tab reach its foot even past pieces that
  haven't been drawn yet (test/album_foot.py).
- **The printer's designs, the gestures and all that the page shows.** A robot plays three games to
  the end, which shows that every letter can be answered. No test shows that all 54 stars can be
  won.

## The code

In site/src, rules/ is the game and art/ lays out the drawings, both with no vars or views. state/
has the vars, and views/ has the markup and its styles. The longer lemmas are in rules/proofs/.

The page uses Stet's look, icons, dialog, toasts, tabs, shortcuts, extra/undo, and the rules and
buttons of extra/zoomable. It leaves the Zoomable view itself and extra/gestures' pointers, because
they pan on a drag, and here a drag tears. The order form has plain lists and radio buttons, which
are too short to need a combobox or a menu.
