# A Country of Stamps

Grow a landscape from postage stamps, then tear off pieces of it for the collectors who write in.
The sea closes over whatever you mail, and the scenes fill an album.

- **Stick.** Click a stamp in the tray and then a dotted square, or drag it there. R turns it.
- **Tear.** Drag along the perforations, from coast to coast or in a loop. A click adds one stamp to
  the piece or leaves it out, and so do the arrow keys and Enter.
- **Mail.** Each of the 18 letters gives a star for its scene, one for its P.S. and one for exact
  postage. Any piece can also be sent home for 1¢, which is how to trim a coast.

There's no way to lose. A stamp that fits no shore may start an island, and the sea is 12 stamps by
9. Once every letter is answered, those short of three stars come round again. The game is saved in
the browser, and Undo goes back up to 50 moves, until the page is reloaded.

    stet run --watch                   # serves the page, with Node 22.15 or later
    stet prove --thorough
    stet test --thorough --scripts     # some tests need Chromium

It's written in Stet, whose pages are experimental, and it has been tried only in Chromium.

## The rules, and what's proved

These are proved of the code in site/src/rules, for every call that returns.

- **A mailed block is connected along edges,** and stamps are refused as "not in one piece" only if
  they really do fall apart (block.stet).
- **Its postage is the exact sum of its stamps,** and covers what's due (block.stet, post.stet).
- **A request is judged only on what lies inside the tear.** A waiting collector takes a piece
  exactly when it's connected, covers the postage and meets each wish (post.stet, game.stet). What a
  wish means, such as when a lake is whole, is only tested.
- **Every stamp ends up in the country or the album.** Apart from the five that are waiting in the
  tray, each stamp that has been issued is in just one of the two. Sticking moves only the chosen
  stamp, and mailing only those inside the tear (game.stet).
- **The picture is continuous.** No stamp lies on another, and neighbors show the same ground, river
  or railway wherever they meet (stamp.stet, country.stet). Drawing that picture is only tested.

The rest is only tested: which piece a traced tear frees, the stars and the order of the letters,
the printer's designs, and everything on the page, including gestures, saving, and Undo, which puts
back a whole earlier game. A robot plays three games to the end, which shows that every letter can
be answered. It doesn't show that all 54 stars can be won.

## The code

In site/src, rules/ is the game and art/ lays out the drawings, both with no vars or views. state/
has the vars, and views/ has the markup and its styles.

The page uses Stet's look, icons, dialog, toasts, tabs, shortcuts and extra/undo. It leaves
extra/zoomable, because that pans on a drag, and here a drag tears. The map frames the country by
itself, so a very large country is small on a phone.
