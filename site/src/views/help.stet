// How to play.
import widgets/dialog
import widgets/shortcuts
import ../rules/sketch { sketch }
import ../rules/stamp { Landmark }
import ../state/keys
import ./sheet { Specimen }

const lakeside = sketch("""
  .   .   . # .
    1   2   4s
  .   L   . # .
    3v  1
  .   .   .
  """)

pub view Help(on.close) {
  <dialog.Dialog class="help" aria-label="How to play" on.close={on.close()}>
    <header>
      <h2>"How to play"</h2>
      <button on.click={on.close()}>"Close"</button>
    </header>
    <p>
      <b>"Stick. "</b>
      "Click a stamp in the tray and then a dotted square, or drag it there. It has to continue the picture, and stay inside the dashed edge of the sea."
    </p>
    <p>
      <b>"Tear. "</b>
      "Drag along the perforations, from coast to coast or in a loop. Click a stamp to add it to the piece or leave it out."
    </p>
    <p>
      <b>"Mail. "</b>
      "The piece must be joined along its edges, and its face values must cover the postage. The scene earns a star, and the P.S. and exact postage earn one each. To trim a coast, send any piece home."
    </p>
    <p>
      <b>"Earn. "</b>
      "Each star puts 3¢ in your purse, but only a collector's best scene counts. A piece sent home pays its face values, less 1¢ for postage."
    </p>
    <p>
      <b>"Bring back. "</b>
      "Press “Bring back” under a piece at the back of the album, and it returns to the squares that it was torn from. That costs just what it paid. Its squares have to be empty, and the stamps around them have to match it, or else the album says what's in the way, counting from the sea's top left corner. A collector's scene can't come back."
    </p>
    <p>
      <b>"Order. "</b>
      "Press “Order a stamp”, pick a dotted square and design a stamp for it. Its neighbors fix some corners and sides, and the form says why a choice is ruled out. It costs 10¢, plus its face value, plus 3¢ for a landmark or a bridge. Paying sticks it down at once, and Undo gives the money back."
    </p>
    <p>
      <b>"Zoom. "</b>
      "Use the buttons by the map: + and − zoom, the four corners show the whole country, and the arrows move the view. On a keyboard, press +, − or 0, and the view follows the cursor."
    </p>
    <figure>
      <Specimen stamps={lakeside} label="A whole lake with a station beside it"/>
      <figcaption>
        "Collectors see only what's inside the tear. A lake, forest or town is " <b>"whole"</b>
        " if none of it runs off the piece. A landmark is " <b>"beside"</b>
        " it on one of the same stamps, or on a stamp that shares an edge with one."
      </figcaption>
    </figure>
    <ul>
      for landmark in Landmark.all {
        if landmark == :bridge { continue }
        <li>
          <svg viewBox="-22 -22 44 40" aria-hidden="true">
            <use href="#sprite-{landmark.name}"/>
          </svg>
          {landmark.name}
        </li>
      }
    </ul>
    <details>
      <summary>"Keyboard"</summary>
      <p>
        "On the map, the arrow keys move, and Enter sticks or chooses a stamp, or picks the square for an order."
      </p>
      <shortcuts.Sheet commands={keys.commands}/>
    </details>
  </dialog.Dialog>
}
