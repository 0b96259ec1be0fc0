// The strip under the map, which adds up the torn piece, or says what to do next.
import ../rules/grid { Spot }
import ../rules/post { postage_home }
import ../rules/purse { home_pays }
import ../state/hand
import ../state/mailing
import ../state/ordering
import ../state/play
import ../state/tearing

const most_terms = 12

pub view Scales() {
  <div class="scales">
    <p role="status">
      if hand.held is none and not ordering.is_picking and tearing.as_block is some(block) {
        <span id="scales">
          "{block.stamps.size.with_noun("stamp", "stamps")}: "
          if 1 < block.stamps.size <= most_terms {
            "{tearing.stamps.map(placed => "{placed.stamp.value}").join(" + ")} = "
          }
          <strong>"{block.postage()}¢"</strong>
        </span>
        " "
        <small id="takings">"Sending it home pays {home_pays(block)}¢."</small>
      } else {
        <span id="scales">{@advice}</span>
      }
    </p>
    if hand.held is not none {
      <button class="small" on.click={hand.put_back()}>"Put back"</button>
    } else if not ordering.is_picking and (tearing.is_unfinished or not tearing.stamps.is_empty()) {
      // All three are always drawn, so that none slides under a mouse that has just clicked
      // another.
      <button class="small" disabled={not tearing.has_other_side} on.click={tearing.swap_sides()}>
        "Other side"
      </button>
      <button
        class="small"
        title="Any piece can go home, for {postage_home}¢"
        disabled={tearing.as_block is none}
        on.click={mailing.send(:home)}
      >
        "Send home"
      </button>
      <button class="small" on.click={tearing.mend()}>"Mend"</button>
    }
  </div>
}

live advice = if hand.held is not none {
  if hand.offers.is_empty() {
    "There's no room for this stamp. Mail a piece to make some."
  } else if hand.is_stray {
    "This stamp fits no shore, so it may start an island of its own."
  } else {
    "Stick it on any dotted square. It turns itself to fit."
  }
} else if ordering.stage is :picking(missed) {
  picking_advice(missed)
} else if not tearing.stamps.is_empty() {
  "These stamps aren't one piece. They have to be joined along their edges."
} else if tearing.is_unfinished {
  "Nothing is loose yet. Carry on from the red dot to a coast, or close the loop."
} else if play.was_unreadable {
  "Your saved country couldn't be read, so this is a new one."
} else if tearing.needs_showing {
  "Pip would like some river. Drag along the red dashes to tear it off."
} else {
  "Pick up a stamp to grow the country, or drag along the perforations to tear off a piece."
}

fn picking_advice(missed: Spot?) -> Text {
  if play.spots.is_empty() {
    return "With no country, there's no square to order for. Stick a stamp from the tray first."
  }

  if ordering.offers.is_empty() {
    return "The sea is full, so there's no square to order for. Mail a piece to make room."
  }

  spot = missed else return "Pick a dotted square for the stamp that you want to order."
  if play.spots.has(spot) {
    "That square is taken. Pick a dotted one."
  } else {
    "That square shares no edge with the country. Pick a dotted one."
  }
}
