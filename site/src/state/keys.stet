// The keyboard shortcuts.
import widgets/shortcuts { Command }
import ../rules/game { Slot }
import ./camera { Look }
import ./cursor
import ./hand
import ./ordering
import ./play
import ./pointers
import ./tearing

pub type Shortcut = pick_up(Slot) | turn | begin_order | let_go | take_back | zoom(Look)

pub const commands: List<Command<Shortcut>> = [
  Command { id: :pick_up(0), label: "Pick up the first stamp", keys: "1" },
  Command { id: :pick_up(1), label: "Pick up the second", keys: "2" },
  Command { id: :pick_up(2), label: "Pick up the third", keys: "3" },
  Command { id: :pick_up(3), label: "Pick up the fourth", keys: "4" },
  Command { id: :pick_up(4), label: "Pick up the fifth", keys: "5" },
  Command { id: :turn, label: "Turn it", keys: "r" },
  Command { id: :begin_order, label: "Order a stamp", keys: "o" },
  Command { id: :let_go, label: "Put it back, back out, or mend the tear", keys: "escape" },
  Command { id: :take_back, label: "Undo", keys: "mod+z" },
  Command { id: :zoom(:closer), label: "Zoom in", keys: "plus" },
  Command { id: :zoom(:wider), label: "Zoom out", keys: "-" },
  Command { id: :zoom(:whole), label: "Show the whole country", keys: "0" },
]

// On many keyboards + is = with Shift, which "plus" doesn't match. The help leaves these out.
const synonyms: List<Command<Shortcut>> = [
  Command { id: :zoom(:closer), label: "Zoom in", keys: "shift+plus" },
  Command { id: :zoom(:closer), label: "Zoom in", keys: "=" },
]

var listener = shortcuts.Listener()

pub fn press(event: KeyEvent) {
  shortcut = @listener.press(event, commands + synonyms) else return
  pointers.interrupt_press(:shortcut_pressed)
  match shortcut {
    :pick_up(slot) => {
      hand.pick_up(slot)
      Window.focus("map")
    }
    :turn => if hand.held is not none { hand.turn(cursor.current) }
    :begin_order => ordering.begin()
    :let_go if ordering.is_picking => ordering.back_out()
    :let_go => if hand.held is none { tearing.mend() } else { hand.put_back() }
    :take_back => play.take_back()
    :zoom(how) => {
      camera.look(how)
      Window.focus("map")
    }
  }
}
