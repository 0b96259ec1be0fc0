// The game that's being played, which is saved after every move.
import storage
import extra/undo
import ../rules/game { Game, Slot }
import ../rules/grid { Spot }
import ../rules/post { Address, Parcel, Refusal }
import ./gestures
import ./hand
import ./mailing
import ./tearing

var first_game = new_game()
var history = undo.History<Game>.new(max_steps: 50)

live saved = storage.slot("game", @first_game, on.outside_change: forget_moves())

pub live current = @saved.value
pub live spots = @current.country.stamps.map(placed => placed.spot)
pub live was_unreadable = @saved.is_unreadable
pub live can_undo = @history.can_undo()

fn new_game() -> Game { Game(u32(Random.below(1 << 32))) }

// Once the game has been replaced, here or by another tab, Undo would erase the new one.
fn forget_moves() {
  @history.clear()
  let_go()
}

fn let_go() {
  gestures.interrupt()
  hand.put_back()
  tearing.mend()
  mailing.dismiss()
}

pub fn stick(slot: Slot, turns: Int, spot: Spot) {
  before = copy @current
  if @saved.change(it => it.stick(slot, turns, spot)) { @history.record(before) }
  hand.put_back()
}

// Returns none if the piece is refused.
pub fn mail(piece: [Spot], to: Address) -> Parcel? {
  before = copy @current
  @saved.change(it => it.mail(piece, to)) catch Refusal(_) { return none }
  @history.record(before)
  let_go()
  @current.album.last()
}

pub fn take_back() {
  var earlier = copy @current
  if @history.undo(edit earlier) { @saved.set(earlier) }
  let_go()
}

pub fn start_over() {
  @saved.set(new_game())
  forget_moves()
}
