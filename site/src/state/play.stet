// The game that's being played, which is saved after every move.
import storage
import extra/undo
import widgets/toasts
import ../rules/game { Game, Slot }
import ../rules/grid { Spot }
import ../rules/post { Address, Parcel, Refusal }
import ../rules/stamp { Placed }
import ./camera
import ./hand
import ./mailing
import ./ordering
import ./pointers
import ./tearing

var first_game = new_game()
var history = undo.History<Game>.new(max_steps: 50)

live saved = storage.slot("game", @first_game, on.outside_change: hear_of_change())

pub live current = @saved.value
pub live spots = @current.country.stamps.map(placed => placed.spot)
pub live purse = @current.purse()
pub live was_unreadable = @saved.is_unreadable
pub live can_undo = @history.can_undo()

fn new_game() -> Game { Game(u32(Random.below(1 << 32))) }

fn hear_of_change() {
  if ordering.stage is :designing(_) {
    toasts.show("The country has changed in another tab, so nothing was ordered.", kind: :warning)
  }

  cancel_all_and_clear_undo()
}

// Once the game has been replaced, here or by another tab, Undo would erase the new one.
fn cancel_all_and_clear_undo() {
  @history.clear()
  cancel_all_in_progress()
}

// Drops the press, the stamp in hand, the order, the tear and any reply that's on its way. The view
// and Undo are kept.
fn cancel_all_in_progress() {
  pointers.interrupt_press(:all_canceled)
  hand.put_back()
  ordering.back_out()
  tearing.mend()
  mailing.dismiss()
}

type Overtaken {}

// A tab may have missed what another has saved. It then catches up, saves nothing and returns
// false, since the move was chosen on a game that's gone.
fn save(next: Game) -> Bool {
  shown = copy @current
  @saved.change(newest => {
    if newest != shown { fail Overtaken {} }
    newest = copy next
  }) catch Overtaken(_) {
    @saved.read_again()
    cancel_all_and_clear_undo()
    toasts.show("The country has changed in another tab, so that wasn't done.", kind: :warning)
    return false
  }

  true
}

// What a move does to the country, which decides how much of what's in progress can go on.
type Effect = adds_a_stamp(Spot) | moves_a_piece

// Tries a move on a copy of the game, saves it and records it for Undo. Returns false if the rules
// refuse it, or another tab has moved first.
fn make_move(effect: Effect, try_move: fn(edit Game) -> Bool) -> Bool {
  before = copy @current
  var next = copy before
  if not (try_move(edit next) and save(next)) { return false }
  @history.record(before)
  match effect {
    :adds_a_stamp(spot) => tearing.join_or_bridge(spot)
    :moves_a_piece => cancel_all_in_progress()
  }

  true
}

pub fn stick(slot: Slot, turns: Int, spot: Spot) {
  _ = make_move(:adds_a_stamp(spot), next => next.stick(slot, turns, spot))
  hand.put_back()
}

pub fn order(placed: Placed) {
  _ = make_move(:adds_a_stamp(placed.spot), next => next.order(placed))
}

// Returns none if nothing was mailed.
pub fn mail(piece: [Spot], to: Address) -> Parcel? {
  was_mailed = make_move(:moves_a_piece, next => {
    next.mail(piece, to) catch Refusal(_) { return false }
    true
  })

  if was_mailed { @current.album.last() } else { none }
}

// Returns false if it wasn't brought back. The piece is looked up afresh, since its place in the
// album may have changed since its button was drawn.
pub fn bring_back(parcel: Parcel) -> Bool {
  index = @current.album.find(parcel) else return false
  make_move(:moves_a_piece, next => next.bring_back(index))
}

pub fn take_back() {
  var earlier = copy @current
  if @history.undo(edit earlier) { _ = save(earlier) }
  cancel_all_in_progress()
}

pub fn start_over() {
  if not save(new_game()) { return }
  cancel_all_and_clear_undo()
  camera.look(:whole)
}
