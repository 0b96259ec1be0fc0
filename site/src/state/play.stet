// The game that's being played, which is saved after every move.
import storage
import extra/undo
import widgets/toasts
import ../rules/game { Game, Slot }
import ../rules/grid { Spot }
import ../rules/post { Address, Parcel, Refusal }
import ../rules/stamp { Placed }
import ./camera
import ./hand
import ./mailing
import ./ordering
import ./pointers
import ./tearing

var first_game = new_game()
var history = undo.History<Game>.new(max_steps: 50)

live saved = storage.slot("game", @first_game, on.outside_change: hear_of_change())

pub live current = @saved.value
pub live spots = @current.country.stamps.map(placed => placed.spot)
pub live purse = @current.purse()
pub live was_unreadable = @saved.is_unreadable
pub live can_undo = @history.can_undo()

fn new_game() -> Game { Game(u32(Random.below(1 << 32))) }

fn hear_of_change() {
  if ordering.stage is :designing(_) {
    toasts.show("The country has changed in another tab, so nothing was ordered.", kind: :warning)
  }

  forget_moves()
}

// Once the game has been replaced, here or by another tab, Undo would erase the new one.
fn forget_moves() {
  @history.clear()
  let_go()
}

fn let_go() {
  pointers.interrupt_press(:all_canceled)
  hand.put_back()
  ordering.back_out()
  tearing.mend()
  mailing.dismiss()
}

type Overtaken {}

// A tab may have missed what another has saved. It then catches up, saves nothing and returns
// false, since the move was chosen on a game that's gone.
fn save(next: Game) -> Bool {
  shown = copy @current
  @saved.change(newest => {
    if newest != shown { fail Overtaken {} }
    newest = copy next
  }) catch Overtaken(_) {
    @saved.read_again()
    forget_moves()
    toasts.show("The country has changed in another tab, so that wasn't done.", kind: :warning)
    return false
  }

  true
}

pub fn stick(slot: Slot, turns: Int, spot: Spot) {
  before = copy @current
  var next = copy before
  if next.stick(slot, turns, spot) and save(next) {
    @history.record(before)
    tearing.allow_for(spot)
  }

  hand.put_back()
}

pub fn order(placed: Placed) {
  before = copy @current
  var next = copy before
  if next.order(placed) and save(next) {
    @history.record(before)
    tearing.allow_for(placed.spot)
  }
}

// Returns none if nothing was mailed.
pub fn mail(piece: [Spot], to: Address) -> Parcel? {
  before = copy @current
  var next = copy before
  next.mail(piece, to) catch Refusal(_) { return none }
  if not save(next) { return none }
  @history.record(before)
  let_go()
  next.album.last()
}

// Returns false if it wasn't brought back. The piece is looked up afresh, since its place in the
// album may have changed since its button was drawn.
pub fn bring_back(parcel: Parcel) -> Bool {
  before = copy @current
  var next = copy before
  index = before.album.find(parcel) else return false
  if not (next.bring_back(index) and save(next)) { return false }
  @history.record(before)
  let_go()
  true
}

pub fn take_back() {
  var earlier = copy @current
  if @history.undo(edit earlier) { _ = save(earlier) }
  let_go()
}

pub fn start_over() {
  if not save(new_game()) { return }
  forget_moves()
  camera.look(:whole)
}
