// A simple player, who never plans ahead, shows that the printer's stamps can answer every letter.
import json
import random { Rng }
import ./collectors { letter_count }
import ./game { Game, Slot }
import ./grid { Side, Spot }
import ./post { Address, wrap }
import ./stamp { Placed }
import ./clusters { clusters }

const crowded = 60

type Move { slot: Slot, turns: Int, spot: Spot, score: Int }

pub data Answer { piece: List<Spot>, to: Address }

pub fn played(seed: u32, answers: Int) -> Game {
  var playing = Game(seed)
  for _ in 0..answers {
    answer = play_to_answer(edit playing)
    playing.mail(answer.piece, answer.to)
  }

  playing
}

// Plays until some letter can be answered, and leaves the mailing to the caller.
pub fn play_to_answer(edit playing: Game) -> Answer {
  var rng = random.new(playing.issued)
  while playing.issued < 3000 {
    if find_answer(playing) is some(answer) { return answer }
    if playing.country.stamps.size > crowded { trim(edit playing, edit rng) }
    stick_a_stamp(edit playing, edit rng)
  }

  panic("the robot gave up")
}

fn spots_of(stamps: [Placed]) -> List<Spot> { stamps.map(placed => placed.spot) }

fn is_accepted(stamps: [Placed], to: Address) -> Bool {
  _ = wrap(stamps, to) catch _ { return false }
  true
}

fn find_answer(playing: Game) -> Answer? {
  pieces = likely_pieces(playing.country.stamps)
  for number in playing.waiting_letters() {
    to = Address.collector(number)
    piece = pieces.first_where(it => is_accepted(it, to)) else continue
    return Answer { piece: spots_of(whittled(piece, to)), to }
  }

  none
}

// The islands, their rows, and the wilds that the hermit likes.
fn likely_pieces(land: [Placed]) -> List<List<Placed>> {
  wilds = land.filter(it => not (it.stamp.corners.has(:town) or it.stamp.sides.has(:railway)))
  clusters(land, (a, b) => a.spot.touches(b.spot))
    + clusters(land, (a, b) => a.spot.touches(b.spot) and a.spot.y == b.spot.y)
    + clusters(wilds, (a, b) => a.spot.touches(b.spot))
}

fn whittled(piece: [Placed], to: Address) -> List<Placed> {
  var kept = piece.list()
  for spare in piece.reversed() + piece {
    fewer = kept.filter(placed => placed != spare)
    if is_accepted(fewer, to) { kept = fewer }
  }

  kept
}

// Sends home a stamp and its neighbors.
fn trim(edit playing: Game, edit rng: Rng) {
  land = spots_of(playing.country.stamps)
  middle = land[rng.below(land.size)]
  playing.mail(land.filter(spot => spot == middle or spot.touches(middle)), :home)
}

fn stick_a_stamp(edit playing: Game, edit rng: Rng) {
  var moves = List<Move>()
  for slot, held in playing.tray {
    for spot in playing.country.spots_for(held) {
      turns = playing.country.turns_to_fit(held, spot) else panic("that spot was offered")
      score = snugness(playing, Placed { spot, stamp: held.turned(turns) }) + rng.below(2)
      moves.push(Move { slot: Slot(slot), turns, spot, score })
    }
  }

  best = moves.max_by(move => move.score) else panic("no stamp has anywhere to go")
  expect playing.stick(best.slot, best.turns, best.spot)
}

fn snugness(playing: Game, placed: Placed) -> Int {
  var score = 0
  for side in Side.all {
    if not playing.country.has(placed.spot.beyond(side) else continue) { continue }
    score += 1 + 2 * [side.start(), side.end()].count(it => placed.stamp.terrain(it) != :meadow)
    if placed.stamp.way(side) != :blank { score += 4 }
  }

  score
}

test "a collector's second scene joins the album, and only the better one counts" {
  set_time_limit(2m)
  again = played(6, letter_count + 1)
  latest = again.album.last() else panic("the album is empty")
  both = again.album.filter(parcel => parcel.to == latest.to).map(parcel => parcel.stars())
  expect both.size == 2
  expect again.stars() == again.album.sum(parcel => parcel.stars()) - min(both[0], both[1])

  // That collector is still short of stars, but has now waited the least.
  expect both.max() != 3
  expect again.waiting_letters().size == 3
    and not again.waiting_letters().any(number => latest.to == :collector(number))
}

test "every letter can be answered, and then those short of stars come round again" {
  set_time_limit(5m)
  finished = played(u32(each(1..=3)), letter_count)
  expect finished.unanswered().is_empty()
  disappointed = finished.album.filter(parcel => parcel.stars() is 1 | 2).map(parcel => parcel.to)
  expect finished.waiting_letters().map(number => Address.collector(number)) == disappointed[..3]
  expect json.try_decode<Game>(json.encode(finished)) == finished
}
