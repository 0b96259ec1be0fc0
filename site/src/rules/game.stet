// A whole game. A stamp is issued to the tray and stuck into the country, or is ordered straight
// into it, and may then be mailed into the album. If it went home, it may be brought back. Nothing
// else ever happens to one.
import json { Json }
import random
import ./collectors { LetterNumber, letter_numbers, letters }
import ./country { Country }
import ./grid { Spot }
import ./obstacle { obstacle_to }
import ./opening
import ./order { is_allowed, price }
import ./post { Address, Parcel, Refusal, most_stars, wrap }
import ./printer
import ./purse { best_stars, earnings, total_stars }
import ./stamp { Placed, Stamp, agree }

part proofs/game

pub const tray_size = 5
const most_waiting = 3

pub type Slot = Int where 0 <= it < tray_size

pub type Game {
  seed: u32,
  pub readonly issued: Size,
  pub readonly tray: List<Stamp>,
  pub readonly country: Country,
  pub readonly album: List<Parcel>,
  // What orders have cost, in cents.
  pub readonly spent: Size = 0,
}
  claim @tray.size == tray_size
  // Every stamp that was ever issued is in exactly one place, and there are no others.
  claim every serial in 0..@issued { copies(serial, @tray, @country, @album) == 1 }
  claim @issued
    == @tray.size + @country.stamps.size + @album.sum(parcel => Int(parcel.block.stamps.size))
  // So the next serial number is always a new one.
  claim every stamp in @tray { stamp.serial < @issued }
  claim every placed in @country.stamps { placed.stamp.serial < @issued }
  claim every parcel in @album {
    every placed in parcel.block.stamps { placed.stamp.serial < @issued }
  }
  // The purse is never below zero. The first case lets Stet see that every older save passes.
  claim @spent == 0 or @spent <= earnings(@album)

pub Game is Json

spec fn copies(serial: Int, tray: [Stamp], land: Country, album: [Parcel]) -> Int {
  tray.count(it => it.serial == serial)
    + copies_among(serial, land.stamps)
    + album.sum(parcel => copies_among(serial, parcel.block.stamps))
}

spec fn copies_among(serial: Int, stamps: [Placed]) -> Int {
  stamps.count(placed => placed.stamp.serial == serial)
}

pub fn Game.new(seed: u32) -> Game {
  claim result.purse() == 0

  var land = Country(), tray = List<Stamp>(), issued: Size = 0
  for placed in opening.island {
    numbered = Placed { ..placed, stamp: Stamp { ..placed.stamp, serial: issued } }
    if not land.stick(numbered) { panic("the opening island doesn't fit together") }
    issued += 1
  }

  for slot in 0..tray_size {
    invariant every serial: Int {
      copies(serial, tray, land, []) == if 0 <= serial < issued { 1 } else { 0 }
    }

    tray.push(Stamp { ..opening.first_tray[slot].stamp, serial: issued })
    issued += 1
  }

  Game { seed, issued, tray, country: land, album: [] }
}

// Sticks down a stamp from the tray, and issues another. Returns false if it doesn't fit.
pub fn Game.stick(edit self, slot: Slot, turns: Int, spot: Spot) -> Bool {
  spec stuck = Placed { spot, stamp: (old @tray)[slot].turned(turns) }
  claim result == (old @country).accepts(stuck)
  claim if result { @country.stamps == old @country.stamps + [stuck] } else { self == old self }
  claim @album == old @album and @spent == old @spent
  claim every other in 0..tray_size { other == slot or @tray[other] == (old @tray)[other] }

  proof next_serial_is_new(self)
  wishes =
    @waiting_letters().flat_map(number => letters[number].wishes + [letters[number].postscript])
  if not @country.stick(Placed { spot, stamp: @tray[slot].turned(turns) }) { return false }
  var rng = random.stream(@seed, @issued)
  @tray[slot] = printer.design(@issued, @country, wishes, edit rng)
  @issued += 1
  true
}

// Buys a stamp, which has to have the next serial number, and sticks it down. Returns false if it
// can't be had.
pub fn Game.order(edit self, placed: Placed) -> Bool {
  spec land = old @country.stamps
  claim result
    == (placed.stamp.serial == old @issued
      and is_allowed(placed.stamp)
      and price(placed.stamp) <= old @purse()
      and (any other in land { other.spot.touches(placed.spot) })
      and every other in land { agree(placed, other) })
  claim if result { @country.stamps == land + [placed] } else { identical(self, old self) }
  claim if result {
    @purse() == old @purse() - price(placed.stamp) and @issued == old @issued + 1
  }

  claim @tray == old @tray and @album == old @album

  proof next_serial_is_new(self)
  cost = price(placed.stamp)
  if placed.stamp.serial != @issued or not is_allowed(placed.stamp) or cost > @purse() {
    return false
  }

  if not (@country.is_shore(placed.spot) and @country.stick(placed)) { return false }
  @issued += 1
  @spent += cost
  true
}

// The parcel that this tear would make, without mailing it.
pub fn Game.weigh(self, tear: [Spot], to: Address) -> Parcel fails Refusal {
  wrap(@country.inside(tear), to)
}

pub fn Game.mail(edit self, tear: [Spot], to: Address) fails Refusal {
  // The verdict and the stars come from what's inside the tear, and from no other stamp.
  spec inside = old @country.stamps.filter(placed => tear.has(placed.spot))
  spec is_awaited = if to is :collector(number) {
    (old @waiting_letters()).has(number)
  } else {
    true
  }

  claim succeeds == (is_awaited and wrap(inside, to) returns _)
  claim if succeeds { @album == old @album + [wrap(inside, to)] }
  claim if succeeds {
    @country.stamps == old @country.stamps.filter(placed => not tear.has(placed.spot))
  }

  claim if succeeds {
    inside.sum(placed => Int(placed.stamp.value)) >= to.postage()
  }

  claim if fails { identical(self, old self) } else { @tray == old @tray }
  claim @spent == old @spent
  claim if succeeds {
    @purse() == old @purse() + purse.takings(old @album, wrap(inside, to))
  }

  if not @is_open(to) { fail Refusal.not_asked }
  parcel = @weigh(tear, to)
  prove every serial in 0..@issued {
    copies_among(serial, @country.stamps)
      == copies_among(serial, @country.outside(tear)) + copies_among(serial, parcel.block.stamps)
  } by {
    tearing_keeps(serial, @country, tear, parcel.block.stamps)
  }

  @country.tear_off(tear)
  spec sent = parcel
  @album.push(parcel)
  proof purse.parcel_pays(old @album, sent, @album)
}

// Returns a piece that was sent home to the country, given its place in the album. The purse is
// worked out from the album, so it loses just what the piece paid. Returns false if it can't come.
pub fn Game.bring_back(edit self, index: Int) -> Bool {
  require 0 <= index < @album.size
  spec sent = (old @album)[index]
  spec land = old @country.stamps
  spec paid = sent.block.stamps.sum(placed => Int(placed.stamp.value)) - 1
  claim result
    == (sent.to == :home
      and paid <= earnings(old @album) - old @spent
      and every placed in sent.block.stamps {
        (every other in land { agree(placed, other) })
          and every other in sent.block.stamps { placed == other or agree(placed, other) }
      })

  claim if result { @country.stamps == land + sent.block.stamps } else { identical(self, old self) }
  claim if result {
    @album == (old @album).without(index) and @purse() == old @purse() - paid
  }

  claim @tray == old @tray and @issued == old @issued and @spent == old @spent

  // The collectors never notice.
  claim @scenes() == old @scenes()
  claim every number: LetterNumber { @stars_from(number) == old @stars_from(number) }
  claim @stars() == old @stars()
  claim @waiting_letters() == old @waiting_letters()

  parcel = @album[index]
  if parcel.to != :home or obstacle_to(parcel.block, @country, @purse()) is not none {
    return false
  }

  @country.restore(parcel.block.stamps)
  _ = @album.remove(index)
  proof purse.keepsake_refunds(old @album, index, @album)
  proof same_letters_wait(old self, self)
  true
}

pub fn Game.is_untouched(self) -> Bool {
  @album.is_empty() and @country.stamps.size == opening.island.size
}

fn Game.is_open(self, to: Address) -> Bool {
  match to {
    :home => true
    :collector(number) => @waiting_letters().has(number)
  }
}

// The letters that can be answered now. Once all have been, those short of stars come round again,
// starting with whoever has waited longest.
pub fn Game.waiting_letters(self) -> List<LetterNumber> {
  // A collector who has given three stars never writes again, and until all have, someone does.
  claim every number in result { @stars_from(number) < 3 }
  claim result.is_empty() == every number: LetterNumber { @stars_from(number) == 3 }

  // Nobody writes twice while a letter is unanswered.
  claim if any number: LetterNumber { @stars_from(number) == 0 } {
    every number in result { @stars_from(number) == 0 }
  }

  var waiting = @unanswered()
  if waiting.is_empty() {
    waiting = letter_numbers.filter(number => @stars_from(number) < most_stars)
    scenes = @scenes()
    waiting.sort_by(number => scenes.find_last_where(it => it.to == :collector(number)) else 0)
  }

  waiting.first_items(most_waiting).list()
}

fn Game.scenes(self) -> List<Parcel> { @album.filter(parcel => parcel.to != :home) }

pub fn Game.unanswered(self) -> List<LetterNumber> {
  letter_numbers.filter(number => @stars_from(number) == 0)
}

pub fn Game.stars_from(self, number: LetterNumber) -> Int {
  claim 0 <= result <= 3
  claim every parcel in @album {
    if parcel.to == :collector(number) { parcel.stars() <= result }
  }

  claim result == 0
    or any parcel in @album { parcel.to == :collector(number) and parcel.stars() == result }

  best_stars(@album, number)
}

pub fn Game.stars(self) -> Int { total_stars(@album) }

// In cents.
pub fn Game.purse(self) -> Int {
  claim result == earnings(@album) - @spent
  claim result >= 0

  purse.from_stars(@album) + purse.from_home(@album) - @spent
}

pub fn Game.stamps_mailed(self) -> Int {
  claim @issued == @tray.size + @country.stamps.size + result

  @album.sum(parcel => Int(parcel.block.stamps.size))
}
