// What an album has earned, in cents. None of it is saved, so it can't drift from the album.
import ./block { Block }
import ./collectors { LetterNumber, letter_numbers }
import ./post { Parcel, postage_home }

part proofs/purse

const cents_per_star = 3

// Only a collector's best scene counts.
pub fn best_stars(album: [Parcel], number: LetterNumber) -> Int {
  claim 0 <= result <= 3

  album.map(parcel => if parcel.to == :collector(number) { parcel.stars() } else { 0 }).max() else 0
}

pub fn total_stars(album: [Parcel]) -> Int {
  letter_numbers.sum(number => best_stars(album, number))
}

pub fn from_stars(album: [Parcel]) -> Int {
  claim result == owed_for_stars(album)

  cents_per_star * total_stars(album)
}

pub fn home_pays(block: Block) -> Int {
  claim result == face_values(block) - 1

  block.postage() - postage_home
}

pub fn from_home(album: [Parcel]) -> Int {
  claim result == owed_by_home(album)

  album.sum(parcel => if parcel.to == :home { home_pays(parcel.block) } else { 0 })
}

pub spec fn earnings(album: [Parcel]) -> Int {
  claim result >= 0

  owed_for_stars(album) + owed_by_home(album)
}

spec fn owed_for_stars(album: [Parcel]) -> Int {
  3 * letter_numbers.sum(number => best_stars(album, number))
}

spec fn owed_by_home(album: [Parcel]) -> Int {
  album.sum(parcel => if parcel.to == :home { face_values(parcel.block) - 1 } else { 0 })
}

spec fn face_values(block: Block) -> Int { block.stamps.sum(placed => Int(placed.stamp.value)) }

// Home pays the face values less 1¢, and a collector 3¢ for each star beyond their best so far.
pub spec fn takings(album: [Parcel], parcel: Parcel) -> Int {
  match parcel.to {
    :home => face_values(parcel.block) - 1
    :collector(number) => 3 * max(parcel.stars() - best_stars(album, number), 0)
  }
}
