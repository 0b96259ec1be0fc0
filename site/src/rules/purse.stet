// What an album has earned, in cents. None of it is saved, so it can't drift from the album.
import ./block { Block }
import ./collectors { LetterNumber, letter_numbers }
import ./post { Parcel, postage_home }

pub const cents_per_star = 3

// Only a collector's best scene counts.
pub fn best_stars(album: [Parcel], number: LetterNumber) -> Int {
  claim 0 <= result <= 3
  claim every parcel in album {
    if parcel.to == :collector(number) { parcel.stars() <= result }
  }

  claim result == 0
    or any parcel in album { parcel.to == :collector(number) and parcel.stars() == result }

  album.map(parcel => if parcel.to == :collector(number) { parcel.stars() } else { 0 }).max() else 0
}

pub fn total_stars(album: [Parcel]) -> Int {
  letter_numbers.sum(number => best_stars(album, number))
}

pub fn from_stars(album: [Parcel]) -> Int { cents_per_star * total_stars(album) }

pub fn home_pays(block: Block) -> Int {
  claim result == block.stamps.sum(placed => Int(placed.stamp.value)) - 1
  claim result >= 0

  block.postage() - postage_home
}

pub fn from_home(album: [Parcel]) -> Int {
  album.sum(parcel => if parcel.to == :home { home_pays(parcel.block) } else { 0 })
}

pub fn earnings(album: [Parcel]) -> Int { from_stars(album) + from_home(album) }
