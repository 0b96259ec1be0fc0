// What an album has earned, in cents. None of it is saved, so it can't drift from the album.
import ./block { Block }
import ./collectors { LetterNumber, letter_numbers }
import ./post { Parcel, postage_home }

const cents_per_star = 3

// Only a collector's best scene counts.
pub fn best_stars(album: [Parcel], number: LetterNumber) -> Int {
  claim 0 <= result <= 3

  album.map(parcel => if parcel.to == :collector(number) { parcel.stars() } else { 0 }).max() else 0
}

pub fn total_stars(album: [Parcel]) -> Int {
  letter_numbers.sum(number => best_stars(album, number))
}

pub fn from_stars(album: [Parcel]) -> Int {
  claim result == owed_for_stars(album)

  cents_per_star * total_stars(album)
}

pub fn home_pays(block: Block) -> Int {
  claim result == face_values(block) - 1

  block.postage() - postage_home
}

pub fn from_home(album: [Parcel]) -> Int {
  claim result == owed_by_home(album)

  album.sum(parcel => if parcel.to == :home { home_pays(parcel.block) } else { 0 })
}

pub spec fn earnings(album: [Parcel]) -> Int {
  claim result >= 0

  owed_for_stars(album) + owed_by_home(album)
}

spec fn owed_for_stars(album: [Parcel]) -> Int {
  3 * letter_numbers.sum(number => best_stars(album, number))
}

spec fn owed_by_home(album: [Parcel]) -> Int {
  album.sum(parcel => if parcel.to == :home { face_values(parcel.block) - 1 } else { 0 })
}

spec fn face_values(block: Block) -> Int { block.stamps.sum(placed => Int(placed.stamp.value)) }

// Home pays the face values less 1¢, and a collector 3¢ for each star beyond their best so far.
pub spec fn takings(album: [Parcel], parcel: Parcel) -> Int {
  match parcel.to {
    :home => face_values(parcel.block) - 1
    :collector(number) => 3 * max(parcel.stars() - best_stars(album, number), 0)
  }
}

pub proof fn parcel_pays(album: [Parcel], parcel: Parcel, longer: [Parcel]) {
  require longer == album + [parcel]
  claim earnings(longer) == earnings(album) + takings(album, parcel)
  claim takings(album, parcel) >= 0

  prove every number: LetterNumber {
    best_stars(longer, number)
      == if parcel.to == :collector(number) {
        max(best_stars(album, number), parcel.stars())
      } else {
        best_stars(album, number)
      }
  }

  if parcel.to is :collector(number) {
    sum_differs_at(
      letter_numbers,
      number,
      it => best_stars(longer, it),
      it => best_stars(album, it),
    )
  } else {
    sum_same(letter_numbers, it => best_stars(longer, it), it => best_stars(album, it))
  }
}

pub proof fn keepsake_refunds(album: [Parcel], index: Int, shorter: [Parcel]) {
  require 0 <= index < album.size and album[index].to == :home and shorter == album.without(index)
  claim every number: LetterNumber { best_stars(shorter, number) == best_stars(album, number) }
  claim total_stars(shorter) == total_stars(album)
  claim earnings(shorter) == earnings(album) - (face_values(album[index].block) - 1)

  sum_same(letter_numbers, it => best_stars(shorter, it), it => best_stars(album, it))
}
