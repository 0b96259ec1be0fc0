// How the earnings change when a parcel goes into the album, or one that went home comes out.
part of purse

pub proof fn parcel_pays(album: [Parcel], parcel: Parcel, longer: [Parcel]) {
  require longer == album + [parcel]
  claim earnings(longer) == earnings(album) + takings(album, parcel)
  claim takings(album, parcel) >= 0

  prove every number: LetterNumber {
    best_stars(longer, number)
      == if parcel.to == :collector(number) {
        max(best_stars(album, number), parcel.stars())
      } else {
        best_stars(album, number)
      }
  }

  if parcel.to is :collector(number) {
    sum_differs_at(
      letter_numbers,
      number,
      it => best_stars(longer, it),
      it => best_stars(album, it),
    )
  } else {
    sum_same(letter_numbers, it => best_stars(longer, it), it => best_stars(album, it))
  }
}

pub proof fn keepsake_refunds(album: [Parcel], index: Int, shorter: [Parcel]) {
  require 0 <= index < album.size and album[index].to == :home and shorter == album.without(index)
  claim every number: LetterNumber { best_stars(shorter, number) == best_stars(album, number) }
  claim total_stars(shorter) == total_stars(album)
  claim earnings(shorter) == earnings(album) - (face_values(album[index].block) - 1)

  sum_same(letter_numbers, it => best_stars(shorter, it), it => best_stars(album, it))
}
