// Why no move loses or copies a stamp, and why a piece can go home and come back unnoticed.
part of game

proof fn next_serial_is_new(game: Game) {
  claim copies(game.issued, game.tray, game.country, game.album) == 0
}

proof fn tearing_keeps(serial: Int, land: Country, tear: [Spot], torn: [Placed]) {
  require is_permutation(torn, land.inside(tear))
  claim copies_among(serial, land.stamps)
    == copies_among(serial, land.outside(tear)) + copies_among(serial, torn)
}

proof fn same_letters_wait(a: Game, b: Game) {
  require identical(a.scenes(), b.scenes())
  require every number: LetterNumber { a.stars_from(number) == b.stars_from(number) }
  claim a.waiting_letters() == b.waiting_letters()

  filter_same(letter_numbers, it => a.stars_from(it) == 0, it => b.stars_from(it) == 0)
  filter_same(
    letter_numbers,
    it => a.stars_from(it) < most_stars,
    it => b.stars_from(it) < most_stars,
  )
}

// The page never calls this. It's here for its claims: a piece that has just gone home can always
// come back, and then no cent or stamp has been gained, lost or moved.
pub fn there_and_back(before: Game, tear: [Spot]) -> Game? fails Refusal {
  claim if succeeds { result is not none }
  claim if succeeds and result is some(after) {
    after.purse() == before.purse()
      and after.album == before.album
      and is_permutation(after.country.stamps, before.country.stamps)
  }

  var game = copy before
  game.mail(tear, :home)
  spec sent = game.album[game.album.size - 1]
  proof purse.parcel_pays(before.album, sent, game.album)
  prove every placed in sent.block.stamps {
    before.country.stamps.has(placed) and tear.has(placed.spot)
  }

  prove every placed in sent.block.stamps {
    every other in game.country.stamps { agree(placed, other) }
  }

  if game.bring_back(game.album.size - 1) { game } else { none }
}
