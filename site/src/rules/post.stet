// The post office decides whether a piece can be mailed, and how many stars it earns.
import json { Json }
import ./block { Block }
import ./collectors { LetterNumber, letters }
import ./stamp { Placed }
import ./wish { Wish }

// Home takes any block at all, which is how a crowded or mistaken coast gets trimmed.
pub type Address = home | collector(LetterNumber)
pub Address is Json

pub type Refusal = not_asked | nothing_torn | in_pieces | wish_unmet | short_by(Int)

pub const postage_home = 1
pub const most_stars = 3

pub fn Address.postage(self) -> Int {
  match self {
    :home => postage_home
    :collector(number) => letters[number].postage
  }
}

pub fn Address.wishes(self) -> List<Wish> {
  match self {
    :home => []
    :collector(number) => letters[number].wishes
  }
}

// A block that has been mailed. It keeps its own verdict, in case its letter is ever reworded.
pub type Parcel {
  pub readonly block: Block,
  pub readonly to: Address,
  pub readonly due: Int,
  pub readonly grants_postscript: Bool,
}
  // Nothing travels underpaid.
  claim @block.postage() >= @due

pub Parcel is Json

pub fn wrap(torn: [Placed], to: Address) -> Parcel fails Refusal {
  claim succeeds
    == (Block.of(torn) is some(block)
      and block.postage() >= to.postage()
      and every wish in to.wishes() { wish.is_met(block) })
  claim if succeeds { is_permutation(result.block.stamps, torn) }
  claim if succeeds { torn.sum(placed => Int(placed.stamp.value)) >= to.postage() }
  claim if succeeds {
    result.block.postage() == torn.sum(placed => Int(placed.stamp.value))
  }

  claim if succeeds { result.to == to and result.due == to.postage() }

  // Nobody is sent a scene that lacks what their letter asked for, or is short of its postage.
  claim if succeeds and to is :collector(number) {
    result.due == letters[number].postage
      and result.grants_postscript == letters[number].postscript.is_met(result.block)
      and every wish in letters[number].wishes { wish.is_met(result.block) }
  }

  // Nobody turns down a block that has all that their letter asked for, and home takes any.
  claim if Block.of(torn) is some(block) {
    succeeds
      or (to is :collector(number)
        and (block.postage() < letters[number].postage
          or any wish in letters[number].wishes { not wish.is_met(block) }))
  }

  if torn.is_empty() { fail Refusal.nothing_torn }
  block = Block.of(torn) else fail Refusal.in_pieces
  if not to.wishes().all(wish => wish.is_met(block)) { fail Refusal.wish_unmet }
  due = to.postage()
  if block.postage() < due { fail Refusal.short_by(due - block.postage()) }
  grants_postscript = to is :collector(number) and letters[number].postscript.is_met(block)
  Parcel { block, to, due, grants_postscript }
}

pub fn Parcel.is_exact(self) -> Bool { @block.postage() == @due }

// A collector gives one star for the scene, one for the postscript and one for exact postage.
pub fn Parcel.stars(self) -> Int {
  spec for_postscript = if @grants_postscript { 1 } else { 0 }
  spec for_postage = if @block.stamps.sum(placed => Int(placed.stamp.value)) == @due {
    1
  } else {
    0
  }

  claim result == if @to == :home { 0 } else { 1 + for_postscript + for_postage }

  if @to == :home { return 0 }
  1 + [@grants_postscript, @is_exact()].count(is_earned => is_earned)
}
