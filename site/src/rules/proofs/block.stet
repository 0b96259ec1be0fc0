// Why a chain of stamps is all in one piece.
part of block

// No edge is shared between a stamp that's in `part` and one that isn't.
spec fn is_loose(part: [Placed], block: Block) -> Bool {
  every a in block.stamps {
    every b in block.stamps {
      if a.spot.touches(b.spot) { part.has(a) == part.has(b) }
    }
  }
}

// Nothing calls this. It's here for its claim: whoever picks a block up by its first stamp lifts
// all of it, which is what it means for a block to be connected.
pub proof fn holds_together(block: Block, lifted: [Placed], index: Int) {
  require lifted.has(block.stamps[0]) and is_loose(lifted, block)
  require 0 <= index < block.stamps.size
  claim every i in 0..=index { lifted.has(block.stamps[i]) }
  decreases index

  if index > 0 { holds_together(block, lifted, index - 1) }
}
