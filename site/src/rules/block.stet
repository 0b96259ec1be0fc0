// A block is a piece that holds together, and is the only thing that can be mailed.
import json { Json }
import ./stamp { Placed }

part proofs/block

pub type Block { pub readonly stamps: List<Placed> }
  claim @stamps.size > 0
  claim is_chain(@stamps)

pub Block is Json

// Each stamp after the first shares an edge with one that comes before it.
fn is_chain(stamps: [Placed]) -> Bool {
  every i in 1..stamps.size { touches_any(stamps[i], stamps[..i]) }
}

fn touches_any(placed: Placed, others: [Placed]) -> Bool {
  others.any(other => placed.spot.touches(other.spot))
}

// Returns none unless the stamps are all in one piece.
pub fn Block.of(stamps: [Placed]) -> Block? {
  claim if result is some(block) { is_permutation(block.stamps, stamps) }
  claim if result is none { stamps.is_empty() or falls_apart(stamps) }

  if stamps.is_empty() { return none }
  (joined, loose) = gather(stamps)
  if loose.is_empty() { Block { stamps: joined } } else { none }
}

// Separates the stamps that can be reached from the last one from those that can't.
fn gather(stamps: [Placed]) -> (List<Placed>, List<Placed>) {
  require stamps.size > 0
  claim result.0.size > 0 and is_chain(result.0)
  claim is_permutation(result.0 + result.1, stamps)
  claim every placed in result.1 { not touches_any(placed, result.0) }

  var loose = stamps.list()
  var joined: List<Placed> = [loose.remove(loose.size - 1)]
  while loose.find_where(placed => touches_any(placed, joined)) is some(next) {
    // Each step moves one stamp from the loose heap to the end of the chain.
    invariant is_chain(joined) and is_permutation(joined + loose, stamps)

    joined.push(loose.remove(next))
  }

  (joined, loose)
}

// The stamps can be dealt into two heaps, with no edge shared between one heap and the other.
pub spec fn falls_apart(stamps: [Placed]) -> Bool {
  any one: List<Placed> {
    any other: List<Placed> {
      one.size > 0 and other.size > 0 and is_permutation(one + other, stamps) and every a in other {
        every b in one { not a.spot.touches(b.spot) }
      }
    }
  }
}

// In cents.
pub fn Block.postage(self) -> Int {
  claim result == @stamps.sum(placed => Int(placed.stamp.value))
  claim result >= @stamps.size

  var total = 0
  for placed in @stamps { total += placed.stamp.value }
  total
}
