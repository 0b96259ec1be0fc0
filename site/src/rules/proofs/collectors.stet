// What the letters with several wishes ask for, when those are taken together.
part of collectors

// Nothing calls this. It's here for its claims: Isambard, Amara and Luis, and the Mayor each want
// one river, railway or town that has it all.
pub proof fn wishes_go_together(block: Block) {
  claim is_the_scene(block, 6) == any river in routes(block.stamps, :river) {
    river.size >= 3 and any it in river { it.stamp.landmark == :bridge }
  }

  claim is_the_scene(block, 11) == any line in routes(block.stamps, :railway) {
    line.size >= 5 and line.count(it => it.stamp.landmark == :station) >= 2
  }

  claim is_the_scene(block, 15) == any town in patches(block.stamps, :town) {
    town.is_whole
      and town.stamps.size >= 8
      and any it in block.stamps { it.stamp.landmark == :station and town.is_beside(it.spot) }
  }
}

spec fn is_the_scene(block: Block, number: LetterNumber) -> Bool {
  every wish in letters[number].wishes { wish.is_met(block) }
}
