// The search that finds patches, routes and the pieces of a torn country.

part proofs/clusters

// Sorts the items into groups, within which each can be reached from any other by links.
pub fn clusters<T: Copy + Equal>(items: [T], are_linked: fn(T, T) -> Bool) -> List<List<T>> {
  // No item is lost or copied.
  claim is_permutation(result.flat_map(it => it), items)

  claim every group in result {
    every item in group { items.has(item) }
  }

  claim every item in items {
    any group in result { group.has(item) }
  }

  claim if items.all_distinct(it => it) { share_nothing(result) }

  // Each item after a group's first is linked to an earlier one.
  claim every group in result { is_chain(group, are_linked) }

  // No link leads from a group to a later one.
  claim every later in 0..result.size {
    every earlier in 0..later { are_apart(result[earlier], result[later], are_linked) }
  }

  var groups = List<List<T>>(), waiting = items.reversed()
  while waiting.pop() is some(first) {
    invariant is_permutation(groups.flat_map(it => it) + waiting, items)
    invariant if items.all_distinct(it => it) { share_nothing(groups) }
    invariant every done in groups {
      is_chain(done, are_linked) and are_apart(done, waiting, are_linked)
    }

    invariant every later in 0..groups.size {
      every earlier in 0..later { are_apart(groups[earlier], groups[later], are_linked) }
    }

    var group: List<T> = [first], searched = 0
    while searched < group.size {
      invariant 0 <= searched <= group.size
      invariant is_permutation(groups.flat_map(it => it) + group + waiting, items)
      invariant is_chain(group, are_linked) and are_apart(group[..searched], waiting, are_linked)
      invariant every done in groups {
        are_apart(done, group, are_linked) and are_apart(done, waiting, are_linked)
      }

      match waiting.find_where(item => are_linked(group[searched], item)) {
        some(index) => group.push(waiting.remove(index))
        none => searched += 1
      }
    }

    prove if items.all_distinct(it => it) { share_nothing(groups + [group]) } by {
      new_group_shares_nothing(groups, group, waiting, items)
    }

    groups.push(group)
  }

  groups
}

pub spec fn is_chain<T>(group: [T], are_linked: fn(T, T) -> Bool) -> Bool {
  group.size > 0 and every later in 1..group.size {
    any earlier in 0..later { are_linked(group[earlier], group[later]) }
  }
}

pub spec fn are_apart<T>(one: [T], other: [T], are_linked: fn(T, T) -> Bool) -> Bool {
  every a in one {
    every b in other { not are_linked(a, b) }
  }
}

pub spec fn share_nothing<T: Equal>(groups: [List<T>]) -> Bool {
  every later in 0..groups.size {
    every earlier in 0..later {
      every item in groups[earlier] { not groups[later].has(item) }
    }
  }
}
