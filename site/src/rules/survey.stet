// Finds the lakes, woods, towns, rivers and railways among some stamps, looking at no others.
import ./grid { Corner, Crossing, Side, Spot }
import ./stamp { Placed, Terrain, Way }

// A patch is whole if it doesn't run off an edge of the stamps that were surveyed.
pub data Patch { stamps: List<Placed>, is_whole: Bool }

pub fn patches(stamps: [Placed], terrain: Terrain) -> List<Patch> {
  var around = Map<Crossing, List<Placed>>()
  for placed in stamps {
    for corner in Corner.all {
      if placed.stamp.terrain(corner) != terrain { continue }
      around.get_or_insert(placed.spot.crossing(corner), []).push(placed)
    }
  }

  sites = around.map((crossing, showing) => Site { crossing, stamps: showing })
  clusters(sites, (a, b) => a.adjoins(b)).map(cluster => patch_of(cluster))
}

// A crossing, and the stamps that each show a quarter of it.
data Site { crossing: Crossing, stamps: List<Placed> }

// Terrain spreads along the side of a stamp, but not across its diagonal or over a gap.
fn Site.adjoins(self, other: Site) -> Bool {
  @crossing.steps_to(other.crossing) == 1 and @stamps.any(placed => other.stamps.has(placed))
}

fn patch_of(sites: [Site]) -> Patch {
  by_spot = Map.of(sites.flat_map(site => site.stamps), placed => (placed.spot, placed))
  Patch { stamps: by_spot.values(), is_whole: sites.all(site => site.stamps.size == 4) }
}

// Whether the spot shows part of the patch, or shares an edge with one that does.
pub fn Patch.is_beside(self, spot: Spot) -> Bool {
  @stamps.any(placed => placed.spot == spot or placed.spot.touches(spot))
}

// The stamps of each unbroken river or railway, with its branches.
pub fn routes(stamps: [Placed], way: Way) -> List<List<Placed>> {
  // Each stamp that shows the way is on just one route.
  claim is_permutation(result.flat_map(it => it), stamps.filter(it => it.stamp.sides.has(way)))

  // A route has no gap, and never runs on into another.
  claim every route in result { is_unbroken(route, way) }
  claim every later in 0..result.size {
    every earlier in 0..later {
      every a in result[earlier] {
        every b in result[later] { not runs_on(way, a, b) }
      }
    }
  }

  clusters(
    stamps.filter(placed => placed.stamp.sides.has(way)),
    (a, b) => a.spot.touches(b.spot)
      and a.stamp.exits(way).any(side => a.spot.beyond(side) == b.spot),
  )
}

// The way leaves one stamp by the edge that it shares with the other.
spec fn runs_on(way: Way, from: Placed, to: Placed) -> Bool {
  any side: Side {
    from.stamp.way(side) == way
      and from.spot.x + side.dx == to.spot.x
      and from.spot.y + side.dy == to.spot.y
  }
}

spec fn is_unbroken(route: [Placed], way: Way) -> Bool {
  every later in 1..route.size {
    any earlier in 0..later { runs_on(way, route[earlier], route[later]) }
  }
}

// Sorts the items into groups, within which each can be reached from any other by links.
pub fn clusters<T: Copy + Equal>(items: [T], are_linked: fn(T, T) -> Bool) -> List<List<T>> {
  // No item is lost or copied.
  claim is_permutation(result.flat_map(it => it), items)

  // Each item after a group's first is linked to an earlier one.
  claim every group in result { is_chain(group, are_linked) }

  // No link leads from a group to a later one.
  claim every later in 0..result.size {
    every earlier in 0..later { are_apart(result[earlier], result[later], are_linked) }
  }

  var groups = List<List<T>>(), waiting = items.reversed()
  while waiting.pop() is some(first) {
    invariant is_permutation(groups.flat_map(it => it) + waiting, items)
    invariant every done in groups {
      is_chain(done, are_linked) and are_apart(done, waiting, are_linked)
    }

    invariant every later in 0..groups.size {
      every earlier in 0..later { are_apart(groups[earlier], groups[later], are_linked) }
    }

    var group: List<T> = [first], searched = 0
    while searched < group.size {
      invariant 0 <= searched <= group.size
      invariant is_permutation(groups.flat_map(it => it) + group + waiting, items)
      invariant is_chain(group, are_linked) and are_apart(group[..searched], waiting, are_linked)
      invariant every done in groups {
        are_apart(done, group, are_linked) and are_apart(done, waiting, are_linked)
      }

      match waiting.find_where(item => are_linked(group[searched], item)) {
        some(index) => group.push(waiting.remove(index))
        none => searched += 1
      }
    }

    groups.push(group)
  }

  groups
}

pub spec fn is_chain<T>(group: [T], are_linked: fn(T, T) -> Bool) -> Bool {
  group.size > 0 and every later in 1..group.size {
    any earlier in 0..later { are_linked(group[earlier], group[later]) }
  }
}

pub spec fn are_apart<T>(one: [T], other: [T], are_linked: fn(T, T) -> Bool) -> Bool {
  every a in one {
    every b in other { not are_linked(a, b) }
  }
}
