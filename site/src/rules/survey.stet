// Finds the lakes, woods, towns, rivers and railways among some stamps, looking at no others.
import ./grid { Corner, Crossing, Spot }
import ./stamp { Placed, Terrain, Way }

// A patch is whole if it doesn't run off an edge of the stamps that were surveyed.
pub data Patch { stamps: List<Placed>, is_whole: Bool }

pub fn patches(stamps: [Placed], terrain: Terrain) -> List<Patch> {
  var around = Map<Crossing, List<Placed>>()
  for placed in stamps {
    for corner in Corner.all {
      if placed.stamp.terrain(corner) != terrain { continue }
      around.get_or_insert(placed.spot.crossing(corner), []).push(placed)
    }
  }

  sites = around.map((crossing, showing) => Site { crossing, stamps: showing })
  clusters(sites, (a, b) => a.adjoins(b)).map(cluster => patch_of(cluster))
}

// A crossing, and the stamps that each show a quarter of it.
data Site { crossing: Crossing, stamps: List<Placed> }

// Terrain spreads along the side of a stamp, but not across its diagonal or over a gap.
fn Site.adjoins(self, other: Site) -> Bool {
  @crossing.steps_to(other.crossing) == 1 and @stamps.any(placed => other.stamps.has(placed))
}

fn patch_of(sites: [Site]) -> Patch {
  by_spot = Map.of(sites.flat_map(site => site.stamps), placed => (placed.spot, placed))
  Patch { stamps: by_spot.values(), is_whole: sites.all(site => site.stamps.size == 4) }
}

// Whether the spot shows part of the patch, or shares an edge with one that does.
pub fn Patch.is_beside(self, spot: Spot) -> Bool {
  @stamps.any(placed => placed.spot == spot or placed.spot.touches(spot))
}

// The stamps of each unbroken river or railway, with its branches.
pub fn routes(stamps: [Placed], way: Way) -> List<List<Placed>> {
  clusters(
    stamps.filter(placed => placed.stamp.sides.has(way)),
    (a, b) => a.spot.touches(b.spot)
      and a.stamp.exits(way).any(side => a.spot.beyond(side) == b.spot),
  )
}

// Sorts the items into groups, within which each can be reached from any other by links.
pub fn clusters<T: Copy>(items: [T], are_linked: fn(T, T) -> Bool) -> List<List<T>> {
  var groups = List<List<T>>(), waiting = items.reversed()
  while waiting.pop() is some(first) {
    var group: List<T> = [first], searched = 0
    while searched < group.size {
      match waiting.find_where(item => are_linked(group[searched], item)) {
        some(index) => group.push(waiting.remove(index))
        none => searched += 1
      }
    }

    groups.push(group)
  }

  groups
}
