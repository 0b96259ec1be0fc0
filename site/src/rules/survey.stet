// Finds the lakes, woods, towns, rivers and railways among some stamps, looking at no others.
import ./clusters { are_apart, clusters, is_chain, share_nothing }
import ./grid { Corner, Crossing, Side, Spot }
import ./stamp { Placed, Terrain, Way }

part proofs/survey

// A patch is whole if it doesn't run off an edge of the stamps that were surveyed.
pub data Patch { crossings: List<Crossing>, stamps: List<Placed>, is_whole: Bool }

pub fn patches(stamps: [Placed], terrain: Terrain) -> List<Patch> {
  // Wherever the terrain shows, it's part of a patch, and of only one.
  claim every placed in stamps {
    every crossing: Crossing {
      if shows_at(placed, terrain, crossing) {
        any patch in result { patch.crossings.has(crossing) }
      }
    }
  }

  claim every later in 0..result.size {
    every earlier in 0..later {
      are_separate(result[earlier], result[later], stamps, terrain)
    }
  }

  claim every patch in result { is_patch(patch, stamps, terrain) }

  sites = sites_of(stamps, terrain)
  groups = clusters(sites, (a, b) => a.adjoins(b))
  found = groups.map(group => patch_of(group))
  proof groups_are_patches(sites, groups, found, stamps, terrain)
  found
}

// A patch holds together, and is whole just if it fills all four quarters around each crossing.
spec fn is_patch(patch: Patch, stamps: [Placed], terrain: Terrain) -> Bool {
  is_joined(patch.crossings, stamps, terrain)
    and lists_its_stamps(patch, stamps, terrain)
    and patch.is_whole
      == every crossing in patch.crossings { is_surrounded(crossing, stamps, terrain) }
}

spec fn are_separate(one: Patch, other: Patch, stamps: [Placed], terrain: Terrain) -> Bool {
  every a in one.crossings {
    every b in other.crossings { a != b and not spreads(stamps, terrain, a, b) }
  }
}

spec fn shows_at(placed: Placed, terrain: Terrain, crossing: Crossing) -> Bool {
  any corner: Corner {
    placed.spot.crossing(corner) == crossing and placed.stamp.terrain(corner) == terrain
  }
}

// The crossings are the two ends of one side of a stamp, which has the terrain at both.
spec fn spreads(stamps: [Placed], terrain: Terrain, a: Crossing, b: Crossing) -> Bool {
  are_one_step_apart(a, b) and any placed in stamps {
    shows_at(placed, terrain, a) and shows_at(placed, terrain, b)
  }
}

spec fn are_one_step_apart(a: Crossing, b: Crossing) -> Bool {
  (a.x == b.x and (a.y == b.y + 1 or b.y == a.y + 1))
    or (a.y == b.y and (a.x == b.x + 1 or b.x == a.x + 1))
}

spec fn is_joined(crossings: [Crossing], stamps: [Placed], terrain: Terrain) -> Bool {
  crossings.size > 0 and every later in 1..crossings.size {
    any earlier in 0..later {
      spreads(stamps, terrain, crossings[earlier], crossings[later])
    }
  }
}

spec fn lists_its_stamps(patch: Patch, stamps: [Placed], terrain: Terrain) -> Bool {
  patch.stamps.size > 0 and patch.stamps.all_distinct(it => it) and every placed: Placed {
    patch.stamps.has(placed)
      == (stamps.has(placed)
        and any crossing in patch.crossings { shows_at(placed, terrain, crossing) })
  }
}

spec fn is_surrounded(crossing: Crossing, stamps: [Placed], terrain: Terrain) -> Bool {
  every corner: Corner {
    any placed in stamps {
      placed.spot.crossing(corner) == crossing and shows_at(placed, terrain, crossing)
    }
  }
}

// A crossing, and the stamps that each show a quarter of it.
data Site { crossing: Crossing, stamps: List<Placed> }

fn sites_of(stamps: [Placed], terrain: Terrain) -> List<Site> {
  claim result.all_distinct(site => site.crossing)
  claim every site in result { is_site(site, stamps, terrain) }
  claim every placed in stamps {
    every crossing: Crossing {
      if shows_at(placed, terrain, crossing) {
        any site in result { site.crossing == crossing }
      }
    }
  }

  var around = Map<Crossing, List<Placed>>()
  for at, placed in stamps {
    for done, corner in Corner.all {
      invariant has_noted(around, stamps, terrain, at, done)

      if placed.stamp.terrain(corner) != terrain { continue }
      around.get_or_insert(placed.spot.crossing(corner), []).push(placed)
    }
  }

  around.map((crossing, showing) => Site { crossing, stamps: showing })
}

// Terrain spreads along the side of a stamp, but not across its diagonal or over a gap.
fn Site.adjoins(self, other: Site) -> Bool {
  @crossing.steps_to(other.crossing) == 1 and @stamps.any(placed => other.stamps.has(placed))
}

fn Site.has_every_quarter(self) -> Bool {
  Corner.all.all(corner => @stamps.any(placed => placed.spot.crossing(corner) == @crossing))
}

fn patch_of(sites: [Site]) -> Patch {
  claim is_made_of(result, sites)

  Patch {
    crossings: sites.map(site => site.crossing),
    stamps: Set.of(sites.flat_map(site => site.stamps)).keys(),
    is_whole: sites.all(site => site.has_every_quarter()),
  }
}

// Whether the spot shows part of the patch, or shares an edge with one that does.
pub fn Patch.is_beside(self, spot: Spot) -> Bool {
  claim result == any placed in @stamps {
    (placed.spot.x - spot.x).abs() + (placed.spot.y - spot.y).abs() <= 1
  }

  @stamps.any(placed => placed.spot == spot or placed.spot.touches(spot))
}

// The stamps of each unbroken river or railway, with its branches.
pub fn routes(stamps: [Placed], way: Way) -> List<List<Placed>> {
  // Each stamp that shows the way is on just one route.
  claim is_permutation(result.flat_map(it => it), stamps.filter(it => it.stamp.sides.has(way)))

  // A route has no gap, and never runs on into another.
  claim every route in result { is_unbroken(route, way) }
  claim every later in 0..result.size {
    every earlier in 0..later {
      every a in result[earlier] {
        every b in result[later] { not runs_on(way, a, b) }
      }
    }
  }

  clusters(stamps.filter(placed => placed.stamp.sides.has(way)), (a, b) => leads_to(way, a, b))
}

fn leads_to(way: Way, from: Placed, to: Placed) -> Bool {
  claim result == runs_on(way, from, to)

  from.spot.touches(to.spot)
    and Side.all.any(side => from.stamp.way(side) == way and from.spot.beyond(side) == to.spot)
}

// The way leaves one stamp by the edge that it shares with the other.
spec fn runs_on(way: Way, from: Placed, to: Placed) -> Bool {
  any side: Side {
    from.stamp.way(side) == way
      and from.spot.x + side.dx == to.spot.x
      and from.spot.y + side.dy == to.spot.y
  }
}

spec fn is_unbroken(route: [Placed], way: Way) -> Bool {
  every later in 1..route.size {
    any earlier in 0..later { runs_on(way, route[earlier], route[later]) }
  }
}
