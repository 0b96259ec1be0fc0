// Why the clusters of sites are the patches that survey.stet says they are.
part of survey

// The map holds the stamps before `at`, and the first few corners of that one.
spec fn has_noted(
  around: Map<Crossing, List<Placed>>,
  stamps: [Placed],
  terrain: Terrain,
  at: Int,
  corners: Int,
) -> Bool {
  0 <= at <= stamps.size and every crossing: Crossing {
    every placed: Placed {
      is_noted(around, crossing, placed)
        == ((stamps[..at].has(placed) and shows_at(placed, terrain, crossing))
          or (stamps.get(at) == placed and any seen: Corner {
            Int(seen) < corners
              and placed.spot.crossing(seen) == crossing
              and placed.stamp.terrain(seen) == terrain
          }))
    }
  }
}

spec fn is_noted(around: Map<Crossing, List<Placed>>, crossing: Crossing, placed: Placed) -> Bool {
  around.get(crossing) is some(showing) and showing.has(placed)
}

spec fn is_site(site: Site, stamps: [Placed], terrain: Terrain) -> Bool {
  site.stamps.size > 0 and every placed: Placed {
    site.stamps.has(placed) == (stamps.has(placed) and shows_at(placed, terrain, site.crossing))
  }
}

spec fn is_made_of(patch: Patch, sites: [Site]) -> Bool {
  patch.crossings == sites.map(site => site.crossing)
    and patch.stamps.all_distinct(it => it)
    and (every placed: Placed {
      patch.stamps.has(placed) == any site in sites { site.stamps.has(placed) }
    })
    and patch.is_whole == every site in sites { site.has_every_quarter() }
}

proof fn adjoining_is_spreading(a: Site, b: Site, stamps: [Placed], terrain: Terrain) {
  require is_site(a, stamps, terrain) and is_site(b, stamps, terrain)
  claim a.adjoins(b) == spreads(stamps, terrain, a.crossing, b.crossing)
}

proof fn makes_a_patch(group: [Site], patch: Patch, stamps: [Placed], terrain: Terrain) {
  require every site in group { is_site(site, stamps, terrain) }
  require is_chain(group, (a, b) => a.adjoins(b)) and is_made_of(patch, group)
  claim is_patch(patch, stamps, terrain)

  prove every a in group {
    every b in group {
      a.adjoins(b) == spreads(stamps, terrain, a.crossing, b.crossing)
    }
  }

  prove every site in group {
    site.has_every_quarter() == is_surrounded(site.crossing, stamps, terrain)
  }

  prove every i, site in group { patch.crossings[i] == site.crossing }
  prove lists_its_stamps(patch, stamps, terrain)
}

proof fn stay_separate(
  one: [Site],
  other: [Site],
  first: Patch,
  second: Patch,
  sites: [Site],
  stamps: [Placed],
  terrain: Terrain,
) {
  require sites.all_distinct(site => site.crossing)
  require every site in sites { is_site(site, stamps, terrain) }
  require every site in one { sites.has(site) and not other.has(site) }
  require every site in other { sites.has(site) }
  require are_apart(one, other, (a, b) => a.adjoins(b))
  require is_made_of(first, one) and is_made_of(second, other)
  claim are_separate(first, second, stamps, terrain)

  prove every a in one {
    every b in other {
      a.crossing != b.crossing and not spreads(stamps, terrain, a.crossing, b.crossing)
    }
  } by {
    adjoining_is_spreading(a, b, stamps, terrain)
  }
}

proof fn groups_are_patches(
  sites: [Site],
  groups: [List<Site>],
  found: [Patch],
  stamps: [Placed],
  terrain: Terrain,
) {
  require sites.all_distinct(site => site.crossing) and share_nothing(groups)
  require every site in sites {
    is_site(site, stamps, terrain) and any group in groups { group.has(site) }
  }

  require every group in groups {
    is_chain(group, (a, b) => a.adjoins(b)) and every site in group { sites.has(site) }
  }

  require every later in 0..groups.size {
    every earlier in 0..later {
      are_apart(groups[earlier], groups[later], (a, b) => a.adjoins(b))
    }
  }

  require found.size == groups.size and every i, group in groups { is_made_of(found[i], group) }
  claim every patch in found { is_patch(patch, stamps, terrain) }
  claim every site in sites {
    any patch in found { patch.crossings.has(site.crossing) }
  }

  claim every later in 0..found.size {
    every earlier in 0..later { are_separate(found[earlier], found[later], stamps, terrain) }
  }

  prove every i, group in groups { is_patch(found[i], stamps, terrain) } by {
    makes_a_patch(group, found[i], stamps, terrain)
  }

  prove every later in 0..found.size {
    every earlier in 0..later { are_separate(found[earlier], found[later], stamps, terrain) }
  } by {
    stay_separate(
      groups[earlier],
      groups[later],
      found[earlier],
      found[later],
      sites,
      stamps,
      terrain,
    )
  }
}
