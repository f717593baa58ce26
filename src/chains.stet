// The chains of reasons that say why a decision is shaken.
part of log

// Entries that each rest on the next, down to one that has fallen or been withdrawn.
pub type Chain = List<Entry>

// It runs from the trail's ground, through shaken decisions, to its cause, which has given way.
spec fn is_reason(entries: Entries, trail: Trail, chain: [Entry]) -> Bool {
  chain.size > 0
    and chain[0].ref == trail.ground
    and chain[chain.size - 1].ref == trail.cause
    and chain[chain.size - 1].standing is :fallen | :withdrawn
    and (every link in chain { entries.get(link.ref) == link })
    and (every i in 1..chain.size {
      chain[i - 1].standing is :shaken and chain[i - 1].grounds.has(chain[i].ref)
    })
}

// Whether there's such a way down from one entry to the other, whether or not it was found.
pub spec fn leads_to(entries: Entries, from: Ref, cause: Ref, length: Int) -> Bool {
  entry = entries.get(from) else return false
  if length <= 0 {
    return from == cause and entry.standing is :fallen | :withdrawn
  }

  entry.standing is :shaken
    and any ground in entry.grounds { leads_to(entries, ground, cause, length - 1) }
}

// The two ends of a chain. A decision's chains can be far larger than the log, so they're listed by
// their ends, and only those that are shown are spelled out.
pub data Trail { ground: Ref, cause: Ref }

// There's a trail from each ground to each cause that it leads to.
pub spec fn misses_no_cause(entries: Entries, grounds: [Ref], trails: [Trail]) -> Bool {
  every ground in grounds { has_each_cause(entries, ground, trails) }
}

spec fn has_each_cause(entries: Entries, ground: Ref, trails: [Trail]) -> Bool {
  every cause: Ref {
    every length: state.Length {
      if leads_to(entries, ground, cause, length.links) { trails.has(Trail { ground, cause }) }
    }
  }
}

// Each trail has a chain, which is a reason and joins its two ends.
pub spec fn spells_out(entries: Entries, trails: [Trail], chains: [Chain]) -> Bool {
  chains.size == trails.size
    and every i in 0..trails.size { is_reason(entries, trails[i], chains[i]) }
}

// Why a decision is shaken: each of its unsound grounds, with each thing that has given way beneath
// that ground.
pub fn Snapshot.trails_under(self, decision: Ref) -> List<Trail> {
  claim every trail in result { @can_follow(trail) }
  claim if @entries.get(decision) is some(entry) and entry.standing is :shaken {
    misses_no_cause(@entries, entry.grounds, result)
      and every trail in result { entry.grounds.has(trail.ground) }
  } else {
    result.is_empty()
  }

  var trails = List<Trail>()
  unsound = @damage.get(decision) else []
  for at, ground in unsound {
    invariant every trail in trails { @can_follow(trail) and unsound.has(trail.ground) }
    invariant every i in 0..at { has_each_cause(@entries, unsound[i], trails) }

    trails.append(@trails_from(ground))
  }

  trails
}

fn Snapshot.trails_from(self, ground: Ref) -> List<Trail> {
  proved require is_unsound(@entries, ground)
  claim every trail in result { @can_follow(trail) and trail.ground == ground }
  claim has_each_cause(@entries, ground, result)

  reached = links.follow(@damage, [ground])
  prove every cause: Ref {
    every length: state.Length {
      if leads_to(@entries, ground, cause, length.links) {
        reached.has(cause) and not @damage.has(cause)
      }
    }
  } by {
    cause_is_reached(self, reached, ground, cause, length.links)
  }

  reached.keys().filter(ref => not @damage.has(ref)).map(cause => Trail { ground, cause })
}

pub spec fn Snapshot.can_follow(self, trail: Trail) -> Bool {
  is_unsound(@entries, trail.ground)
    and links.follow(@damage, [trail.ground]).has(trail.cause)
    and not @damage.has(trail.cause)
}

// The shortest chain for each trail.
pub fn Snapshot.chains_along(self, trails: [Trail]) -> List<Chain> {
  proved require every trail in trails { @can_follow(trail) }
  claim spells_out(@entries, trails, result)

  trails.map(trail => @chain_along(trail))
}

fn Snapshot.chain_along(self, trail: Trail) -> Chain {
  proved require @can_follow(trail)
  claim is_reason(@entries, trail, result)

  way = links.way_to(links.follow(@damage, [trail.ground]), trail.cause)
  prove way[0] == trail.ground
  prove every i in 1..way.size { is_link(@damage, way[i - 1], way[i]) }
  prove every i in 0..way.size { is_unsound(@entries, way[i]) }
  prove every i in 1..way.size {
    @entries.get(way[i - 1]) is some(above) and above.grounds.has(way[i])
  }

  way.map(link => @entries.get(link) else never)
}

// ## What the search follows

spec fn is_unsound(entries: Entries, ref: Ref) -> Bool {
  entries.get(ref)?.standing is some(:fallen | :withdrawn | :shaken)
}

spec fn is_damage(damage: Links, entries: Entries) -> Bool {
  (every ref: Ref { damage.has(ref) == (entries.get(ref)?.standing == :shaken) })
    and (every ref, unsound in damage { lists_unsound(entries, ref, unsound) })
}

spec fn lists_unsound(entries: Entries, ref: Ref, unsound: [Ref]) -> Bool {
  entries.get(ref) is some(entry) and every ground: Ref {
    unsound.has(ground) == (entry.grounds.has(ground) and is_unsound(entries, ground))
  }
}

fn damage_in(entries: Entries) -> Links {
  claim is_damage(result, entries)

  var damage = Map<Ref, List<Ref>>()
  for ref, entry in entries {
    invariant every done: Ref {
      damage.has(done) == (entries.get(done)?.standing == :shaken and not _rest.has(done))
    }

    invariant every done, unsound in damage { lists_unsound(entries, done, unsound) }

    if entry.standing is not :shaken { continue }
    damage[ref] = entry.grounds.filter(ground => entries.get(ground)?.standing.is_unsound() == true)
  }

  damage
}
