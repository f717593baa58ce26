// The chains of reasons that say why a decision is shaken.
part of log

// Entries that each rest on the next, down to one that has fallen or been withdrawn.
pub type Chain = List<Entry>

// It starts at one of the grounds, and runs through shaken decisions to what has given way.
pub spec fn is_reason(entries: Entries, grounds: [Ref], chain: [Entry]) -> Bool {
  chain.size > 0
    and grounds.has(chain[0].ref)
    and chain[chain.size - 1].standing is :fallen | :withdrawn
    and (every link in chain { entries.get(link.ref) == link })
    and (every i in 1..chain.size {
      chain[i - 1].standing is :shaken and chain[i - 1].grounds.has(chain[i].ref)
    })
}

// Whether there's such a way down from one entry to the other, whether or not it was found.
pub spec fn leads_to(entries: Entries, from: Ref, cause: Ref, length: Int) -> Bool {
  entry = entries.get(from) else return false
  if length <= 0 {
    return from == cause and entry.standing is :fallen | :withdrawn
  }

  entry.standing is :shaken
    and any ground in entry.grounds { leads_to(entries, ground, cause, length - 1) }
}

pub spec fn joins(chain: [Entry], ground: Ref, cause: Ref) -> Bool {
  chain.first()?.ref == ground and chain.last()?.ref == cause
}

// Every chain is a reason, and there's one from each ground to each cause that it leads to.
pub spec fn explains(entries: Entries, grounds: [Ref], chains: [Chain]) -> Bool {
  (every chain in chains { is_reason(entries, grounds, chain) })
    and (every ground in grounds { misses_no_cause(entries, ground, chains) })
}

spec fn misses_no_cause(entries: Entries, ground: Ref, chains: [Chain]) -> Bool {
  every cause: Ref {
    every length: state.Length {
      if leads_to(entries, ground, cause, length.links) {
        any chain in chains { joins(chain, ground, cause) }
      }
    }
  }
}

// Why a decision is shaken: the shortest chain from each of its unsound grounds to each thing that
// has given way beneath that ground.
pub fn Snapshot.chains_under(self, decision: Entry) -> List<Chain> {
  claim if @entries.get(decision.ref) is some(entry) and entry.standing is :shaken {
    explains(@entries, entry.grounds, result)
  } else {
    result.is_empty()
  }

  var chains = List<Chain>()
  unsound = @damage.get(decision.ref) else []
  for at, ground in unsound {
    invariant every chain in chains { is_reason(@entries, unsound, chain) }
    invariant every i in 0..at { misses_no_cause(@entries, unsound[i], chains) }

    chains.append(@chains_from(ground))
  }

  chains
}

fn Snapshot.chains_from(self, ground: Ref) -> List<Chain> {
  proved require is_unsound(@entries, ground)
  claim every chain in result { is_reason(@entries, [ground], chain) }
  claim misses_no_cause(@entries, ground, result)

  reached = links.follow(@damage, [ground])
  var chains = List<Chain>()
  for ref, _ in reached {
    invariant every cause, _ in reached {
      _rest.has(cause) or @damage.has(cause) or any chain in chains { joins(chain, ground, cause) }
    }

    if not @damage.has(ref) { chains.push(@chain_between(reached, ground, ref)) }
  }

  prove every cause: Ref {
    every length: state.Length {
      if leads_to(@entries, ground, cause, length.links) {
        reached.has(cause) and not @damage.has(cause)
      }
    }
  } by {
    cause_is_reached(self, reached, ground, cause, length.links)
  }

  chains
}

fn Snapshot.chain_between(self, reached: Reached, ground: Ref, cause: Ref) -> Chain {
  proved require is_unsound(@entries, ground) and links.is_traceable(reached, @damage, [ground])
  proved require reached.has(cause) and not @damage.has(cause)
  claim is_reason(@entries, [ground], result) and joins(result, ground, cause)

  way = links.way_to(reached, cause)
  prove way[0] == ground
  prove every i in 1..way.size { is_link(@damage, way[i - 1], way[i]) }
  prove every i in 0..way.size { is_unsound(@entries, way[i]) }
  prove every i in 1..way.size {
    @entries.get(way[i - 1]) is some(above) and above.grounds.has(way[i])
  }

  way.map(link => @entries.get(link) else never)
}

// ## What the search follows

spec fn is_unsound(entries: Entries, ref: Ref) -> Bool {
  entries.get(ref)?.standing is some(:fallen | :withdrawn | :shaken)
}

spec fn is_damage(damage: Links, entries: Entries) -> Bool {
  (every ref: Ref { damage.has(ref) == (entries.get(ref)?.standing == :shaken) })
    and (every ref, unsound in damage { lists_unsound(entries, ref, unsound) })
}

spec fn lists_unsound(entries: Entries, ref: Ref, unsound: [Ref]) -> Bool {
  entries.get(ref) is some(entry) and every ground: Ref {
    unsound.has(ground) == (entry.grounds.has(ground) and is_unsound(entries, ground))
  }
}

fn damage_in(entries: Entries) -> Links {
  claim is_damage(result, entries)

  var damage = Map<Ref, List<Ref>>()
  for ref, entry in entries {
    invariant every done: Ref {
      damage.has(done) == (entries.get(done)?.standing == :shaken and not _rest.has(done))
    }

    invariant every done, unsound in damage { lists_unsound(entries, done, unsound) }

    if entry.standing is not :shaken { continue }
    damage[ref] = entry.grounds.filter(ground => entries.get(ground)?.standing.is_unsound() == true)
  }

  damage
}
