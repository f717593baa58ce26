// The inductions that show that no chain of reasons is missing.
part of log

proof fn cause_is_reached(
  snapshot: Snapshot,
  reached: Reached,
  from: Ref,
  cause: Ref,
  length: Int,
) {
  require reached.has(from)
    and (every ref, _ in reached { links.is_followed(reached, snapshot.damage, ref) })
  claim if leads_to(snapshot.entries, from, cause, length) {
    reached.has(cause) and not snapshot.damage.has(cause)
  }

  if length > 0 and snapshot.entries.get(from) is some(entry) and entry.standing is :shaken {
    prove every ground in entry.grounds {
      if leads_to(snapshot.entries, ground, cause, length - 1) {
        reached.has(cause) and not snapshot.damage.has(cause)
      }
    } by {
      cause_is_reached(snapshot, reached, ground, cause, length - 1)
    }
  }
}

spec fn leads_somewhere(entries: Entries, from: Ref) -> Bool {
  any cause: Ref {
    any length: state.Length { leads_to(entries, from, cause, length.links) }
  }
}

proof fn this_leads_somewhere(entries: Entries, from: Ref, cause: Ref, length: state.Length) {
  claim if leads_to(entries, from, cause, length.links) { leads_somewhere(entries, from) }
}

// A chain of grounds may run on past a withdrawn decision, where a reason stops.
proof fn chain_has_a_reason(db: State, entries: Entries, from: Ref, end: Ref, length: Int) {
  require db.is_in_order() and is_faithful(entries, db) and db.has_given_way(end)
  claim if db.has_chain(from, end, length) { leads_somewhere(entries, from) }

  if db.has_given_way(from) {
    this_leads_somewhere(entries, from, from, state.Length { links: 0 })
  } else if length > 0 and db.has_chain(from, end, length) {
    prove db.is_saved(from) and db.is_shaken(from)
    prove every ground in db.latest_grounds(from) {
      if db.has_chain(ground, end, length - 1) { leads_somewhere(entries, from) }
    } by {
      chain_has_a_reason(db, entries, ground, end, length - 1)
      prove every cause: Ref {
        every rest: state.Length {
          if leads_to(entries, ground, cause, rest.links) { leads_somewhere(entries, from) }
        }
      } by {
        this_leads_somewhere(entries, from, cause, state.Length { links: max(rest.links, 0) + 1 })
      }
    }
  }
}

proof fn shaken_has_a_reason(db: State, entries: Entries, ref: Ref) {
  require db.is_in_order() and is_faithful(entries, db)
  claim if db.is_shaken(ref) { leads_somewhere(entries, ref) }

  prove every end: Ref {
    every length: state.Length {
      if db.has_given_way(end) and db.has_chain(ref, end, length.links) {
        leads_somewhere(entries, ref)
      }
    }
  } by {
    chain_has_a_reason(db, entries, ref, end, length.links)
  }
}

proof fn this_cause_has_a_trail(
  entries: Entries,
  ground: Ref,
  cause: Ref,
  length: state.Length,
  trails: [Trail],
) {
  require has_each_cause(entries, ground, trails)
  claim if leads_to(entries, ground, cause, length.links) { trails.size > 0 }
}

pub proof fn shaken_has_a_trail(db: State, entries: Entries, entry: Entry, trails: [Trail]) {
  require entries.get(entry.ref) == entry
  claim if db.is_in_order()
      and is_faithful(entries, db)
      and entry.standing is :shaken
      and misses_no_cause(entries, entry.grounds, trails) {
    trails.size > 0
  }

  if db.is_in_order() and is_faithful(entries, db) { shaken_has_a_reason(db, entries, entry.ref) }
  if entry.standing is :shaken and misses_no_cause(entries, entry.grounds, trails) {
    prove every cause: Ref {
      every length: state.Length {
        if leads_to(entries, entry.ref, cause, length.links) { trails.size > 0 }
      }
    } by {
      prove every ground in entry.grounds {
        if leads_to(entries, ground, cause, length.links - 1) { trails.size > 0 }
      } by {
        this_cause_has_a_trail(
          entries,
          ground,
          cause,
          state.Length { links: length.links - 1 },
          trails,
        )
      }
    }
  }
}
