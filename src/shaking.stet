// The app's central rule: a decision is shaken exactly when some chain of its grounds reaches a
// fallen assumption or a withdrawn decision.
import ../share/entries { Entry, Ref }
import ./links { Links, Reached, follow, is_complete, is_link, is_traceable }

pub type Entries = Map<Ref, Entry>

// The rule as the brief words it, for a chain that's `length` grounds long. It's never run, and it
// shares no helper with the code that's proved against it.
pub spec fn has_failed_chain(entries: Entries, start: Ref, length: Int) -> Bool {
  entry = entries.get(start) else return false
  if length <= 0 { return entry.standing is :fallen | :withdrawn }
  any ground in entry.grounds { has_failed_chain(entries, ground, length - 1) }
}

pub spec fn hides_no_damage(entries: Entries) -> Bool {
  every _, entry in entries {
    if entry.standing is :stands {
      every ground in entry.grounds {
        entries.get(ground)?.standing is not some(:fallen | :withdrawn | :shaken)
      }
    }
  }
}

// Takes entries as they're saved, where every decision stands unless it's withdrawn.
pub fn mark_shaken(entries: Entries) -> Entries {
  claim every ref: Ref { result.has(ref) == entries.has(ref) }
  claim every ref, entry in entries {
    if entry.standing is :stands and (any length: Int { has_failed_chain(entries, ref, length) }) {
      result.get(ref) == Entry { ..entry, standing: :shaken }
    } else {
      result.get(ref) == entry
    }
  }

  // Nobody is told that a decision stands while something that it rests on is shown not to.
  claim if (every _, entry in entries { entry.standing is not :shaken }) { hides_no_damage(result) }

  unsound = find_unsound(entries)
  var marked = Map<Ref, Entry>()
  for ref, entry in entries {
    is_shaken = entry.standing is :stands and unsound.has(ref)
    marked[ref] = Entry { ..entry, standing: if is_shaken { :shaken } else { entry.standing } }
  }

  prove every ref, entry in marked {
    entries.get(ref) is some(saved)
      and entry.grounds == saved.grounds
      and entry.standing
        == (if saved.standing is :stands and unsound.has(ref) { :shaken } else { saved.standing })
  }

  marked
}

// Works upward from all that has given way, so that each link is followed at most once.
fn find_unsound(entries: Entries) -> Reached {
  claim is_closed(result, entries)
  claim every ref: Ref {
    result.has(ref) == (any length: Int { has_failed_chain(entries, ref, length) })
  }

  upward = dependents(entries)
  failures = entries.keys().filter(ref => entries.get(ref)?.standing.has_given_way() == true)
  unsound = follow(upward, failures)

  // One induction shows that all that was found has a chain, and another that none was missed.
  prove is_justified(unsound, entries)
  prove every ref, step in unsound { has_failed_chain(entries, ref, step.distance) } by {
    found_has_chain(entries, unsound, ref, step.distance)
  }

  prove every ref: Ref {
    every length: Int {
      if has_failed_chain(entries, ref, length) { unsound.has(ref) }
    }
  } by {
    chain_is_found(entries, unsound, ref, length)
  }

  unsound
}

// Each one that was found has given way, or rests on one that's a step nearer to what has.
spec fn is_justified(found: Reached, entries: Entries) -> Bool {
  every ref, step in found {
    entries.get(ref) is some(entry)
      and if step.distance <= 0 {
        entry.standing.has_given_way()
      } else {
        step.from is some(ground)
          and entry.grounds.has(ground)
          and found.get(ground) is some(nearer)
          and nearer.distance + 1 == step.distance
      }
  }
}

// All that has given way was found, and so was all that rests on something that was found.
spec fn is_closed(found: Reached, entries: Entries) -> Bool {
  every ref, entry in entries {
    if entry.standing.has_given_way() or (any ground in entry.grounds { found.has(ground) }) {
      found.has(ref)
    }
  }
}

proof fn found_has_chain(entries: Entries, found: Reached, ref: Ref, length: Int) {
  require is_justified(found, entries) and found.get(ref)?.distance == length
  claim has_failed_chain(entries, ref, length)

  if length > 0 and found.get(ref)?.from is some(ground) {
    found_has_chain(entries, found, ground, length - 1)
  }
}

proof fn chain_is_found(entries: Entries, found: Reached, ref: Ref, length: Int) {
  require is_closed(found, entries)
  claim if has_failed_chain(entries, ref, length) { found.has(ref) }

  if length > 0 and entries.get(ref) is some(entry) {
    prove every ground in entry.grounds {
      if has_failed_chain(entries, ground, length - 1) { found.has(ground) }
    } by {
      chain_is_found(entries, found, ground, length - 1)
    }
  }
}

// Links each entry to the decisions that rest directly on it.
pub fn dependents(entries: Entries) -> Links {
  claim is_upward(result, entries)

  var upward = Map<Ref, List<Ref>>()
  for ref, entry in entries {
    invariant every from: Ref {
      every to: Ref {
        is_link(upward, from, to) == (rests_on(entries, to, from) and not _rest.has(to))
      }
    }

    link_from_each(edit upward, entry.grounds, ref)
  }

  upward
}

fn link_from_each(edit upward: Links, grounds: [Ref], decision: Ref) {
  claim every from: Ref {
    every to: Ref {
      is_link(upward, from, to)
        == (is_link(old upward, from, to) or (to == decision and grounds.has(from)))
    }
  }

  for at, ground in grounds {
    invariant every from: Ref {
      every to: Ref {
        is_link(upward, from, to)
          == (is_link(old upward, from, to) or (to == decision and grounds[..at].has(from)))
      }
    }

    upward.get_or_insert(ground, []).push(decision)
  }
}

spec fn rests_on(entries: Entries, ref: Ref, ground: Ref) -> Bool {
  entries.get(ref) is some(entry) and entry.grounds.has(ground)
}

pub spec fn is_upward(links: Links, entries: Entries) -> Bool {
  every ground: Ref {
    every ref: Ref {
      is_link(links, ground, ref) == rests_on(entries, ref, ground)
    }
  }
}
