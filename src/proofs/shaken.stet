// The inductions that carry the central rule from the entries to the saved rows, and back.
part of log

spec fn has_cause(db: State, ref: Ref, length: Int) -> Bool {
  any cause: Ref { db.has_chain(ref, cause, length) and db.has_given_way(cause) }
}

proof fn failed_chain_is_saved(db: State, entries: Entries, ref: Ref, length: Int) {
  require agrees_with_rows(entries, db)
  claim if shaking.has_failed_chain(entries, ref, length) { has_cause(db, ref, length) }

  if length > 0 {
    prove every ground in db.latest_grounds(ref) {
      if shaking.has_failed_chain(entries, ground, length - 1) { has_cause(db, ref, length) }
    } by {
      failed_chain_is_saved(db, entries, ground, length - 1)
    }
  }
}

proof fn marked_is_shaken(db: State, entries: Entries, ref: Ref) {
  require agrees_with_rows(entries, db)
  claim every length: Int {
    if entries.get(ref)?.standing == :stands and shaking.has_failed_chain(entries, ref, length) {
      db.is_shaken(ref)
    }
  } by {
    failed_chain_is_saved(db, entries, ref, length)
  }
}

proof fn damage_spreads(db: State, marked: Entries, ref: Ref, cause: Ref, length: Int) {
  require db.is_in_order() and agrees_with_rows(marked, db) and shaking.hides_no_damage(marked)
  require db.has_given_way(cause) and db.has_chain(ref, cause, length)
  claim marked.get(ref)?.standing is some(:fallen | :withdrawn | :shaken)

  if length > 0 {
    prove every ground in db.latest_grounds(ref) {
      if db.has_chain(ground, cause, length - 1) {
        marked.get(ground)?.standing is some(:fallen | :withdrawn | :shaken)
      }
    } by {
      damage_spreads(db, marked, ground, cause, length - 1)
    }

    prove db.is_saved(ref)
  }
}

proof fn shaken_is_marked(db: State, marked: Entries, ref: Ref) {
  require db.is_in_order() and agrees_with_rows(marked, db) and shaking.hides_no_damage(marked)
  claim if db.is_shaken(ref) { marked.get(ref)?.standing == :shaken }

  prove every cause: Ref {
    every length: state.Length {
      if db.has_given_way(cause) and db.has_chain(ref, cause, length.links) {
        marked.get(ref)?.standing is some(:fallen | :withdrawn | :shaken)
      }
    }
  } by {
    damage_spreads(db, marked, ref, cause, length.links)
  }
}
