// The inductions that show that no new wording closes a circle.
part of state

proof fn this_reaches(wordings: Wordings, from: Ref, to: Ref, length: Length) {
  claim if has_chain(wordings, from, to, length.links) { reaches_in(wordings, from, to) }
}

proof fn reaches_through(wordings: Wordings, from: Ref, ground: Ref, to: Ref) {
  claim if grounds_in(wordings, from).has(ground) and reaches_in(wordings, ground, to) {
    reaches_in(wordings, from, to)
  }

  prove every rest: Length {
    if grounds_in(wordings, from).has(ground) and has_chain(wordings, ground, to, rest.links) {
      reaches_in(wordings, from, to)
    }
  } by {
    this_reaches(wordings, from, to, Length { links: max(rest.links, 0) + 1 })
  }
}

// Only one decision's grounds have changed, and none of its new ones was built on it.
spec fn is_safe_move(was: Wordings, now: Wordings, moved: Ref) -> Bool {
  (every ref: Ref { ref == moved or grounds_in(now, ref) == grounds_in(was, ref) })
    and (every ground in grounds_in(now, moved) { not reaches_in(was, ground, moved) })
}

// A new link leads out of what was built on the moved decision, and nothing leads back in. So a
// chain can only be new if it starts inside and ends outside, which no circle does.
proof fn chain_is_old(was: Wordings, now: Wordings, moved: Ref, from: Ref, to: Ref, length: Int) {
  require is_safe_move(was, now, moved)
  claim if has_chain(now, from, to, length) { is_old_or_leaves(was, moved, from, to) }

  if length > 0 {
    prove every ground in grounds_in(now, from) {
      if has_chain(now, ground, to, length - 1) { is_old_or_leaves(was, moved, from, to) }
    } by {
      chain_is_old(was, now, moved, ground, to, length - 1)
      reaches_through(was, from, ground, to)
      reaches_through(was, from, ground, moved)  // No link leads in from outside.
    }
  }
}

spec fn is_old_or_leaves(was: Wordings, moved: Ref, from: Ref, to: Ref) -> Bool {
  if reaches_in(was, from, moved) == reaches_in(was, to, moved) {
    reaches_in(was, from, to)
  } else {
    reaches_in(was, from, moved)
  }
}

proof fn safe_move_closes_no_circle(was: Wordings, now: Wordings, moved: Ref) {
  claim if has_no_circle(was) and is_safe_move(was, now, moved) { has_no_circle(now) }

  if has_no_circle(was) and is_safe_move(was, now, moved) {
    prove every ref: Ref {
      every ground in grounds_in(now, ref) {
        every length: Length { not has_chain(now, ground, ref, length.links) }
      }
    } by {
      chain_is_old(was, now, moved, ground, ref, length.links)
      reaches_through(was, ref, ground, moved)
    }
  }
}

// ## Why no new ground was built on the decision

proof fn chain_ends_in_the_log(db: State, from: Ref, to: Ref, length: Int) {
  require db.is_grounded() and db.is_saved(from)
  claim if db.has_chain(from, to, length) { db.is_saved(to) }

  if length > 0 {
    prove every ground in db.latest_grounds(from) {
      if db.has_chain(ground, to, length - 1) { db.is_saved(to) }
    } by {
      chain_ends_in_the_log(db, ground, to, length - 1)
    }
  }
}

proof fn nothing_reaches_a_new_entry(db: State, new_entry: Ref) {
  claim every from: Ref {
    if db.is_grounded() and db.is_saved(from) and not db.is_saved(new_entry) {
      not db.reaches(from, new_entry)
    }
  } by {
    prove every length: Length { not db.has_chain(from, new_entry, length.links) } by {
      chain_ends_in_the_log(db, from, new_entry, length.links)
    }
  }
}

pub spec fn State.is_all_built_on(self, above: [Ref], base: Ref) -> Bool {
  above.has(base) and every ref: Ref {
    every ground in @latest_grounds(ref) {
      if above.has(ground) { above.has(ref) }
    }
  }
}

proof fn chain_starts_above(db: State, above: [Ref], from: Ref, base: Ref, length: Int) {
  require db.is_all_built_on(above, base)
  claim if db.has_chain(from, base, length) { above.has(from) }

  if length > 0 {
    prove every ground in db.latest_grounds(from) {
      if db.has_chain(ground, base, length - 1) { above.has(ground) }
    } by {
      chain_starts_above(db, above, ground, base, length - 1)
    }
  }
}

pub proof fn nothing_else_reaches(db: State, above: [Ref], base: Ref) {
  claim every from: Ref {
    if db.is_all_built_on(above, base) and not above.has(from) { not db.reaches(from, base) }
  } by {
    prove every length: Length { not db.has_chain(from, base, length.links) } by {
      chain_starts_above(db, above, from, base, length.links)
    }
  }
}
