// All that the screens say of one decision.
part of decisions

pub data ShownWording { statement: Statement, note: Text, by: Byline }

// A decision's own screen, its restate form and its "Still right" form all draw from this, so that
// they can share their views.
pub data DecisionPage {
  // How it stands and is worded now.
  entry: Entry,
  recorded: Byline,
  statement: Statement,
  grounds: List<Entry>,

  // Why it needs another look, and what's built on it.
  changed_grounds: List<ChangedGround>,
  under_changed_grounds: List<Entry>,
  reasons: List<Reason>,
  reasons_span: Span,
  built_on_it: List<Dependent>,

  // Its history, oldest first, which only its own screen shows.
  wordings: List<ShownWording>,
  wordings_span: Span,
  earlier_statement: Statement?,  // What the first of those wordings replaced.
  confirmations: List<ShownConfirmation>,
  confirmations_span: Span,
  withdrawal: Downfall?,

  // What the caller would be deciding on, if they withdrew it or confirmed it.
  stakes: Stakes,
  recheck: Recheck,
  also: AlsoConfirm,

  // Which buttons they're offered.
  may_confirm: Bool,
  may_revise: Bool,
  may_take_over: Bool,
}

// Only the "Still right" form passes `with_also`. For the others `also` is left empty, since
// filling it takes a search of the log.
export query one(
  user: User,
  db: State,
  number: Int,
  reasons_page: Int = 1,
  wordings_page: Int = 1,
  confirmations_page: Int = 1,
  with_also: Bool = false,
) -> DecisionPage {
  // Nobody who's signed in is refused it, whoever wrote it and however it stands.
  claim if db.is_in_order() and db.is_grounded() { succeeds == db.is_saved(Ref.decision(number)) }

  claim if succeeds and db.is_in_order() {
    is_standing_of(result.entry.standing, db, Ref.decision(number))
  }

  claim if succeeds and db.is_in_order() {
    result.entry.is_to_recheck() == db.is_to_recheck(Ref.decision(number))
  }

  // What an author would confirm is every changed ground, and they're sent each one's latest words.
  claim if succeeds and db.is_in_order() { db.are_changes_under(result.recheck.changes, number) }
  claim if succeeds {
    changes = result.recheck.changes
    result.changed_grounds.size == changes.size and every i in 0..changes.size {
      db.saved_wording(changes[i].number, changes[i].current)?.statement
        == result.changed_grounds[i].now
    }
  }

  // Nobody is told that a decision is shaken without being told why.
  claim if succeeds and db.is_in_order() {
    result.reasons.is_empty() != db.is_shaken(Ref.decision(number))
  }

  // No cause is missing from the trails, and the page that's asked for has a real chain for each of
  // its share of them.
  claim if succeeds and result.entry.standing is :shaken {
    now = log.snapshot(db, user)
    (all, span) = (now.trails_under(result.entry.ref), result.reasons_span)
    log.misses_no_cause(now.entries, result.entry.grounds, all)
      and (every trail in all { result.entry.grounds.has(trail.ground) })
      and span == paging.from_first(all.size, reasons_page)
      and log.spells_out(now.entries, all[span.start..span.end], result.reasons.map(it => it.chain))
  }

  // The pages share out every wording that was ever saved, and no other.
  claim if succeeds and db.is_in_order() {
    span = result.wordings_span
    span == paging.from_last(span.total, wordings_page) and every version: Int {
      (db.saved_wording(number, version) is not none) == (1 <= version <= span.total)
    }
  }

  // Whoever asks for a page is sent all of its share, in order and as they were saved.
  claim if succeeds {
    span = result.wordings_span
    result.wordings.size == span.end - span.start and every i in 0..result.wordings.size {
      db.saved_wording(number, span.start + i + 1) is some(saved)
        and result.wordings[i] == ShownWording {
          statement: saved.statement,
          note: saved.note,
          by: Byline { name: db.name_of(saved.signed.user_id), at: saved.signed.at },
        }
    }
  }

  claim if succeeds {
    db.saved_wording(number, result.wordings_span.total)?.statement == result.statement
  }

  snapshot = log.snapshot(db, user)
  entry = snapshot.entry(Ref.decision(number))
  first = db.wording(user, number, 1) else panic("each decision has a wording")
  (reasons, reasons_span) = page_of_reasons(db, user, snapshot, entry, reasons_page)
  proof log.shaken_has_a_trail(db, snapshot.entries, entry, snapshot.trails_under(entry.ref))
  (wordings, wordings_span) = page_of_wordings(db, user, number, wordings_page)
  (confirmations, confirmations_span) = page_of_confirmations(db, user, number, confirmations_page)
  recheck = rechecks.recheck(db, user, number)
  changed_grounds = recheck.changes.map(it => rechecks.spell_out(db, user, it))
  also = if with_also { rechecks.also_confirm(db, user, snapshot, recheck) } else { AlsoConfirm {} }

  DecisionPage {
    entry,
    recorded: log.byline(db, first.signed),
    statement: db.current_wording(user, number).statement,
    grounds: entry.grounds.map(ground => snapshot.entry(ground)),
    under_changed_grounds: rechecks.entries_under(snapshot, changed_grounds),
    changed_grounds,
    reasons,
    reasons_span,
    built_on_it: snapshot.built_on(entry.ref),
    wordings,
    wordings_span,
    earlier_statement: db.wording(user, number, wordings_span.start)?.statement,
    confirmations,
    confirmations_span,
    withdrawal: downfall(db, user, entry),
    stakes: stakes(db, user, snapshot, number),
    recheck,
    also,
    may_confirm: db.may_confirm(user.id, entry),
    may_revise: db.may_revise(user.id, number),
    may_take_over: db.may_take_over(number),
  }
}

fn page_of_reasons(
  db: State,
  user: User,
  snapshot: Snapshot,
  entry: Entry,
  page: Int,
) -> (List<Reason>, Span) {
  trails = snapshot.trails_under(entry.ref)
  span = paging.from_first(trails.size, page)
  (with_causes(db, user, snapshot.chains_along(trails[span.start..span.end])), span)
}

fn page_of_wordings(db: State, user: User, number: Int, page: Int) -> (List<ShownWording>, Span) {
  span = paging.from_last(db.count_wordings(user, number), page)
  shown = db.wordings_of(user, number, span.start, span.end).map(saved => ShownWording {
    statement: saved.statement,
    note: saved.note,
    by: log.byline(db, saved.signed),
  })

  (shown, span)
}

fn page_of_confirmations(
  db: State,
  user: User,
  number: Int,
  page: Int,
) -> (List<ShownConfirmation>, Span) {
  span = paging.from_last(db.count_confirmations(user, number), page)
  saved = db.confirmations_of(user, number, span.start, span.end)
  (saved.map(it => rechecks.shown_confirmation(db, user, it)), span)
}
