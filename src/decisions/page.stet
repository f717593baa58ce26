// All that the screens say of one decision.
part of decisions

pub data ShownWording { statement: Statement, note: Text, by: Byline }

pub data DecisionPage {
  entry: Entry,
  recorded: Byline,
  statement: Statement,
  grounds: List<Entry>,
  changed_grounds: List<ChangedGround>,
  under_changed_grounds: List<Entry>,
  reasons: List<Reason>,
  reasons_span: Span,
  built_on_it: List<Dependent>,
  wordings: List<ShownWording>,  // Oldest first.
  wordings_span: Span,
  earlier_statement: Statement?,           // What the first of those wordings replaced.
  confirmations: List<ShownConfirmation>,  // Oldest first.
  confirmations_span: Span,
  withdrawal: Downfall?,
  stakes: Stakes,
  recheck: Recheck,
  also: AlsoConfirm,  // It's empty unless it was asked for.
  may_confirm: Bool,
  may_revise: Bool,
  may_take_over: Bool,
}

export query one(
  user: User,
  db: State,
  number: Int,
  reasons_page: Int = 1,
  wordings_page: Int = 1,
  confirmations_page: Int = 1,
  with_also: Bool = false,
) -> DecisionPage {
  // Nobody who's signed in is refused it, whoever wrote it and however it stands.
  claim if db.is_in_order() and db.is_grounded() { succeeds == db.is_saved(Ref.decision(number)) }

  claim if succeeds and db.is_in_order() {
    is_standing_of(result.entry.standing, db, Ref.decision(number))
  }

  claim if succeeds and db.is_in_order() {
    result.entry.is_to_recheck() == db.is_to_recheck(Ref.decision(number))
  }

  // What an author would confirm is every changed ground, and they're sent each one's latest words.
  claim if succeeds and db.is_in_order() { db.are_changes_under(result.recheck.changes, number) }
  claim if succeeds {
    changes = result.recheck.changes
    result.changed_grounds.size == changes.size and every i in 0..changes.size {
      db.saved_wording(changes[i].number, changes[i].current)?.statement
        == result.changed_grounds[i].now
    }
  }

  // Nobody is told that a decision is shaken without being told why.
  claim if succeeds and db.is_in_order() {
    result.reasons.is_empty() != db.is_shaken(Ref.decision(number))
  }

  // No cause is missing from the trails, and the page that's asked for has a real chain for each of
  // its share of them.
  claim if succeeds and result.entry.standing is :shaken {
    now = log.snapshot(db, user)
    (all, span) = (now.trails_under(result.entry.ref), result.reasons_span)
    log.misses_no_cause(now.entries, result.entry.grounds, all)
      and (every trail in all { result.entry.grounds.has(trail.ground) })
      and span == paging.from_first(all.size, reasons_page)
      and log.spells_out(now.entries, all[span.start..span.end], result.reasons.map(it => it.chain))
  }

  // The pages share out every wording that was ever saved, and no other.
  claim if succeeds and db.is_in_order() {
    span = result.wordings_span
    span == paging.from_last(span.total, wordings_page) and every version: Int {
      (db.saved_wording(number, version) is not none) == (1 <= version <= span.total)
    }
  }

  // Whoever asks for a page is sent all of its share, in order and as they were saved.
  claim if succeeds {
    span = result.wordings_span
    result.wordings.size == span.end - span.start and every i in 0..result.wordings.size {
      db.saved_wording(number, span.start + i + 1) is some(saved)
        and result.wordings[i] == ShownWording {
          statement: saved.statement,
          note: saved.note,
          by: Byline { name: db.name_of(saved.signed.user_id), at: saved.signed.at },
        }
    }
  }

  claim if succeeds {
    db.saved_wording(number, result.wordings_span.total)?.statement == result.statement
  }

  snapshot = log.snapshot(db, user)
  entry = snapshot.entry(Ref.decision(number))
  current = db.current_wording(user, number)
  first = db.wording(user, number, 1) else panic("each decision has a wording")
  wordings_span = paging.from_last(db.count_wordings(user, number), wordings_page)
  wordings = db.wordings_of(user, number, wordings_span.start, wordings_span.end)
    .map(wording => ShownWording {
      statement: wording.statement,
      note: wording.note,
      by: log.byline(db, wording.signed),
    })

  trails = snapshot.trails_under(entry.ref)
  proof log.shaken_has_a_trail(db, snapshot.entries, entry, trails)
  reasons_span = paging.from_first(trails.size, reasons_page)
  chains = snapshot.chains_along(trails[reasons_span.start..reasons_span.end])

  recheck = rechecks.recheck(db, user, number)
  changed_grounds = recheck.changes.map(it => rechecks.spell_out(db, user, it))
  confirmations_span = paging.from_last(db.count_confirmations(user, number), confirmations_page)
  confirmations =
    db.confirmations_of(user, number, confirmations_span.start, confirmations_span.end)

  DecisionPage {
    entry,
    recorded: log.byline(db, first.signed),
    statement: current.statement,
    grounds: entry.grounds.map(ground => snapshot.entry(ground)),
    under_changed_grounds: rechecks.entries_under(snapshot, changed_grounds),
    changed_grounds,
    reasons: with_causes(db, user, chains),
    reasons_span,
    built_on_it: snapshot.built_on(entry.ref),
    wordings,
    wordings_span,
    earlier_statement: db.wording(user, number, wordings_span.start)?.statement,
    confirmations: confirmations.map(it => rechecks.shown_confirmation(db, user, it)),
    confirmations_span,
    withdrawal: downfall(db, user, entry),
    stakes: stakes(db, user, snapshot, number),
    also: if with_also {
      rechecks.also_confirm(db, user, snapshot, recheck)
    } else {
      AlsoConfirm {}
    },
    recheck,
    may_confirm: db.may_confirm(user.id, entry),
    may_revise: db.may_revise(user.id, number),
    may_take_over: db.may_take_over(number),
  }
}
