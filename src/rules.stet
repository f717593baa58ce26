// The rules that every change has to follow, whichever mutation makes it. A change that breaks one
// isn't saved, and each `proved require` shows that no mutation ever tries to.
part of state

pub State is saved_state.Stored {
  keeps_members = true
  keeps_jobs = true
  staff_role = Role.architect.rank()  // The lowest rank for an export that takes `Staff`.

  fn rules(before: State, after: State, edit tx: Tx) {
    // A new table won't compile until it's listed here.
    State {
      names,
      departed,
      assumptions,
      remarks,
      decisions,
      wordings,
      withdrawals,
      confirmations,
    } = after

    by_architect = tx.role >= Role.architect.rank()

    only_own_name = names.all_changes(before.names, (member_id, _, _) => member_id == tx.user_id)
    kept_own_names =
      tx.keeps_rule("only an architect can set someone else's name", by_architect or only_own_name)
    proved require kept_own_names

    are_distinct = names.all_new_values(before.names, it => it, it => after.count_named(it) <= 1)
    kept_names = tx.keeps_rule("nobody takes a name that looks like another's", are_distinct)
    proved require kept_names

    no_copies = assumptions.all_new_values(
      before.assumptions,
      it => it.title,
      it => after.count_titled(it) <= 1,
    )
    kept_originals = tx.keeps_rule("no new assumption counts as the same as another", no_copies)
    proved require kept_originals

    are_readable = assumptions.all_new_values(
      before.assumptions,
      it => it.title,
      it => titles.is_readable(it),
    )
      and wordings.all_changes(before.wordings, (key, _, new_row) => {
        title = new_row?.statement.title else return true
        titles.is_readable(title) or before.current_title(key.0) == title
      })

    kept_titles = tx.keeps_rule("a new title can be read", are_readable)
    proved require kept_titles

    only_challenges = remarks.all_new_values(before.remarks, it => it.kind, it => it is :challenge)
    kept_rulings =
      tx.keeps_rule("only an architect rules on an assumption", by_architect or only_challenges)
    proved require kept_rulings

    only_adds = assumptions.all_old_rows(before.assumptions, _ => false)
      and remarks.all_old_rows(before.remarks, _ => false)
      and wordings.all_old_rows(before.wordings, _ => false)
      and withdrawals.all_old_rows(before.withdrawals, _ => false)
      and confirmations.all_old_rows(before.confirmations, _ => false)
    kept_history = tx.keeps_rule("nothing that's been written is edited or removed", only_adds)
    proved require kept_history

    is_signed = assumptions.all_new_values(
      before.assumptions,
      it => it.signed,
      it => is_own(it, tx),
    )
      and remarks.all_new_values(before.remarks, it => it.signed, it => is_own(it, tx))
      and wordings.all_new_values(before.wordings, it => it.signed, it => is_own(it, tx))
      and withdrawals.all_new_values(before.withdrawals, it => it.signed, it => is_own(it, tx))
      and confirmations.all_new_values(before.confirmations, it => it.signed, it => is_own(it, tx))
      and decisions.all_new_values(before.decisions, it => it.author_id, it => it == tx.user_id)
    kept_signatures = tx.keeps_rule("nobody writes in someone else's name", is_signed)
    proved require kept_signatures

    by_author = wordings.all_changes(
      before.wordings,
      (key, _, _) => decisions.get(key.0)?.author_id == tx.user_id,
    )
      and withdrawals.all_changes(
        before.withdrawals,
        (number, _, _) => decisions.get(number)?.author_id == tx.user_id,
      )
    kept_authors = tx.keeps_rule("only its author restates or withdraws a decision", by_author)
    proved require kept_authors

    confirmed_by_author = confirmations.all_changes(
      before.confirmations,
      (key, _, _) => before.decisions.get(key.0)?.author_id == tx.user_id,
    )
    kept_confirmers = tx.keeps_rule("only its author confirms a decision", confirmed_by_author)
    proved require kept_confirmers

    only_orphans = decisions.all_changes(before.decisions, (_, old_row, new_row) => {
      previous = old_row else return true
      new_row is not none and before.departed.has(previous.author_id)
    })

    nobody_left = departed.all_changes(before.departed, (_, _, _) => false)
    kept_decisions = tx.keeps_rule(
      "a decision stays its author's until an architect says they've left",
      only_orphans and (by_architect or nobody_left),
    )
    proved require kept_decisions

    stays_withdrawn =
      wordings.all_changes(before.wordings, (key, _, _) => not before.withdrawals.has(key.0))
    kept_withdrawals = tx.keeps_rule("a withdrawn decision isn't restated", stays_withdrawn)
    proved require kept_withdrawals

    next = before.next_serial()
    are_next = wordings.all_new_values(before.wordings, it => it.serial, it => it == next)
      and confirmations.all_new_values(before.confirmations, it => it.serial, it => it == next)
    kept_serials = tx.keeps_rule("serials follow the order of saving", are_next)
    proved require kept_serials

    is_well_founded =
      wordings.all_changes(before.wordings, (key, _, _) => after.is_well_founded(key.0))
    tx.guard_rule("a decision rests on what's in the log, and never on itself", is_well_founded)

    // An empty log has all of these, and the exports' claims rest on them.
    if not tx.skips_proof {
      proved require if before.is_in_order() { after.is_in_order() }
      proved require if before.is_in_order() and before.is_grounded() { after.is_grounded() }
      proved require if before.is_next_serial_highest() { after.is_next_serial_highest() }
    }
  }

  // These are also checked of all the rows at a start, if another build may have saved them.
  fn invariants(before: State, after: State, edit checks: saved_state.Checks) {
    State { remarks, decisions, wordings, confirmations, .. } = after
    no_gaps = wordings.all_changes(before.wordings, (key, _, _) => is_in_sequence(wordings, key))
      and remarks.all_changes(before.remarks, (key, _, _) => is_in_sequence(remarks, key))
      and confirmations.all_changes(
        before.confirmations,
        (key, _, _) => is_in_sequence(confirmations, key),
      )
    checks.guard_rule(
      "wordings, remarks and confirmations are numbered from 1, with no gap",
      no_gaps,
    )

    are_worded = decisions.all_changes(
      before.decisions,
      (number, _, _) => wordings.has((number, 1)),
    ) and wordings.all_changes(before.wordings, (key, _, _) => decisions.has(key.0))
    checks.guard_rule("each decision has a wording, and each wording a decision", are_worded)
  }
}

fn is_own(signed: Signature, tx: Tx) -> Bool {
  signed.user_id == tx.user_id and signed.at == tx.now
}

fn State.current_title(self, number: Int) -> Title? {
  @wordings.read((number, @wordings.count_under(number)), it => it.statement.title)
}

fn State.is_well_founded(self, number: Int) -> Bool {
  // Wordings come in order, so each decision is left with the grounds of its latest.
  var downward = Map<Ref, List<Ref>>()
  for row in @wordings.all() {
    downward[Ref.decision(row.key().0)] = row.read(it => it.statement.grounds)
  }

  decision = Ref.decision(number)
  grounds = downward.get(decision) else return false
  grounds.all(ground => @has_entry(ground)) and not links.follow(downward, grounds).has(decision)
}

fn State.has_entry(self, ref: Ref) -> Bool {
  match ref.kind {
    :assumption => @assumptions.has(ref.number)
    :decision => @decisions.has(ref.number)
  }
}
