// The rules that every change has to follow, whichever mutation makes it. A change that breaks one
// isn't saved, and each `proved require` shows that no mutation ever tries to.
//
// They're in the order of NOTES.md, and have its numbers. Its other rules are about what a caller
// is told, so they're claims on the queries and mutations, or tests of the page.
part of state

pub State is saved_state.Stored {
  keeps_members = true
  keeps_jobs = true
  staff_role = Role.architect.rank()  // The lowest rank for an export that takes `Staff`.

  fn rules(before: State, after: State, edit tx: Tx) {
    // A new table won't compile until it's listed here, so give it its rules below.
    State {
      names: _,
      departed: _,
      assumptions: _,
      remarks: _,
      decisions: _,
      wordings: _,
      withdrawals: _,
      confirmations: _,
    } = after

    only_architects_rule(before, after, edit tx)                  // 2
    nothing_is_edited_or_removed(before, after, edit tx)          // 3 and 4
    people_write_in_their_own_names(before, after, edit tx)       // 5
    no_names_look_alike(before, after, edit tx)                   // 5
    only_architects_name_others(before, after, edit tx)           // 5
    only_authors_restate_or_withdraw(before, after, edit tx)      // 6
    only_authors_confirm(before, after, edit tx)                  // 6
    decisions_stay_with_their_authors(before, after, edit tx)     // 6
    withdrawn_decisions_are_not_restated(before, after, edit tx)  // 7
    grounds_are_well_founded(before, after, edit tx)              // 8
    serials_follow_the_order_of_saving(before, after, edit tx)    // 10
    no_assumption_is_copied(before, after, edit tx)               // 15
    new_titles_can_be_read(before, after, edit tx)                // 15

    // An empty log has all of these, and the exports' claims rest on them. They prove rules 8 and
    // 9, and that the serials which rule 10 goes by never run ahead.
    if not tx.skips_proof {
      proved require if before.is_in_order() and before.is_grounded() { after.is_grounded() }
      proved require if before.is_in_order() { after.is_in_order() }
      proved require if before.is_next_serial_highest() { after.is_next_serial_highest() }
    }
  }

  // Rule 9. These are also checked of all the rows at a start, if another build may have saved
  // them.
  fn invariants(before: State, after: State, edit checks: saved_state.Checks) {
    State { remarks, decisions, wordings, confirmations, .. } = after
    no_gaps = wordings.all_changes(before.wordings, (key, _, _) => is_in_sequence(wordings, key))
      and remarks.all_changes(before.remarks, (key, _, _) => is_in_sequence(remarks, key))
      and confirmations.all_changes(
        before.confirmations,
        (key, _, _) => is_in_sequence(confirmations, key),
      )
    checks.guard_rule(
      "wordings, remarks and confirmations are numbered from 1, with no gap",
      no_gaps,
    )

    are_worded = decisions.all_changes(
      before.decisions,
      (number, _, _) => wordings.has((number, 1)),
    ) and wordings.all_changes(before.wordings, (key, _, _) => decisions.has(key.0))
    checks.guard_rule("each decision has a wording, and each wording a decision", are_worded)
  }
}

fn only_architects_rule(before: State, after: State, edit tx: Tx) {
  only_challenges =
    after.remarks.all_new_values(before.remarks, it => it.kind, it => it is :challenge)
  is_kept = tx.keeps_rule(
    "only an architect rules on an assumption",
    is_by_architect(tx) or only_challenges,
  )
  proved require is_kept
}

fn nothing_is_edited_or_removed(before: State, after: State, edit tx: Tx) {
  State { assumptions, remarks, wordings, withdrawals, confirmations, .. } = after
  only_adds = assumptions.all_old_rows(before.assumptions, _ => false)
    and remarks.all_old_rows(before.remarks, _ => false)
    and wordings.all_old_rows(before.wordings, _ => false)
    and withdrawals.all_old_rows(before.withdrawals, _ => false)
    and confirmations.all_old_rows(before.confirmations, _ => false)
  is_kept = tx.keeps_rule("nothing that's been written is edited or removed", only_adds)
  proved require is_kept
}

fn people_write_in_their_own_names(before: State, after: State, edit tx: Tx) {
  State { assumptions, remarks, decisions, wordings, withdrawals, confirmations, .. } = after
  is_signed = assumptions.all_new_values(before.assumptions, it => it.signed, it => is_own(it, tx))
    and remarks.all_new_values(before.remarks, it => it.signed, it => is_own(it, tx))
    and wordings.all_new_values(before.wordings, it => it.signed, it => is_own(it, tx))
    and withdrawals.all_new_values(before.withdrawals, it => it.signed, it => is_own(it, tx))
    and confirmations.all_new_values(before.confirmations, it => it.signed, it => is_own(it, tx))
    and decisions.all_new_values(before.decisions, it => it.author_id, it => it == tx.user_id)
  is_kept = tx.keeps_rule("nobody writes in someone else's name", is_signed)
  proved require is_kept
}

fn no_names_look_alike(before: State, after: State, edit tx: Tx) {
  are_distinct =
    after.names.all_new_values(before.names, it => it, it => after.count_named(it) <= 1)
  is_kept = tx.keeps_rule("nobody takes a name that looks like another's", are_distinct)
  proved require is_kept
}

fn only_architects_name_others(before: State, after: State, edit tx: Tx) {
  only_own_name = after.names.all_changes(before.names, (user_id, _, _) => user_id == tx.user_id)
  is_kept = tx.keeps_rule(
    "only an architect can set someone else's name",
    is_by_architect(tx) or only_own_name,
  )
  proved require is_kept
}

// This goes by the authors after the change, since a first wording is saved along with its
// decision, which had no author before.
fn only_authors_restate_or_withdraw(before: State, after: State, edit tx: Tx) {
  State { wordings, withdrawals, .. } = after
  are_own = wordings.all_changes(before.wordings, (key, _, _) => after.is_by_author(key.0, tx))
    and withdrawals.all_changes(before.withdrawals, (key, _, _) => after.is_by_author(key, tx))
  is_kept = tx.keeps_rule("only its author restates or withdraws a decision", are_own)
  proved require is_kept
}

// This goes by the authors before the change, since only a decision that was already there can be
// to recheck. So a change can't confirm a decision as it records it or takes it over.
fn only_authors_confirm(before: State, after: State, edit tx: Tx) {
  are_own = after.confirmations.all_changes(
    before.confirmations,
    (key, _, _) => before.is_by_author(key.0, tx),
  )
  is_kept = tx.keeps_rule("only its author confirms a decision", are_own)
  proved require is_kept
}

fn decisions_stay_with_their_authors(before: State, after: State, edit tx: Tx) {
  only_orphans = after.decisions.all_changes(before.decisions, (_, old_row, new_row) => {
    previous = old_row else return true
    new_row is not none and before.departed.has(previous.author_id)
  })

  nobody_left = after.departed.all_changes(before.departed, (_, _, _) => false)
  is_kept = tx.keeps_rule(
    "a decision stays its author's until an architect says they've left",
    only_orphans and (is_by_architect(tx) or nobody_left),
  )
  proved require is_kept
}

fn withdrawn_decisions_are_not_restated(before: State, after: State, edit tx: Tx) {
  are_in_force =
    after.wordings.all_changes(before.wordings, (key, _, _) => not before.withdrawals.has(key.0))
  is_kept = tx.keeps_rule("a withdrawn decision isn't restated", are_in_force)
  proved require is_kept
}

// This is only the guard. The proof is about the whole log, so it's at the end of `rules`.
fn grounds_are_well_founded(before: State, after: State, edit tx: Tx) {
  are_founded =
    after.wordings.all_changes(before.wordings, (key, _, _) => after.is_well_founded(key.0))
  tx.guard_rule("a decision rests on what's in the log, and never on itself", are_founded)
}

fn serials_follow_the_order_of_saving(before: State, after: State, edit tx: Tx) {
  next = before.next_serial()
  are_next = after.wordings.all_new_values(before.wordings, it => it.serial, it => it == next)
    and after.confirmations.all_new_values(before.confirmations, it => it.serial, it => it == next)
  is_kept = tx.keeps_rule("serials follow the order of saving", are_next)
  proved require is_kept
}

fn no_assumption_is_copied(before: State, after: State, edit tx: Tx) {
  are_new = after.assumptions.all_new_values(
    before.assumptions,
    it => it.title,
    it => after.count_titled(it) <= 1,
  )
  is_kept = tx.keeps_rule("no new assumption counts as the same as another", are_new)
  proved require is_kept
}

fn new_titles_can_be_read(before: State, after: State, edit tx: Tx) {
  of_assumptions = after.assumptions.all_new_values(
    before.assumptions,
    it => it.title,
    it => titles.is_readable(it),
  )
  of_decisions = after.wordings.all_changes(before.wordings, (key, _, new_row) => {
    title = new_row?.statement.title else return true
    titles.is_readable(title) or before.current_title(key.0) == title
  })

  is_kept = tx.keeps_rule("a new title can be read", of_assumptions and of_decisions)
  proved require is_kept
}

// ## What the rules ask

fn is_by_architect(tx: Tx) -> Bool { tx.role >= Role.architect.rank() }

fn State.is_by_author(self, number: Int, tx: Tx) -> Bool {
  @decisions.get(number)?.author_id == tx.user_id
}

fn is_own(signed: Signature, tx: Tx) -> Bool {
  signed.user_id == tx.user_id and signed.at == tx.now
}

fn State.current_title(self, number: Int) -> Title? {
  @wordings.read((number, @wordings.count_under(number)), it => it.statement.title)
}

fn State.is_well_founded(self, number: Int) -> Bool {
  // Wordings come in order, so each decision is left with the grounds of its latest.
  var downward = Map<Ref, List<Ref>>()
  for row in @wordings.all() {
    downward[Ref.decision(row.key().0)] = row.read(it => it.statement.grounds)
  }

  decision = Ref.decision(number)
  grounds = downward.get(decision) else return false
  grounds.all(ground => @has_entry(ground)) and not links.follow(downward, grounds).has(decision)
}

fn State.has_entry(self, ref: Ref) -> Bool {
  match ref.kind {
    :assumption => @assumptions.has(ref.number)
    :decision => @decisions.has(ref.number)
  }
}
