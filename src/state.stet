// What the server saves. Rows are held in memory, and each change is synced to disk before the
// reply is sent. rules.stet says which changes are allowed, and access.stet who may see what.
part access
part changes
part meaning
part names
part numbering
part proofs/circles
part rules
part unseen

import calls
import server/backend { User }
import server/members
import server/saved_state { Tx }
import server/store
import ../share/entries { Entry, Ref, Standing }
import ./links
import ./naming
import ./records {
  Assumption, Confirmation, Decision, Remark, Signature, Title, Turn, UserName, Withdrawal, Wording,
  WordingRef,
}
import ./roles { Role }
import ./titles

// The tables are private, so other modules can only read the log through access.stet.
pub type State {
  // By user id. Show these to others, and not email addresses.
  names: store.Table<Text, UserName, store.InMemory, NameIndexes> = store.Table(),
  departed: store.Table<Text, Moment> = store.Table(),  // when each disabled account was disabled
  // by number
  assumptions: store.Table<Int, Assumption, store.InMemory, AssumptionIndexes> = store.Table(),
  remarks: store.Table<(Int, Int), Remark> = store.Table(),  // by assumption, and then in order
  decisions: store.Table<Int, Decision> = store.Table(),  // by number
  wordings: store.Table<(Int, Int), Wording> = store.Table(),  // by decision, and then in order
  withdrawals: store.Table<Int, Withdrawal> = store.Table(),  // by decision
  confirmations: store.Table<(Int, Int), Confirmation> = store.Table(),  // keyed like wordings
}

pub State is store.Tables

// The index isn't unique, or a server wouldn't start if its log already had copies.
data AssumptionIndexes { gist: store.Index<Text> }

AssumptionIndexes is store.Indexes<Int, Assumption> {
  fn add_keys(edit self, _number: Int, assumption: Assumption) {
    @gist.add(titles.gist_of(assumption.title))
  }
}

fn State.count_titled(self, title: Str) -> Int {
  @assumptions.count_by(it => it.gist, titles.gist_of(title))
}

pub const database = saved_state.Database<State>.new()

// Users sign in with an email address that they've shown is theirs. Their session is in a cookie.
pub const store_options: saved_state.Options = saved_state.Options {
  members: members.Options {
    token_transport: :cookie,
    names: :confirmed_emails,
    // So that an architect who leaves can be removed by another.
    top_role: Role.architect.rank(),
  },
}

pub fn State.set_departed(edit self, user_id: Str, since: Moment?) {
  if since is some(moment) { @departed.put(user_id, moment) } else { @departed.remove(user_id) }
}

// ## Adding to the log

pub fn sign(tx: Tx) -> Signature { Signature { user_id: tx.user_id, at: tx.now } }

pub fn State.add_assumption(edit self, take assumption: Assumption) -> Ref {
  number = @assumptions.size() + 1
  @assumptions.insert(number, assumption)
  Ref.assumption(number)
}

pub fn State.add_remark(edit self, number: Int, take remark: Remark) {
  claim if (old remark).kind is :challenge and @has_fallen(Ref.assumption(number)) {
    (old self).has_fallen(Ref.assumption(number))
  }

  @remarks.insert((number, @remarks.count_under(number) + 1), remark)
  prove every place: Int {
    (old self).saved_remark(number, place) is none
      or (old self).saved_remark(number, place) == @saved_remark(number, place)
  }
}

pub fn State.add_decision(edit self, take first: Wording) -> Ref {
  claim if (old self).is_in_order() { @saved_wording(result.number, 1) == old first }
  claim if (old self).is_grounded()
      and (every ground in (old first).statement.grounds { (old self).is_saved(ground) }) {
    @is_grounded()
  }

  claim if (old self).is_next_serial_highest() and (old first).serial == (old self).next_serial() {
    not @has_changed_ground(result)
  }

  number = @decisions.size() + 1
  proof nothing_reaches_a_new_entry(self, Ref.decision(number))
  if @withdrawals.has(number) { panic("a decision was withdrawn before it was recorded") }
  @decisions.insert(number, Decision { author_id: first.signed.user_id })
  @add_wording(number, first)
  Ref.decision(number)
}

pub fn State.add_wording(edit self, number: Int, take wording: Wording) {
  spec decision = Ref.decision(number)
  spec grounds = (old wording).statement.grounds
  claim @latest_wording(number) == old wording
  claim @latest_grounds(decision) == grounds
  claim if (old self).is_grounded()
      and (every ground in grounds {
        (old self).is_saved(ground) and not (old self).reaches(ground, decision)
      }) {
    @is_grounded()
  }

  claim if (old self).is_in_order()
      and (old self).is_next_serial_highest()
      and (old self).is_saved(decision)
      and (old wording).serial == (old self).next_serial() {
    @is_last_word(number)
  }

  @wordings.insert((number, @wordings.count_under(number) + 1), wording)
  prove every ref: Ref {
    ref == decision or @latest_grounds(ref) == (old self).latest_grounds(ref)
  }

  prove every other: Int {
    other == number or @latest_wording(other) == (old self).latest_wording(other)
  }

  proof safe_move_closes_no_circle(old @wordings, @wordings, decision)
}

pub fn State.add_withdrawal(edit self, number: Int, take withdrawal: Withdrawal) {
  @withdrawals.insert(number, withdrawal)
}

// Each decision, by its number, gets its own.
pub fn State.add_confirmations(edit self, added: Map<Int, Confirmation>) {
  claim @differs_only_in_confirmations(old self)
  claim every number: Int { @has_gained(old self, number, added.get(number)) }
  claim @confirmations.count_in(:all) == (old @confirmations).count_in(:all) + added.size

  for number, confirmation in added {
    invariant @differs_only_in_confirmations(old self)
    invariant every other: Int {
      @has_gained(old self, other, if _rest.has(other) { none } else { added.get(other) })
    }

    invariant @confirmations.count_in(:all) + _rest.size()
      == (old @confirmations).count_in(:all) + added.size

    @confirmations.insert((number, @confirmations.count_under(number) + 1), confirmation)
  }
}

// The decision has the confirmations that it had before, followed by any that was `added`.
spec fn State.has_gained(self, before: State, number: Int, added: Confirmation?) -> Bool {
  count = before.times_confirmed(number)
  @times_confirmed(number) == count + (if added is none { 0 } else { 1 })
    and (added is none or count < Int.max_value())
    and every place: Int {
      (was, now) = (before.confirmations.row((number, place)), @confirmations.row((number, place)))
      if added is not none and place == count + 1 {
        was is none and now == added
      } else {
        now == was
      }
    }
}

pub fn State.set_author(edit self, number: Int, author_id: Str) {
  @decisions.put(number, Decision { author_id })
}
