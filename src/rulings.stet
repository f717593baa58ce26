// Anyone challenges an assumption, and the architect rules on it.
import calls { Seen }
import server/backend { Tx, User }
import ../share/entries { Ref }
import ./log { Byline }
import ./records { Note, Remark, RemarkKind }
import ./state { State }

pub type Verdict = holds | is_false

pub data ShownRemark { kind: RemarkKind, note: Text, by: Byline }

// How much of an assumption's discussion the architect has read. Remarks are only ever added, so
// their count is enough to tell that it has changed.
pub data Hearing { number: Int, remark_count: Int }

pub fn shown_remarks(
  db: State,
  user: User,
  number: Int,
  start: Size,
  end: Size,
) -> List<ShownRemark> {
  db.remarks_on(user, number, start, end).map(remark => ShownRemark {
    kind: remark.kind,
    note: remark.note,
    by: log.byline(db, remark.signed),
  })
}

export mutation challenge(user: User, edit db: State, edit tx: Tx, number: Int, note: Note) {
  spec assumption = Ref.assumption(number)
  claim if (old db).is_in_order() {
    succeeds == ((old db).is_saved(assumption) and not (old db).has_fallen(assumption))
  }

  claim if succeeds and (old db).is_in_order() { not db.has_fallen(assumption) }

  if db.debate_on(user, number).standing() is :fallen {
    fail calls.invalid("The architect has already ruled that this is false.")
  }

  db.add_remark(number, Remark { kind: :challenge, note, signed: state.sign(tx) })
}

// A ruling answers every open challenge, so it's refused if there's one that hasn't been read.
export mutation rule(
  user: User,
  edit db: State,
  edit tx: Tx,
  seen: Seen<Hearing>,
  verdict: Verdict,
  note: Note,
) {
  claim if succeeds and (old db).is_in_order() {
    db.has_fallen(Ref.assumption(seen.value.number)) == (verdict is :is_false)
  }

  state.check_may_rule(tx)
  number = seen.value.number
  debate = db.debate_on(user, number)
  seen.check_unchanged(
    Hearing { number, remark_count: debate.remark_count },
    message: "Something new has been said about this. Read it, and then rule again.",
  )
  if verdict is :is_false and debate.standing() is :fallen {
    fail calls.invalid("This has already been ruled false.")
  }

  kind: RemarkKind = if verdict is :holds { :upheld } else { :ruled_false }
  db.add_remark(number, Remark { kind, note, signed: state.sign(tx) })
}
