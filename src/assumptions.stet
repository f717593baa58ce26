// Recording assumptions, and reading them.
import calls
import fields
import server/backend { Tx, User }
import ../share/entries { Entry, Ref, Standing }
import ./log { Byline, Dependent }
import ./paging { Span }
import ./records { Assumption, Prose, Title }
import ./rulings { ShownRemark }
import ./state { State }
import ./titles

pub data AssumptionRow {
  number: Int,
  label: Text,
  title: Text,
  standing: Standing,
  resting_on_it: Int,
  author: Text,
}

pub AssumptionRow is fields.Fields

export query list(user: User, db: State) -> List<AssumptionRow> {
  snapshot = log.snapshot(db, user)
  snapshot.all(:assumption).map(entry => AssumptionRow {
    number: entry.ref.number,
    label: entry.ref.label(),
    title: entry.title,
    standing: entry.standing,
    resting_on_it: snapshot.count_resting_on(entry.ref),
    author: entry.author,
  })
}

pub data AssumptionPage {
  entry: Entry,
  background: Text,
  recorded: Byline,
  remarks: List<ShownRemark>,  // Oldest first.
  remarks_span: Span,
  open_challenges: Size,
  built_on_it: List<Dependent>,
  may_rule: Bool,
}

export query one(user: User, db: State, number: Int, remarks_page: Int = 1) -> AssumptionPage {
  saved = db.assumption(user, number)
  snapshot = log.snapshot(db, user)
  debate = db.debate_on(user, number)
  span = paging.from_last(debate.remark_count, remarks_page)
  AssumptionPage {
    entry: snapshot.entry(Ref.assumption(number)),
    background: saved.background,
    recorded: log.byline(db, saved.signed),
    remarks: rulings.shown_remarks(db, user, number, span.start, span.end),
    remarks_span: span,
    open_challenges: debate.open_challenges,
    built_on_it: snapshot.built_on(Ref.assumption(number)),
    may_rule: state.is_architect(user),
  }
}

export mutation record(
  user: User,
  edit db: State,
  edit tx: Tx,
  title: Title,
  background: Prose,
) -> Ref {
  titles.check_readable(title)

  // If one of two copies fell, whatever rested on the other would still look sound.
  if db.first_titled(user, title) is some(number) {
    fail calls.invalid("That's already in the log, as A{number}.", field: "title")
  }

  db.add_assumption(Assumption { title, background, signed: state.sign(tx) })
}
