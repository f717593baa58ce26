// The part of the "Still right" form where an author ticks other decisions to confirm.
import calls { CallError }
import ../../share/entries { Ref, labels, most_compared }
import ../../src/decisions { Changes, DecisionPage }
import ../../src/rechecks { Candidate }
import ../../src/state { Change }
import ./changed_grounds { ChangedGroundView }
import ./entry_views { Tag }

// `ticked` has each decision as it was when it was ticked, since that's what is being confirmed.
// `shown` gains each of their further changes as it's drawn.
pub view AlsoConfirm(page: DecisionPage, edit ticked: List<Candidate>, edit shown: Set<Change>) {
  live listed = page.also.listed
  live unticked = @listed.filter(it => not is_among(it, @ticked))
  live dropped = @ticked.filter(it => not is_among(it, @listed))
  live rows = (@listed + @dropped).sorted_by(it => it.recheck.number)
  live further = further_changes(page.recheck.changes, @ticked)

  fn tick(others: List<Candidate>, is_ticked: Bool) {
    @ticked.retain(it => not is_among(it, others))
    if is_ticked { @ticked += others }
  }

  if not @rows.is_empty() {
    <fieldset id="also" class="also">
      <legend>"Also confirm"</legend>
      <label>
        <input
          type="checkbox"
          checked={@unticked.is_empty()}
          on.change={tick(if checked { @unticked } else { @rows }, checked)}
        />
        "Tick all"
      </label>
      for row in @rows key row.recheck.number {
        ref = Ref.decision(row.recheck.number)
        own = further_changes(page.recheck.changes, [row]).map(it => Ref.decision(it.number))
        <label>
          <input
            type="checkbox"
            aria-label="{ref.label()} {row.title}"
            checked={is_among(row, @ticked)}
            on.change={tick([row], checked)}
          />
          <Tag ref={ref}/>
          <span>
            <span class="title">{row.title}</span>
            if is_among(row, @dropped) {
              <small>"It has left this list since you ticked it."</small>
            } else if not own.is_empty() {
              <small>"This also accepts what has changed in {labels(own)}."</small>
            }
          </span>
        </label>
      }
      if page.also.more > 0 {
        <p class="muted">
          "There {if page.also.more == 1 { "is" } else { "are" }} {page.also.more} more."
        </p>
      }
    </fieldset>
  }
  if not @further.is_empty() {
    <section id="further" class="card recheck-card">
      <h2>"What else has changed beneath those you ticked"</h2>
      for i, batch in @further.chunks(most_compared) key i {
        <FurtherChanges changes={copy batch} shown={edit @shown}/>
      }
    </section>
  }
}

view FurtherChanges(changes: Changes, edit shown: Set<Change>) {
  live compared = Server.decisions.compare(changes)

  task record_what_is_shown {
    restart on @compared

    for ground in @compared?.grounds else [] { _ = @shown.add(ground.change) }
  }

  if @compared is some(compared) {
    for ground in compared.grounds key ground.change {
      <ChangedGroundView ground={ground} beneath={compared.beneath}/>
    }
  } else {
    <p class="muted">"Fetching the changes…"</p>
  }
}

// Why a form was refused, given its ticks as they were sent and those that could be confirmed now.
// The server stops at the first problem, so this names every decision that has lost its tick.
pub fn explain(refusal: CallError, sent: [Candidate], left: [Candidate]) -> CallError {
  lost = sent.filter(it => not is_among(it, left)).map(it => Ref.decision(it.recheck.number))
  if lost.is_empty() { return refusal }
  (are, they) = if lost.size == 1 { ("is", "it's") } else { ("are", "they've") }
  var message =
    "Nothing was confirmed. {labels(lost)} {are} no longer to recheck, so {they} been unticked."
  if refusal.code == "changed_elsewhere" or left.any(it => not sent.has(it)) {
    message += " There's a newer wording too, so read it before you confirm again."
  }

  calls.invalid(message)
}

fn is_among(one: Candidate, all: [Candidate]) -> Bool {
  all.any(it => it.recheck.number == one.recheck.number)
}

// What confirming those would accept, beyond the changes beneath the first. If a ground's
// latest wording differs between the two, one is out of date, and the server refuses the form.
pub fn further_changes(first: [Change], others: [Candidate]) -> List<Change> {
  var further = List<Change>()
  for change in Set.of(others.flat_map(it => it.recheck.changes)) {
    if not first.any(it => it.number == change.number and it.relied_on == change.relied_on) {
      further.push(change)
    }
  }

  further
}
