// Every wording that a decision has had, and every confirmation, newest first.
import extra/diff_view
import extra/prose_diff { Paragraph }
import ../../share/entries { Ref }
import ../../src/decisions { DecisionPage, ShownWording }
import ../../src/records { Statement }
import ./entry_views { Credit, Tag, address }
import ./pager { Pager }

pub view History(page: DecisionPage, on.turn: Int) {
  <section>
    <h2>"Every wording"</h2>
    for i, wording in reverse page.wordings key page.wordings_span.start + i {
      previous = if i == 0 { page.earlier_statement } else { page.wordings.get(i - 1)?.statement }
      <Version number={page.wordings_span.start + i + 1} wording={wording} previous={previous}/>
    }
    <Pager span={page.wordings_span} label="Versions" on.turn={on.turn(value)}/>
  </section>
}

view Version(number: Int, wording: ShownWording, previous: read Statement?) {
  <article class="card version">
    <p class="row">
      <span class="badge">"Version {number}"</span>
      <Credit by={wording.by} did={if previous is none { "wrote it" } else { "restated it" }}/>
    </p>
    if previous is not none { <p class="remark written">{wording.note}</p> }
    <StatementView statement={wording.statement}/>
    if previous is some(earlier) {
      <Comparison
        label="Compare with version {number - 1}"
        before={earlier}
        after={wording.statement}
      />
    }
  </article>
}

pub view StatementView(statement: Statement) {
  <h3 class="title">{statement.title}</h3>
  if not statement.reasoning.is_blank() {
    <p class="reasoning written">{statement.reasoning}</p>
  }
  <p class="row muted">
    "Grounds"
    for ground in statement.grounds key ground {
      <a href={address(ground)}><Tag ref={ground}/></a>
    }
  </p>
}

pub view Comparison(label: Str, before: Statement, after: Statement) {
  var was_opened = false

  <details on.toggle={@was_opened = true}>
    <summary>{label}</summary>
    // Comparing two long wordings can take a second or more.
    if @was_opened {
      <diff_view.Prose before={paragraphs(before)} after={paragraphs(after)}/>
    }
  </details>
}

fn paragraphs(statement: Statement) -> List<Paragraph> {
  grounds = statement.grounds.map(ground => ground.label()).join(", ")
  prose_diff.from_text("{statement.title}\n{statement.reasoning}\nRests on {grounds}")
}

pub view Confirmations(page: DecisionPage, on.turn: Int) {
  <section id="confirmations">
    <h2>"Confirmations"</h2>
    for i, confirmation in reverse page.confirmations key page.confirmations_span.start + i {
      <div class="remark upheld">
        <Credit by={confirmation.by} did="said it's still right"/>
        <p class="written">{confirmation.note}</p>
        for accepted in confirmation.accepted key accepted.wording.number {
          ground = Ref.decision(accepted.wording.number)
          <p class="accepted muted title">
            "Accepted wording {accepted.wording.version} of "
            <a href={address(ground)}>{ground.label()}</a>
            ": {accepted.title}"
          </p>
        }
      </div>
    }
    <Pager span={page.confirmations_span} label="Confirmations" on.turn={on.turn(value)}/>
  </section>
}
