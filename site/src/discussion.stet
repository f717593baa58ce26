// An assumption's challenges and rulings, and the forms that add to them.
import calls { Seen }
import widgets/tabs
import ../../src/assumptions { AssumptionPage }
import ../../src/records { RemarkKind }
import ../../src/rulings { Hearing, ShownRemark }
import ./entry_views { Credit }
import ./layout { TextArea }
import ./pager { Pager }

table Reply | label: Str {
  ruling    | "Rule on it"
  challenge | "Add a challenge"
}

pub view Discussion(page: AssumptionPage, on.turn: Int) {
  var reply = Reply.ruling

  <section>
    <h2>"Challenges and rulings"</h2>
    if page.remarks.is_empty() { <p class="muted">"Nobody has challenged this."</p> }
    for i, remark in page.remarks key i { <RemarkView remark={remark}/> }
    <Pager span={page.remarks_span} label="Remarks" on.turn={on.turn(value)}/>

    if page.may_rule {
      <div class="card stack">
        <tabs.Tabs
          id="reply"
          aria-label="Your reply"
          items={Reply.all}
          selected={@reply}
          on.select={@reply = value}
        >
          view label(choice) { {choice.label} }
        </tabs.Tabs>
        <tabs.Panel id="reply">
          // Both stay drawn, so that each keeps what's been typed in it.
          <div hidden={@reply is not :ruling}><RulingForm page={page} on.sent={on.turn(1)}/></div>
          <div hidden={@reply is not :challenge}>
            <ChallengeForm page={page} on.sent={on.turn(1)}/>
          </div>
        </tabs.Panel>
      </div>
    } else {
      <div class="card"><ChallengeForm page={page} on.sent={on.turn(1)}/></div>
    }
  </section>
}

table deed(kind: RemarkKind) -> Str {
  :challenge   => "challenged it"
  :upheld      => "ruled that it holds"
  :ruled_false => "ruled it false"
}

pub view RemarkView(remark: ShownRemark) {
  <div class="remark {remark.kind.name}">
    <Credit by={remark.by} did={deed(remark.kind)}/>
    <p class="written">{remark.note}</p>
  </div>
}

view ChallengeForm(page: AssumptionPage, on.sent) {
  if page.entry.standing is :fallen {
    <p class="muted">"This has been ruled false, so there's nothing left to challenge."</p>
  } else {
    <form
      on.submit={
        await Server.rulings.challenge(page.entry.ref.number, form)
        form.reset()
        await on.sent()
      }
    >
      <TextArea label="What makes you doubt it?" name="note" required/>
      <footer><button class="primary">"Challenge it"</button></footer>
    </form>
  }
}

view RulingForm(page: AssumptionPage, on.sent) {
  live has_fallen = page.entry.standing is :fallen
  live hearing = calls.deciding_on(Hearing {
    number: page.entry.ref.number,
    remark_count: page.remarks_span.total,
  })

  <form
    on.submit={
      await Server.rulings.rule(@hearing.seen, form)
      form.reset()
      await on.sent()
    }
  >
    if page.open_challenges > (if page.remarks_span.page == 1 { page.remarks.size } else { 0 }) {
      <p class="alert warning">"This also answers open challenges that are on other pages."</p>
    }
    <TextArea label="Your reason" name="note" required/>
    <footer>
      <button name="verdict" value="holds">
        if @has_fallen { "It holds after all" } else { "It still holds" }
      </button>
      if not @has_fallen {
        <button class="danger" name="verdict" value="is_false">"It's false"</button>
      }
    </footer>
  </form>
}
