// The screens that record a decision and restate one. Each has a <form> of its own, since only the
// view that draws a form can declare its draft, and one starts blank while the other follows what's
// saved. All the rest is shared.
import drafts
import editing { Draft }
import router
import ../../share/entries { Entry }
import ../../src/deciding { Proposal }
import ../../src/decisions { DecisionPage }
import ./changed_grounds { ChangedGrounds }
import ./entry_views { address }
import ./layout { Shell, TextArea }
import ./statement_parts { CancelOrSend, NewGroundDialog, StatementFields }
import ./tracing { Reasons }
import ./unseen_changes { KeepWhenBegun, tell, unseen_behind }

const form_id = "statement"

// A form's key says which record it's for, and a new decision has no number yet. Any value would
// do, but don't change it: each kept draft has its form's key, and only comes back to the same one.
const new_decision_key = 1

view RecordScreen() at "/decisions/new" in Shell {
  live entries = await Server.decisions.outline()
  live next_serial = await Server.decisions.next_serial()
  var draft = Draft<Proposal>.blank()
  var is_assuming = false

  <title>"Record a decision"</title>
  <hgroup>
    <h1>"Record a decision"</h1>
    <p>"Tick what it rests on, and the log will show you if any of that gives way."</p>
  </hgroup>
  <form
    id={form_id}
    edits={edit @draft}
    key={new_decision_key}
    on.submit={
      recorded = await Server.deciding.record(form) catch refusal {
        fail tell(edit @draft, await unseen_behind(refusal, @draft))
      }
      router.push(address(recorded))
    }
  >
    <KeepWhenBegun form_id={form_id} draft={edit @draft} next_serial={@next_serial}/>
    <StatementFields draft={edit @draft} entries={@entries} is_assuming={edit @is_assuming}/>
    <drafts.Autosave name="decision"/>
    <CancelOrSend back="/decisions" send="Record the decision"/>
  </form>
  <NewGroundDialog draft={edit @draft} is_open={edit @is_assuming}/>
}

view RestateScreen(number: Int, edit reasons: Int = 1) at "/decisions/{number}/restate" in Shell {
  live page = await Server.decisions.one(number, reasons_page: @reasons)
  live entries = await Server.decisions.outline()
  live next_serial = await Server.decisions.next_serial()

  <title>"Restate D{number}"</title>
  <hgroup>
    <h1>"Restate D{number}"</h1>
    <p>"Its earlier wording stays on record, for everyone to read."</p>
  </hgroup>
  if @page.may_revise {
    <Reasons page={@page} on.turn={@reasons = value}/>
    <ChangedGrounds page={@page}/>
  } else {
    <p class="alert">"Only its author can restate a decision, and only until it's withdrawn."</p>
    <a href="/decisions/{number}">"Back to the decision"</a>
  }
  <RestateForm page={@page} entries={@entries} next_serial={@next_serial}/>
}

view RestateForm(page: DecisionPage, entries: List<Entry>, next_serial: Int) {
  live ref = page.entry.ref
  live circular = page.built_on_it.map(it => it.entry.ref) + [@ref]
  var draft = Draft.of(Proposal {
    title: page.statement.title,
    reasoning: page.statement.reasoning,
    grounds: page.statement.grounds,
  })

  var is_assuming = false

  if page.may_revise {
    <form
      id={form_id}
      edits={edit @draft}
      key={@ref.number}
      on.submit={
        await Server.deciding.restate(@ref.number, form) catch refusal {
          present = page.statement.grounds
          fail tell(edit @draft, await unseen_behind(refusal, @draft, present: present))
        }
        router.push(address(@ref))
      }
    >
      <KeepWhenBegun form_id={form_id} draft={edit @draft} next_serial={next_serial}/>
      <StatementFields
        draft={edit @draft}
        entries={entries}
        excluded={@circular}
        is_assuming={edit @is_assuming}
      >
        <TextArea label="Why are you restating it?" value={edit @draft.note} required/>
      </StatementFields>
      <drafts.Autosave name="restatement"/>
      <CancelOrSend back={address(@ref)} send="Restate it"/>
    </form>
  }
  <NewGroundDialog draft={edit @draft} is_open={edit @is_assuming}/>
}
