// The screens that record a decision and restate one, which have the same fields.
import calls { CallError }
import drafts
import editing { Draft }
import form_state
import icons { Icon }
import router
import ../../share/entries { Entry, Ref, ground_restated, tell_of_restated }
import ../../src/deciding { Proposal }
import ../../src/decisions { DecisionPage }
import ../../src/records { WordingRef }
import ./assumption_dialog { AssumptionDialog }
import ./changed_grounds { ChangedGrounds }
import ./entry_views { address }
import ./grounds_picker { GroundsPicker }
import ./layout { Field, Shell, TextArea }
import ./tracing { Reasons }

view RecordScreen() at "/decisions/new" in Shell {
  live entries = await Server.decisions.outline()
  live next_serial = await Server.decisions.next_serial()
  var draft = Draft<Proposal>.blank()
  var is_assuming = false

  <title>"Record a decision"</title>
  <hgroup>
    <h1>"Record a decision"</h1>
    <p>"Tick what it rests on, and the log will show you if any of that gives way."</p>
  </hgroup>
  <form
    id="statement"
    edits={edit @draft}
    key={1}
    on.submit={
      recorded = await Server.deciding.record(form) catch refusal {
        if refusal.code != ground_restated { fail refusal }
        fail tell(edit @draft, await unseen_in(@draft))
      }
      router.push(address(recorded))
    }
  >
    <StatementFields
      statement={edit @draft}
      entries={@entries}
      next_serial={@next_serial}
      on.assume={@is_assuming = true}
    />
    <drafts.Autosave name="decision"/>
    <footer>
      <button
        type="button"
        on.click={
          form.reset()
          router.push("/decisions")
        }
      >
        "Cancel"
      </button>
      <button class="primary">"Record the decision"</button>
    </footer>
  </form>
  if @is_assuming {
    <AssumptionDialog on.record={toggle(edit @draft, value)} on.close={@is_assuming = false}/>
  }
}

view RestateScreen(number: Int, edit reasons: Int = 1) at "/decisions/{number}/restate" in Shell {
  live page = await Server.decisions.one(number, reasons_page: @reasons)
  live entries = await Server.decisions.outline()
  live next_serial = await Server.decisions.next_serial()

  <title>"Restate D{number}"</title>
  <hgroup>
    <h1>"Restate D{number}"</h1>
    <p>"Its earlier wording stays on record, for everyone to read."</p>
  </hgroup>
  if @page.may_revise {
    <Reasons page={@page} on.turn={@reasons = value}/>
    <ChangedGrounds page={@page}/>
  } else {
    <p class="alert">"Only its author can restate a decision, and only until it's withdrawn."</p>
    <a href="/decisions/{number}">"Back to the decision"</a>
  }
  <RestateForm page={@page} entries={@entries} next_serial={@next_serial}/>
}

view RestateForm(page: DecisionPage, entries: List<Entry>, next_serial: Int) {
  live ref = page.entry.ref
  live circular = page.built_on_it.map(it => it.entry.ref) + [@ref]
  var draft = Draft.of(Proposal {
    title: page.statement.title,
    reasoning: page.statement.reasoning,
    grounds: page.statement.grounds,
  })

  var is_assuming = false

  // Its dialog stays open even if the form goes.
  if page.may_revise {
    <form
      id="statement"
      edits={edit @draft}
      key={@ref.number}
      on.submit={
        await Server.deciding.restate(@ref.number, form) catch refusal {
          if refusal.code != ground_restated { fail refusal }
          fail tell(edit @draft, await unseen_in(@draft, present: page.statement.grounds))
        }
        router.push(address(@ref))
      }
    >
      <StatementFields
        statement={edit @draft}
        entries={entries}
        excluded={@circular}
        next_serial={next_serial}
        on.assume={@is_assuming = true}
      >
        <TextArea label="Why are you restating it?" value={edit @draft.note} required/>
      </StatementFields>
      <drafts.Autosave name="restatement"/>
      <footer>
        <button
          type="button"
          on.click={
            form.reset()
            router.push(address(@ref))
          }
        >
          "Cancel"
        </button>
        <button class="primary">"Restate it"</button>
      </footer>
    </form>
  }
  if @is_assuming {
    <AssumptionDialog on.record={toggle(edit @draft, value)} on.close={@is_assuming = false}/>
  }
}

view StatementFields(
  edit statement: Draft<Proposal>,
  entries: List<Entry>,
  excluded: List<Ref> = [],
  next_serial: Int,
  on.assume,
  children: view(),
) {
  var opened = next_serial

  // Back draws a screen from the results that it had when it was left.
  task catch_up {
    if router.arrival is :back_forward { @opened = await Server.decisions.next_serial() }
  }

  // This waits for an edit, since a form that's only looked at should leave no draft. One that
  // comes back is left as it is, even if an earlier build gave it no `begun`.
  task begin_draft {
    run while form_state.is_dirty("statement")

    has_come_back =
      drafts.all.any(it => it.has_form and it.status is :restored and not it.can_continue)
    if not has_come_back and not @statement.known.begun.is_on() {
      @statement.known.begun.set(@opened)
    }
  }

  <div class="two-columns even">
    <section>
      <h2>"What we decided"</h2>
      <Field
        label="The decision"
        placeholder="Keep one stock count for each product"
        value={edit @statement.title}
        required
        autocomplete="off"
      />
      <TextArea label="Reasoning (optional)" class="tall" value={edit @statement.reasoning}/>
      children()
    </section>
    <section>
      <div class="row">
        <h2>"What it rests on"</h2>
        <button type="button" class="small end" on.click={on.assume()}>
          <Icon name={icons.plus}/>"Add an assumption"
        </button>
      </div>
      <GroundsPicker
        entries={entries}
        ticked={@statement.grounds.filter_map(ground => ground.value())}
        excluded={excluded}
        form-part={edit @statement.grounds}
        tabindex="-1"
        on.toggle={toggle(edit @statement, value)}
      />
    </section>
  </div>
}

fn toggle(edit statement: Draft<Proposal>, ground: Ref) {
  if statement.grounds.find_where(it => it.value() == ground) is some(position) {
    _ = statement.grounds.remove(position)
  } else {
    statement.grounds.push(Draft.of(ground))
  }
}

fn unseen_in(statement: Draft<Proposal>, present: [Ref] = []) -> List<WordingRef> {
  sent = statement.value() else panic("a draft that was sent fits its type")
  await Server.decisions.unseen(
    present + sent.grounds.filter(it => not present.has(it)),
    sent.known,
  )
}

// The message names just what's marked as told, so no restatement can slip between the two.
fn tell(edit statement: Draft<Proposal>, unseen: [WordingRef]) -> CallError {
  for wording in unseen { statement.known.told.push(Draft.of(wording)) }
  calls.invalid(tell_of_restated(unseen.map(it => Ref.decision(it.number))))
}
