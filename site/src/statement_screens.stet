// The screens that record a decision and restate one, which have the same fields.
import drafts
import editing { Draft }
import icons { Icon }
import router
import ../../share/entries { Entry, Ref, ground_restated }
import ../../src/deciding
import ../../src/decisions { DecisionPage }
import ../../src/records { Statement }
import ./assumption_dialog { AssumptionDialog }
import ./changed_grounds { ChangedGrounds }
import ./entry_views { address }
import ./grounds_picker { GroundsPicker }
import ./layout { Field, Shell, TextArea }
import ./tracing { Reasons }

view RecordScreen() at "/decisions/new" in Shell {
  live entries = await Server.decisions.outline()
  var draft = Draft<Statement>.blank()
  var is_assuming = false

  <title>"Record a decision"</title>
  <hgroup>
    <h1>"Record a decision"</h1>
    <p>"Tick what it rests on, and the log will show you if any of that gives way."</p>
  </hgroup>
  <form
    edits={edit @draft}
    key={1}
    on.submit={
      recorded = await Server.deciding.record(form)
      router.push(address(recorded))
    }
  >
    <StatementFields statement={edit @draft} entries={@entries} on.assume={@is_assuming = true}/>
    <drafts.Autosave name="decision"/>
    <footer>
      <button
        type="button"
        on.click={
          form.reset()
          router.push("/decisions")
        }
      >
        "Cancel"
      </button>
      <button class="primary">"Record the decision"</button>
    </footer>
  </form>
  if @is_assuming {
    <AssumptionDialog on.record={toggle(edit @draft, value)} on.close={@is_assuming = false}/>
  }
}

view RestateScreen(number: Int, edit reasons: Int = 1) at "/decisions/{number}/restate" in Shell {
  live page = await Server.decisions.one(number, reasons_page: @reasons)
  live entries = await Server.decisions.outline()

  <title>"Restate D{number}"</title>
  <hgroup>
    <h1>"Restate D{number}"</h1>
    <p>"Its earlier wording stays on record, for everyone to read."</p>
  </hgroup>
  if @page.may_revise {
    <Reasons page={@page} on.turn={@reasons = value}/>
    <ChangedGrounds page={@page}/>
    <RestateForm page={@page} entries={@entries}/>
  } else {
    <p class="alert">"Only its author can restate a decision, and only until it's withdrawn."</p>
    <a href="/decisions/{number}">"Back to the decision"</a>
  }
}

view RestateForm(page: DecisionPage, entries: List<Entry>) {
  live ref = page.entry.ref
  live circular = page.built_on_it.map(it => it.entry.ref) + [@ref]
  var draft = Draft.of(page.statement)
  var as_of = page.as_of
  var is_assuming = false

  <form
    edits={edit @draft}
    key={@ref.number}
    on.submit={
      await Server.deciding.restate(@ref.number, @as_of, form) catch refusal {
        // Telling them is as good as opening the form again. `page` may not have caught up yet.
        if refusal.code == ground_restated {
          now = await Server.decisions.one(@ref.number)
          @as_of = now.as_of
        }

        fail refusal
      }
      router.push(address(@ref))
    }
  >
    <StatementFields
      statement={edit @draft}
      entries={entries}
      excluded={@circular}
      on.assume={@is_assuming = true}
    >
      <TextArea label="Why are you restating it?" name="note" required/>
    </StatementFields>
    <drafts.Autosave name="restatement"/>
    <footer>
      <button
        type="button"
        on.click={
          form.reset()
          router.push(address(@ref))
        }
      >
        "Cancel"
      </button>
      <button class="primary">"Restate it"</button>
    </footer>
  </form>
  if @is_assuming {
    <AssumptionDialog on.record={toggle(edit @draft, value)} on.close={@is_assuming = false}/>
  }
}

view StatementFields(
  edit statement: Draft<Statement>,
  entries: List<Entry>,
  excluded: List<Ref> = [],
  on.assume,
  children: view(),
) {
  <div class="two-columns even">
    <section>
      <h2>"What we decided"</h2>
      <Field
        label="The decision"
        placeholder="Keep one stock count for each product"
        value={edit @statement.title}
        required
        autocomplete="off"
      />
      <TextArea label="Reasoning (optional)" class="tall" value={edit @statement.reasoning}/>
      children()
    </section>
    <section>
      <div class="row">
        <h2>"What it rests on"</h2>
        <button type="button" class="small end" on.click={on.assume()}>
          <Icon name={icons.plus}/>"Add an assumption"
        </button>
      </div>
      <GroundsPicker
        entries={entries}
        ticked={@statement.grounds.filter_map(ground => ground.value())}
        excluded={excluded}
        form-part={edit @statement.grounds}
        tabindex="-1"
        on.toggle={toggle(edit @statement, value)}
      />
    </section>
  </div>
}

fn toggle(edit statement: Draft<Statement>, ground: Ref) {
  if statement.grounds.find_where(it => it.value() == ground) is some(position) {
    _ = statement.grounds.remove(position)
  } else {
    statement.grounds.push(Draft.of(ground))
  }
}
