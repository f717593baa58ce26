// What the forms that record and restate a decision are both made of.
import editing { Draft }
import icons { Icon }
import router
import ../../share/entries { Entry, Ref }
import ../../src/deciding { Proposal }
import ./assumption_dialog { AssumptionDialog }
import ./grounds_picker { GroundsPicker }
import ./layout { Field, TextArea }

// Its children are any further fields.
pub view StatementFields(
  edit draft: Draft<Proposal>,
  entries: List<Entry>,
  excluded: List<Ref> = [],
  edit is_assuming: Bool,
  children: view(),
) {
  <div class="two-columns even">
    <section>
      <h2>"What we decided"</h2>
      <Field
        label="The decision"
        placeholder="Keep one stock count for each product"
        value={edit @draft.title}
        required
        autocomplete="off"
      />
      <TextArea label="Reasoning (optional)" class="tall" value={edit @draft.reasoning}/>
      children()
    </section>
    <section>
      <div class="row">
        <h2>"What it rests on"</h2>
        <button type="button" class="small end" on.click={@is_assuming = true}>
          <Icon name={icons.plus}/>"Add an assumption"
        </button>
      </div>
      <GroundsPicker
        entries={entries}
        ticked={@draft.grounds.filter_map(ground => ground.value())}
        excluded={excluded}
        form-part={edit @draft.grounds}
        tabindex="-1"
        on.toggle={toggle(edit @draft, value)}
      />
    </section>
  </div>
}

// Cancel ends the draft, and goes `back`.
pub view CancelOrSend(back: Href, send: Str) {
  <footer>
    <button
      type="button"
      on.click={
        form.reset()
        router.push(back)
      }
    >
      "Cancel"
    </button>
    <button class="primary">{send}</button>
  </footer>
}

// Records an assumption and ticks it. Draw this outside the form, which may go while it's open.
pub view NewGroundDialog(edit draft: Draft<Proposal>, edit is_open: Bool) {
  if @is_open {
    <AssumptionDialog on.record={toggle(edit @draft, value)} on.close={@is_open = false}/>
  }
}

fn toggle(edit draft: Draft<Proposal>, ground: Ref) {
  if draft.grounds.find_where(it => it.value() == ground) is some(position) {
    _ = draft.grounds.remove(position)
  } else {
    draft.grounds.push(Draft.of(ground))
  }
}
