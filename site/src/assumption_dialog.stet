import widgets/dialog
import ../../share/entries { Ref }
import ../../src/assumptions
import ./layout { Field, TextArea }

// Records a new assumption.
pub view AssumptionDialog(on.record: Ref, on.close) {
  <dialog.AlertDialog aria-label="New assumption" on.close={on.close()}>
    <form
      on.submit={
        recorded = await Server.assumptions.record(form)
        await on.record(recorded)
        on.close()
      }
    >
      <hgroup>
        <h2>"New assumption"</h2>
        <p>"State one thing that could turn out to be false. It can't be reworded later."</p>
      </hgroup>
      <Field
        label="We assume that…"
        name="title"
        placeholder="We have only one warehouse"
        required
        autofocus
        autocomplete="off"
      />
      <TextArea label="Why we believe it (optional)" name="background"/>
      <footer>
        <button type="button" on.click={on.close()}>"Cancel"</button>
        <button class="primary">"Record it"</button>
      </footer>
    </form>
  </dialog.AlertDialog>
}
