// The buttons that record, confirm, restate and withdraw a decision.
import calls
import icons { Icon }
import widgets/dialog
import widgets/toasts
import ../../src/deciding
import ../../src/decisions { Stakes }
import ./layout { TextArea }

pub view RecordButton() {
  <a class="button primary" href="/decisions/new"><Icon name={icons.plus}/>"Record a decision"</a>
}

pub view ReviseButtons(title: Str, stakes: Stakes, may_confirm: Bool = false) {
  var is_withdrawing = false

  <div class="row">
    if may_confirm {
      <a
        class="button"
        href="/decisions/{stakes.number}/confirm"
        aria-label="Still right: D{stakes.number}"
      >
        <Icon name={icons.check}/>"Still right"
      </a>
    }
    <a
      class="button"
      href="/decisions/{stakes.number}/restate"
      aria-label="Restate D{stakes.number}"
    >
      <Icon name={icons.pencil}/>"Restate"
    </a>
    <button aria-label="Withdraw D{stakes.number}" on.click={@is_withdrawing = true}>
      <Icon name={icons.archive}/>"Withdraw"
    </button>
    if @is_withdrawing {
      <WithdrawDialog title={title} stakes={stakes} on.close={@is_withdrawing = false}/>
    }
  </div>
}

// Asks for a reason, and says what a withdrawal would shake. This is where the stakes are shown, so
// it's here that a change to them stops the next press.
view WithdrawDialog(title: Str, stakes: Stakes, on.close) {
  live decision = calls.deciding_on(stakes)

  <dialog.AlertDialog aria-label="Withdraw D{stakes.number}?" on.close={on.close()}>
    <form
      on.submit={
        await Server.deciding.withdraw(@decision.seen, form)
        toasts.show("The decision has been withdrawn.")
        on.close()
      }
    >
      <hgroup><h2>"Withdraw D{stakes.number}?"</h2><p class="title">{title}</p></hgroup>
      if stakes.resting_on_it > 0 {
        <p class="alert warning">
          "This will leave {stakes.resting_on_it.with_noun("decision", "decisions")} shaken."
        </p>
      }
      <TextArea label="Why are you withdrawing it?" name="note" required autofocus/>
      <p class="muted">"It stays in the log, but it can't be brought back."</p>
      <footer>
        <button type="button" on.click={on.close()}>"Keep it"</button>
        <button class="danger">"Withdraw it"</button>
      </footer>
    </form>
  </dialog.AlertDialog>
}
