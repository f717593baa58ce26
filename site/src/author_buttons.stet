// The buttons that record, confirm, restate and withdraw a decision.
import calls
import icons { Icon }
import widgets/dialog
import widgets/toasts
import ../../src/deciding
import ../../src/decisions { Stakes }
import ./layout { TextArea }

pub view RecordButton() {
  <a class="button primary" href="/decisions/new"><Icon name={icons.plus}/>"Record a decision"</a>
}

// Someone else's change can take these away. So the screen draws the dialog, where that can't.
pub view ReviseButtons(number: Int, may_confirm: Bool = false, on.withdraw) {
  <div class="row">
    if may_confirm {
      <a class="button" href="/decisions/{number}/confirm" aria-label="Still right: D{number}">
        <Icon name={icons.check}/>"Still right"
      </a>
    }
    <a class="button" href="/decisions/{number}/restate" aria-label="Restate D{number}">
      <Icon name={icons.pencil}/>"Restate"
    </a>
    <button aria-label="Withdraw D{number}" on.click={on.withdraw()}>
      <Icon name={icons.archive}/>"Withdraw"
    </button>
  </div>
}

// Asks for a reason, and says what a withdrawal would shake. This is where the stakes are shown, so
// it's here that a change to them stops the next press.
pub view WithdrawDialog(title: Str, stakes: Stakes, on.close) {
  live decision = calls.deciding_on(stakes)

  <dialog.AlertDialog aria-label="Withdraw D{stakes.number}?" on.close={on.close()}>
    <form
      on.submit={
        await Server.deciding.withdraw(@decision.seen, form)
        toasts.show("The decision has been withdrawn.")
        on.close()
      }
    >
      <hgroup><h2>"Withdraw D{stakes.number}?"</h2><p class="title">{title}</p></hgroup>
      if stakes.resting_on_it > 0 {
        <p class="alert warning">
          "This will leave {stakes.resting_on_it.with_noun("decision", "decisions")} shaken."
        </p>
      }
      <TextArea label="Why are you withdrawing it?" name="note" required autofocus/>
      <p class="muted">"It stays in the log, but it can't be brought back."</p>
      <footer>
        <button type="button" on.click={on.close()}>"Keep it"</button>
        <button class="danger">"Withdraw it"</button>
      </footer>
    </form>
  </dialog.AlertDialog>
}
