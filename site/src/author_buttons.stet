// The buttons that record, confirm, restate and withdraw a decision.
import icons { Icon }
import ../../share/entries { Entry }
import ../../src/decisions { Stakes, TitledStakes }

pub view RecordButton() {
  <a class="button primary" href="/decisions/new"><Icon name={icons.plus}/>"Record a decision"</a>
}

// Someone else's change can take these away. So Withdraw only sets `withdrawing`, for the screen's
// WithdrawDialog.
pub view ReviseButtons(
  entry: Entry,
  stakes: Stakes,
  may_confirm: Bool = false,
  edit withdrawing: TitledStakes?,
) {
  live number = entry.ref.number

  <div class="row">
    if may_confirm {
      <a class="button" href="/decisions/{@number}/confirm" aria-label="Still right: D{@number}">
        <Icon name={icons.check}/>"Still right"
      </a>
    }
    <a class="button" href="/decisions/{@number}/restate" aria-label="Restate D{@number}">
      <Icon name={icons.pencil}/>"Restate"
    </a>
    <button
      aria-label="Withdraw D{@number}"
      on.click={@withdrawing = TitledStakes { title: entry.title, stakes }}
    >
      <Icon name={icons.archive}/>"Withdraw"
    </button>
  </div>
}
