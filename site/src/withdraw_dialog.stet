// The dialog in which an author withdraws a decision.
import calls
import widgets/dialog
import widgets/toasts
import ../../src/deciding
import ../../src/decisions { TitledStakes }
import ./layout { TextArea }

// A screen keeps the decision whose button was pressed in `withdrawing`, and draws this outside any
// `if`, where nobody else's change can take it away. The dialog follows that decision by a query of
// its own, unless the screen does so anyway and passes it as `latest`.
pub view WithdrawDialog(edit withdrawing: TitledStakes?, latest: TitledStakes? = none) {
  if @withdrawing is some(pressed) {
    if latest is some(shown) {
      <Question shown={shown} on.close={@withdrawing = none}/>
    } else {
      <FollowedQuestion pressed={pressed} on.close={@withdrawing = none}/>
    }
  }
}

view FollowedQuestion(pressed: TitledStakes, on.close) {
  live latest = Server.decisions.at_stake(pressed.stakes.number)

  <Question shown={@latest else pressed} on.close={on.close()}/>
}

// Asks for a reason, and says what a withdrawal would shake. This is where the stakes are shown, so
// it's here that a change to them stops the next press.
view Question(shown: TitledStakes, on.close) {
  live stakes = shown.stakes
  live decision = calls.deciding_on(@stakes)

  <dialog.AlertDialog aria-label="Withdraw D{@stakes.number}?" on.close={on.close()}>
    <form
      on.submit={
        await Server.deciding.withdraw(@decision.seen, form)
        toasts.show("The decision has been withdrawn.")
        on.close()
      }
    >
      <hgroup><h2>"Withdraw D{@stakes.number}?"</h2><p class="title">{shown.title}</p></hgroup>
      if @stakes.resting_on_it > 0 {
        <p class="alert warning">
          "This will leave {@stakes.resting_on_it.with_noun("decision", "decisions")} shaken."
        </p>
      }
      <TextArea label="Why are you withdrawing it?" name="note" required autofocus/>
      <p class="muted">"It stays in the log, but it can't be brought back."</p>
      <footer>
        <button type="button" on.click={on.close()}>"Keep it"</button>
        <button class="danger">"Withdraw it"</button>
      </footer>
    </form>
  </dialog.AlertDialog>
}
