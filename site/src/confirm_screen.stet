// Where an author says that a decision is still right. A card under Review has only some of the
// changed grounds, so this is a screen of its own, which shows all that's being accepted.
import calls
import router
import ../../src/deciding
import ../../src/decisions
import ./changed_grounds { ChangedGrounds }
import ./history { StatementView }
import ./layout { Shell, TextArea }

view ConfirmScreen(number: Int) at "/decisions/{number}/confirm" in Shell {
  live page = await Server.decisions.one(number)
  live recheck = calls.deciding_on(@page.recheck)

  <title>"Is D{number} still right?"</title>
  <hgroup>
    <h1>"Is D{number} still right?"</h1>
    <p>"Its wording stays as it is, and your note goes on record for everyone to read."</p>
  </hgroup>
  <div class="two-columns">
    <ChangedGrounds page={@page}/>
    <section>
      <h2>"What we decided"</h2>
      <article class="card version"><StatementView statement={@page.statement}/></article>
      // This stays drawn if the decision is shaken meanwhile, so that it keeps what's been typed.
      <form
        on.submit={
          await Server.deciding.confirm(@recheck.seen, form)
          router.push("/decisions/{number}")
        }
      >
        <TextArea label="Why is it still right?" name="note" required/>
        if not @page.may_confirm {
          <p class="alert">
            "Only its author can confirm a decision, and only while it's to recheck."
          </p>
        }
        <footer>
          <button
            type="button"
            on.click={
              form.reset()
              router.push("/decisions/{number}")
            }
          >
            "Cancel"
          </button>
          <button class="primary" disabled={not @page.may_confirm}>"Confirm it"</button>
        </footer>
      </form>
    </section>
  </div>
}
