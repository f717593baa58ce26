// Where an author says that a decision is still right. A card under Review has only some of the
// changed grounds, so this is a screen of its own, which shows all that's being accepted.
import calls
import router
import ../../src/deciding
import ../../src/decisions
import ../../src/rechecks { Candidate }
import ../../src/state { Change }
import ./also_confirm { AlsoConfirm, explain, further_changes }
import ./changed_grounds { ChangedGrounds }
import ./history { StatementView }
import ./layout { Shell, TextArea }

view ConfirmScreen(number: Int) at "/decisions/{number}/confirm" in Shell {
  live page = await Server.decisions.one(number, with_also: true)
  live recheck = calls.deciding_on(@page.recheck)
  var ticked: List<Candidate> = []
  var shown = Set<Change>()

  // Nobody may accept a wording that they weren't shown.
  live is_all_shown = further_changes(@page.recheck.changes, @ticked).all(it => @shown.has(it))

  <title>"Is D{number} still right?"</title>
  <hgroup>
    <h1>"Is D{number} still right?"</h1>
    <p>"Its wording stays as it is, and your note goes on record for everyone to read."</p>
  </hgroup>
  <div class="two-columns">
    <ChangedGrounds page={@page}/>
    <section>
      <h2>"What we decided"</h2>
      <article class="card version"><StatementView statement={@page.statement}/></article>
      // This stays drawn if the decision is shaken meanwhile, so that it keeps what's been typed.
      <form
        on.submit={
          also = @ticked.map(it => it.recheck)
          await Server.deciding.confirm(@recheck.seen, form, also: also) catch refusal {
            if also.is_empty() or refusal.kind is not :invalid | :forbidden { fail refusal }

            // The ticks are brought up to date, so that the form can be sent again.
            left = await Server.decisions.candidates(also.map(it => it.number))
            fail explain(refusal, replace(edit @ticked, left), left)
          }
          router.push("/decisions/{number}")
        }
      >
        <AlsoConfirm page={@page} ticked={edit @ticked} shown={edit @shown}/>
        <TextArea label="Why is it still right?" name="note" required/>
        if not @page.may_confirm {
          <p class="alert">
            "Only its author can confirm a decision, and only while it's to recheck."
          </p>
        }
        <footer>
          <button
            type="button"
            on.click={
              form.reset()
              router.push("/decisions/{number}")
            }
          >
            "Cancel"
          </button>
          <button class="primary" disabled={not @page.may_confirm or not @is_all_shown}>
            "Confirm it"
          </button>
        </footer>
      </form>
    </section>
  </div>
}
