// One assumption: what's been said about it, and what's built on it.
import ../../src/assumptions
import ./discussion { Discussion }
import ./entry_views { EntryHeader }
import ./layout { Shell }
import ./tracing { BuiltOnIt }

view AssumptionScreen(number: Int) at "/assumptions/{number}" in Shell {
  live page = await Server.assumptions.one(number)

  <EntryHeader entry={@page.entry} recorded={@page.recorded}/>
  <div class="two-columns">
    <div>
      if not @page.background.is_blank() {
        <section><h2>"Why we assumed it"</h2><p class="written">{@page.background}</p></section>
      }
      <Discussion page={@page}/>
    </div>
    <BuiltOnIt dependents={@page.built_on_it}/>
  </div>
}
