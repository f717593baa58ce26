// One assumption: what's been said about it, and what's built on it.
import ../../src/assumptions
import ./discussion { Discussion }
import ./entry_views { EntryHeader }
import ./layout { Shell }
import ./tracing { BuiltOnIt }

view AssumptionScreen(number: Int, edit remarks: Int = 1) at "/assumptions/{number}" in Shell {
  live page = await Server.assumptions.one(number, remarks_page: @remarks)

  <EntryHeader entry={@page.entry} recorded={@page.recorded}/>
  <div class="two-columns">
    <div>
      if not @page.background.is_blank() {
        <section><h2>"Why we assumed it"</h2><p class="written">{@page.background}</p></section>
      }
      <Discussion page={@page} on.turn={@remarks = value}/>
    </div>
    <BuiltOnIt dependents={@page.built_on_it}/>
  </div>
}
