// One decision: how it stands, what it rests on, and how it used to be worded.
import ../../share/entries { Ref }
import ../../src/deciding
import ../../src/decisions { DecisionPage, TitledStakes }
import ./author_buttons { ReviseButtons }
import ./changed_grounds { ChangedGrounds }
import ./entry_views { Credit, EntryHeader, EntryLink }
import ./history { Confirmations, History }
import ./layout { Shell }
import ./tracing { BuiltOnIt, Reasons }
import ./withdraw_dialog { WithdrawDialog }

view DecisionScreen(
  number: Int,
  edit reasons: Int = 1,
  edit wordings: Int = 1,
  edit confirmations: Int = 1,
) at "/decisions/{number}" in Shell {
  live page = await Server.decisions.one(
    number,
    reasons_page: @reasons,
    wordings_page: @wordings,
    confirmations_page: @confirmations,
  )
  var withdrawing: TitledStakes? = none

  <EntryHeader entry={@page.entry} recorded={@page.recorded}>
    if @page.may_revise {
      <ReviseButtons
        entry={@page.entry}
        stakes={@page.stakes}
        may_confirm={@page.may_confirm}
        withdrawing={edit @withdrawing}
      />
    }
  </EntryHeader>
  <div class="two-columns">
    <div>
      <Authorship page={@page}/>
      <Trouble page={@page} on.turn={@reasons = value}/>
      <ChangedGrounds page={@page}/>
      <section>
        <h2>"Reasoning"</h2>
        if @page.statement.reasoning.is_blank() {
          <p class="muted">"None was given."</p>
        } else {
          <p class="written">{@page.statement.reasoning}</p>
        }
      </section>
      if @page.confirmations_span.total > 0 {
        <Confirmations page={@page} on.turn={@confirmations = value}/>
      }
      if @page.wordings_span.total > 1 { <History page={@page} on.turn={@wordings = value}/> }
    </div>
    <div>
      <section id="grounds">
        <h2>"Rests on"</h2>
        <ul class="list">
          for ground in @page.grounds {
            <li>
              <div>
                <EntryLink entry={ground}/>
                if @page.changed_grounds.any(it => Ref.decision(it.change.number) == ground.ref) {
                  <small class="under-title">"Restated since this decision was worded"</small>
                }
              </div>
            </li>
          }
        </ul>
      </section>
      <BuiltOnIt dependents={@page.built_on_it}/>
    </div>
  </div>
  <WithdrawDialog
    withdrawing={edit @withdrawing}
    latest={TitledStakes { title: @page.entry.title, stakes: @page.stakes }}
  />
}

view Authorship(page: DecisionPage) {
  if page.may_take_over {
    <div class="card row">
      <p>"{page.entry.author} has left, so nobody looks after this decision."</p>
      <button class="end" on.click={await Server.deciding.take_over(page.entry.ref.number)}>
        "Take it over"
      </button>
    </div>
  } else if page.entry.author != page.recorded.name {
    <p class="muted">"{page.entry.author} has taken this decision over."</p>
  }
}

view Trouble(page: DecisionPage, on.turn: Int) {
  if page.withdrawal is some(withdrawal) {
    <div class="remark withdrawal">
      <Credit by={withdrawal.by} did="withdrew it"/>
      <p class="written">{withdrawal.note}</p>
    </div>
  }
  <Reasons page={page} on.turn={on.turn(value)}/>
}
