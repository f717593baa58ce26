// The first screen, which shows what needs another look.
import icons { Icon }
import extra/data_table { Query }
import ../../src/decisions { TitledStakes }
import ../../src/review { DecisionToRecheck, Review, ShakenDecision, Totals }
import ./author_buttons { RecordButton, ReviseButtons }
import ./discussion { RemarkView }
import ./entry_views { Credit, EntryLink, Tag, address }
import ./layout { Shell }
import ./tracing { ReasonView }
import ./withdraw_dialog { WithdrawDialog }

view ReviewScreen() at "/" in Shell {
  live summary = await Server.review.summary()
  var withdrawing: TitledStakes? = none

  <header>
    <hgroup>
      <h1>"What needs another look"</h1>
      <p>
        "A decision is shaken when it rests, however indirectly, on something that has given way."
      </p>
    </hgroup>
    <RecordButton/>
  </header>
  if @summary.is_log_empty {
    <Introduction/>
  } else {
    <Figures totals={@summary.totals}/>
    <div class="two-columns">
      <div>
        <MyShaken summary={@summary} withdrawing={edit @withdrawing}/>
        <MyRechecks summary={@summary} withdrawing={edit @withdrawing}/>
      </div>
      <div><Doubts summary={@summary}/><OthersShaken summary={@summary}/></div>
    </div>
  }
  <WithdrawDialog withdrawing={edit @withdrawing}/>
}

view Introduction() {
  <div class="columns introduction">
    <div class="card stack">
      <Icon name={icons.scroll_text}/>
      <h2>"Record a decision"</h2>
      <p>
        "Tick what it rests on: an assumption, such as having one warehouse, or an earlier decision."
      </p>
    </div>
    <div class="card stack">
      <Icon name={icons.gavel}/>
      <h2>"Challenge an assumption"</h2>
      <p>"Anyone can raise a doubt. The architect rules on whether the assumption still holds."</p>
    </div>
    <div class="card stack">
      <Icon name={icons.activity}/>
      <h2>"See what's shaken"</h2>
      <p>
        "When one falls, each decision built on it appears here, for its author to restate or withdraw."
      </p>
    </div>
  </div>
}

view Figures(totals: Totals) {
  <dl class="stats">
    <div>
      <dt>"Decisions shaken"</dt><dd class.warning={totals.shaken > 0}>"{totals.shaken}"</dd>
    </div>
    <div><dt>"Decisions to recheck"</dt><dd>"{totals.to_recheck}"</dd></div>
    <div><dt>"Decisions standing"</dt><dd>"{totals.standing}"</dd></div>
    <div><dt>"Assumptions challenged"</dt><dd>"{totals.challenged}"</dd></div>
    <div><dt>"Assumptions fallen"</dt><dd>"{totals.fallen}"</dd></div>
  </dl>
}

view MyShaken(summary: Review, edit withdrawing: TitledStakes?) {
  <section id="mine">
    <h2>"Your shaken decisions"</h2>
    if summary.mine.is_empty() { <p class="muted">"None of your decisions is shaken."</p> }
    for shaken in summary.mine key shaken.entry.ref {
      <ShakenCard shaken={shaken} withdrawing={edit @withdrawing}/>
    }
    <More count={summary.totals.shaken_and_mine - summary.mine.size} href={all_shaken}/>
  </section>
}

view ShakenCard(shaken: ShakenDecision, edit withdrawing: TitledStakes?) {
  <article class="card shaken-card">
    <h3><EntryLink entry={shaken.entry}/></h3>
    for i, reason in shaken.reasons key i {
      <ReasonView chain={reason.chain} cause={reason.cause} gap_at={reason.gap?.at}>
        if reason.gap is some(gap) {
          <a class="left-out" href={address(shaken.entry.ref)}>
            "{gap.size.with_commas()} {if gap.size == 1 { "entry" } else { "entries" }} left out"
          </a>
        }
      </ReasonView>
    }
    <More count={shaken.more_reasons} href="/decisions/{shaken.entry.ref.number}"/>
    <ReviseButtons entry={shaken.entry} stakes={shaken.stakes} withdrawing={edit @withdrawing}/>
  </article>
}

view MyRechecks(summary: Review, edit withdrawing: TitledStakes?) {
  <section id="rechecks">
    <h2>"Your decisions to recheck"</h2>
    for decision in summary.mine_to_recheck key decision.entry.ref {
      <RecheckCard decision={decision} withdrawing={edit @withdrawing}/>
    }
    if summary.mine_to_recheck.first() is some(first) {
      query = Query { filter: "is_to_recheck:true" }.with_filter("author", first.entry.author, true)
      <More
        count={summary.totals.to_recheck_and_mine - summary.mine_to_recheck.size}
        href="/decisions?sort=number&filter={query.filter}"
      />
    } else {
      <p class="muted">"None of your decisions is to recheck."</p>
    }
  </section>
}

view RecheckCard(decision: DecisionToRecheck, edit withdrawing: TitledStakes?) {
  <article class="card recheck-card">
    <h3><EntryLink entry={decision.entry}/></h3>
    for change in decision.changes key change.ground {
      <div class="change">
        <p class="row">
          <span class="joint">"rests on"</span>
          <a href={address(change.ground)}><Tag ref={change.ground}/></a>
        </p>
        <div class="then-and-now">
          <div><small>"Relied on"</small><p class="title">{change.was}</p></div>
          <div><small>"Now"</small><p class="title">{change.now}</p></div>
        </div>
        <div class="remark">
          <Credit by={change.by} did="last restated it"/>
          <p class="written">{change.note}</p>
        </div>
      </div>
    }
    <More count={decision.more_changes} href="/decisions/{decision.entry.ref.number}"/>
    <ReviseButtons
      entry={decision.entry}
      stakes={decision.stakes}
      may_confirm={true}
      withdrawing={edit @withdrawing}
    />
  </article>
}

view Doubts(summary: Review) {
  <section id="doubts">
    <h2>"Waiting for a ruling"</h2>
    if summary.doubts.is_empty() { <p class="muted">"No assumption is under challenge."</p> }
    for doubt in summary.doubts key doubt.entry.ref {
      <article class="card stack">
        <h3><EntryLink entry={doubt.entry}/></h3>
        for i, challenge in doubt.open_challenges key i { <RemarkView remark={challenge}/> }
        <More count={doubt.more_challenges} href="/assumptions/{doubt.entry.ref.number}"/>
      </article>
    }
    <More count={summary.totals.challenged - summary.doubts.size} href={all_challenged}/>
  </section>
}

view OthersShaken(summary: Review) {
  live total = summary.totals.shaken - summary.totals.shaken_and_mine

  <section id="others">
    <h2>"Other people's shaken decisions"</h2>
    if summary.others.is_empty() { <p class="muted">"There are none."</p> }
    <ul class="list">
      for entry in summary.others {
        <li>
          <div><EntryLink entry={entry}/><small class="under-title">{entry.author}</small></div>
        </li>
      }
    </ul>
    <More count={@total - summary.others.size} href={all_shaken}/>
  </section>
}

const all_shaken: Href = "/decisions?filter=standing:shaken"
const all_challenged: Href = "/assumptions?filter=standing:challenged"

view More(count: Int, ...a) {if count > 0 { <a ...>"And {count} more"</a> }}
