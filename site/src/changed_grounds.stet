// Each ground that has changed beneath a decision, as it was relied on and as it is now.
import ../../share/entries { Entry, Ref }
import ../../src/decisions { DecisionPage }
import ../../src/rechecks { ChangedGround }
import ./entry_views { Credit, EntryLink, Tag, address }
import ./history { Comparison, StatementView }

pub view ChangedGrounds(page: DecisionPage) {
  if not page.changed_grounds.is_empty() {
    <section id="changes" class="card recheck-card">
      <h2>"What has changed in its grounds"</h2>
      for ground in page.changed_grounds key ground.change.number {
        <ChangedGroundView ground={ground} beneath={page.under_changed_grounds}/>
      }
    </section>
  }
}

pub view ChangedGroundView(ground: ChangedGround, beneath: List<Entry>) {
  live change = ground.change
  live ref = Ref.decision(@change.number)
  live swapped =
    beneath.filter(it => ground.was.grounds.has(it.ref) != ground.now.grounds.has(it.ref))

  <article class="change">
    <p class="row">
      <a href={address(@ref)}><Tag ref={@ref}/></a>
      count = (@change.current - @change.relied_on).with_noun("restatement", "restatements")
      <span>"{count} since it was relied on"</span>
    </p>
    <div class="remark">
      <Credit by={ground.by} did="last restated it"/>
      <p class="written">{ground.note}</p>
    </div>
    <div class="then-and-now">
      <div>
        <small>"Relied on: wording {@change.relied_on}"</small>
        <StatementView statement={ground.was}/>
      </div>
      <div>
        <small>"Now: wording {@change.current}"</small>
        <StatementView statement={ground.now}/>
      </div>
    </div>
    for entry in @swapped {
      <p class="swapped">
        <span class="joint">
          if ground.now.grounds.has(entry.ref) { "added" } else { "dropped" }
        </span>
        <EntryLink entry={entry}/>
      </p>
    }
    <Comparison label="Mark what changed in {@ref.label()}" before={ground.was} after={ground.now}/>
  </article>
}
