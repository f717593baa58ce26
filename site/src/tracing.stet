// The two ways to trace an entry: down to what shook it, and up to what's built on it.
import router
import extra/tree_view
import extra/viewers/trees
import ../../share/entries { Entry }
import ../../src/decisions { DecisionPage, Downfall }
import ../../src/log { Dependent }
import ./entry_views { Credit, EntryLink, EntryLabel, address }
import ./pager { Pager }

pub view Reasons(page: DecisionPage, on.turn: Int) {
  if not page.reasons.is_empty() {
    <section class="card shaken-card">
      <h2>"Why it's shaken"</h2>
      for i, reason in page.reasons key i {
        <ReasonView chain={reason.chain} cause={reason.cause}/>
      }
      <Pager span={page.reasons_span} label="Reasons" on.turn={on.turn(value)}/>
    </section>
  }
}

// If the chain has a gap, its children stand for that.
pub view ReasonView(chain: List<Entry>, cause: Downfall, gap_at: Size? = none, children: view()) {
  live is_withdrawal = chain.last()?.standing == :withdrawn

  <div class="reason">
    <ol class="chain">
      for i, link in chain {
        if gap_at == i {
          <li><span class="joint">"which rests on"</span>children()</li>
        }
        <li>
          <span class="joint">
            if i == 0 { "rests on" } else { "which rests on" }
          </span>
          <EntryLink entry={link}/>
        </li>
      }
    </ol>
    <div class="remark cause">
      <Credit
        by={cause.by}
        did={if @is_withdrawal { "withdrew that" } else { "ruled that false" }}
      />
      <p class="written">{cause.note}</p>
    </div>
  </div>
}

// Each decision is listed once, under the ground that's nearest to the base.
pub view BuiltOnIt(dependents: List<Dependent>) {
  live by_label = Map.of(dependents, it => (it.entry.ref.label(), it.entry))
  live outline = trees.from_records(
    dependents,
    it => trees.Item { id: it.entry.ref.label(), label: it.entry.title, starts_open: true },
    it => if @by_label.has(it.through.label()) { it.through.label() } else { none },
  )
  live tree = tree_view.tree(@outline, selects_branches: true, on.select: open(value))

  fn open(label: Str) {
    if @by_label.get(label) is some(entry) { router.push(address(entry.ref)) }
  }

  <section id="built-on-it">
    <h2>"Built on it"</h2>
    <p class="muted">{weight(dependents.count(it => it.entry.standing is not :withdrawn))}</p>
    if not dependents.is_empty() {
      <tree_view.Rows tree={@tree} label="Built on it" class="dependents">
        view row(row) {
          entry = @by_label.get(row.id) else return
          <tree_view.TreeRow tree={@tree} row={row} title={entry.title}>
            <EntryLabel entry={entry}/>
          </tree_view.TreeRow>
        }
      </tree_view.Rows>
    }
  </section>
}

fn weight(count: Int) -> Text {
  match count {
    0 => "No decision in force rests on this."
    1 => "1 decision in force rests on this."
    else => "{count} decisions in force rest on this, directly or through others."
  }
}
