import icons { Icon }
import text_search
import widgets/combobox
import ../../share/entries { Entry, Kind, Ref }
import ./entry_views { EntryLabel }

const most_offered = 100

// Lets an author tick what a decision rests on. What has given way isn't offered, but if it's
// ticked already it stays in view until they untick it.
pub view GroundsPicker(
  entries: List<Entry>,
  ticked: List<Ref>,
  excluded: List<Ref>,
  on.toggle: Ref,
  ...div,
) {
  var search = ""
  live offered = offer(entries, excluded, @search)
  live chosen = entries.filter(entry => ticked.has(entry.ref))

  <div class="picker" ...>
    <combobox.Combobox
      aria-label="Find a ground"
      placeholder="Find an assumption or a decision"
      mode={:always_open}
      popup_label="Assumptions and decisions"
      text={@search}
      options={@offered[..min(@offered.size, most_offered)]}
      checked={@chosen[..]}
      on.input={@search = value}
      on.pick={on.toggle(value.ref)}
      on.keydown={
        // With nothing to tick, the browser would send the form.
        if event.key == "Enter" { event.prevent_default() }
      }
    >
      view row(entry) {
        <span class="tick-box"><Icon name={icons.check}/></span>
        <EntryLabel entry={entry}/>
      }
    </combobox.Combobox>
    if @offered.size > most_offered {
      <p class="muted">"Type to search the other {@offered.size - most_offered}."</p>
    }

    // This goes below the choices, so that a tick doesn't move them under the pointer.
    <p class="muted">
      "{@chosen.size} ticked."
      if @chosen.any(entry => entry.standing.has_given_way()) {
        <span class="danger">" Untick what has given way."</span>
      }
    </p>
    <ul class="list ticked" aria-label="Ticked">
      for entry in @chosen {
        <li class.given-way={entry.standing.has_given_way()}>
          <EntryLabel entry={entry}/>
          <button
            type="button"
            class="ghost icon small"
            aria-label="Untick {entry.ref.label()}"
            on.click={on.toggle(entry.ref)}
          >
            <Icon name={icons.x}/>
          </button>
        </li>
      }
    </ul>
  </div>
}

// The assumptions come first, and then the decisions, each with the newest on top. But a whole
// number, such as "D2", puts its own entry above them all, and matches no other entry's number.
fn offer(entries: [Entry], excluded: [Ref], search: Str) -> List<Entry> {
  usable = entries
    .filter(entry => not entry.standing.has_given_way() and not excluded.has(entry.ref))
    .reversed()
    .sorted_by(entry => Int(entry.ref.kind))
  text = search.trim()
  if not is_whole_number(text) {
    return usable.filter(entry => text_search.contains("{entry.ref.label()} {entry.title}", text))
  }

  numbered = usable.filter(entry => entry.ref.label() == text.upper_ascii())
  numbered
    + usable.filter(entry => not numbered.has(entry) and text_search.contains(entry.title, text))
}

fn is_whole_number(text: Str) -> Bool {
  Kind.all.any(kind => text.upper_ascii().strip_prefix(kind.letter)?.parse_digits(10) is not none)
}
