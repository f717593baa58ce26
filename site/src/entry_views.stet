// The small views by which every screen shows an entry.
import extra/data_table { Column, FilterOption }
import widgets/relative_time { RelativeTime }
import ../../share/entries { Entry, Ref, Standing }
import ../../src/log { Byline }

pub fn address(ref: Ref) -> Href {
  match ref.kind {
    :assumption => "/assumptions/{ref.number}"
    :decision => "/decisions/{ref.number}"
  }
}

pub table tone(standing: Standing) -> Literal {
  :holds or :stands     => "success"
  :challenged           => "primary"
  :shaken               => "warning"
  :fallen or :withdrawn => "danger"
}

pub view StandingBadge(standing: Standing) {
  <span class="badge {tone(standing)}">{standing.label}</span>
}

pub view RecheckBadge() { <span class="badge primary">"To recheck"</span> }

pub fn standing_column(choices: [Standing]) -> Column {
  options = choices.map(standing => FilterOption { value: standing.name, label: standing.label })
  data_table.column("standing", "Standing", options: options[..], width: 130)
}

pub view Tag(ref: Ref) { <span class="tag {ref.kind.name}">{ref.label()}</span> }

pub view EntryLink(entry: Entry) {
  <a class="entry-link" href={address(entry.ref)}><EntryLabel entry={entry}/></a>
}

pub view EntryLabel(entry: Entry) {
  <span class="entry-label">
    <Tag ref={entry.ref}/>
    <span class="title">{entry.title}</span>
    <StandingBadge standing={entry.standing}/>
  </span>
}

// Says who did what and when, as in "Ann challenged it · 2 hours ago".
pub view Credit(by: Byline, did: Str) {
  <span class="credit"><b>{by.name}</b> " {did} · " <RelativeTime at={by.at} is_past={true}/></span>
}

// The top of an entry's own screen. Its children are the buttons.
pub view EntryHeader(entry: Entry, recorded: Byline, children: view()) {
  <title>"{entry.ref.label()} {entry.title}"</title>
  <header class="entry-header">
    <hgroup>
      <p class="row">
        <Tag ref={entry.ref}/>
        <StandingBadge standing={entry.standing}/>
        if entry.is_to_recheck() { <RecheckBadge/> }
        <a href="/map?around={entry.ref.label()}">"See it on the map"</a>
      </p>
      <h1>{entry.title}</h1>
      <p><Credit by={recorded} did="recorded this {entry.ref.kind.name}"/></p>
    </hgroup>
    children()
  </header>
}
