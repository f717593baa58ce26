// What the map draws. The forms offer their grounds from the outline too.
part of decisions

// Every entry in brief, with the assumptions first.
export query outline(user: User, db: State) -> List<Entry> {
  log.snapshot(db, user).entries.values()
}

// The part of the outline that's tied to an entry such as "D4". It's empty if there's no such
// entry.
export query related_to(user: User, db: State, label: Text) -> List<Entry> {
  snapshot = log.snapshot(db, user)
  center = snapshot.entries.keys().first_where(ref => ref.label() == label) else return []
  snapshot.related_to(center)
}
