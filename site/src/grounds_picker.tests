// These numbers often begin one another.
type Number = Int where 1 <= it <= 25
data Named { kind: Kind, number: Number }
data Row { name: Named, mentions: Named?, has_given_way: Bool, is_excluded: Bool }

fn Named.ref(self) -> Ref { Ref { kind: @kind, number: @number } }

fn entry(ref: Ref, title: Str, has_given_way: Bool = false) -> Entry {
  Entry {
    ref,
    title,
    author: "",
    standing: if has_given_way { :withdrawn } else { :stands },
    grounds: [],
  }
}

// A1 to A25 and D1 to D25, some of which are as `rows` say.
fn log_with(rows: [Row]) -> List<Entry> {
  Kind.all.flat_map(kind => List.filled_by(25, i => {
    ref = Ref { kind, number: i + 1 }
    row = rows.first_where(it => it.name.ref() == ref)
    entry(
      ref,
      "See {row?.mentions?.ref().label() else "it"}",
      has_given_way: row?.has_given_way == true,
    )
  }))
}

test "in any log, a number offers its own entry if that can be a ground, and then just titles" (
  rows: List<Row>,
  is_lower_case: Bool,
) {
  (log, excluded) = (log_with(rows), rows.filter(it => it.is_excluded).map(it => it.name.ref()))
  usable = offer(log, excluded, "")
  for wanted in log {
    label = wanted.ref.label()
    offered = offer(log, excluded, if is_lower_case { " {label.lower_ascii()} " } else { label })
    can_be_ground = wanted.standing is :stands and not excluded.has(wanted.ref)
    by_title = usable.filter(it => it != wanted and it.title.contains(label))
    expect offered == if can_be_ground { [wanted] + by_title } else { by_title }
  }
}

test "any other search finds its text in a number or a title, with the newest on top" {
  log = [
    entry(Ref.assumption(2), "Dry"), entry(Ref.decision(2), "Ship"),
    entry(Ref.decision(12), "Stock"),
  ]
  for (search, found) in [
    ("2", "A2 D12 D2"), ("d", "A2 D12 D2"), ("2 s", "D12 D2"), ("d2 s", "D2"),
  ] {
    expect offer(log, [], search).map(it => it.ref.label()).join(" ") == found
  }
}
