import ../share/entries { Standing }

// There are few, so that generated grounds often meet, and run in circles.
type Number = Int where 1 <= it <= 7
type SavedStanding = Standing where it is not :shaken

data Sketch { number: Number, standing: SavedStanding, grounds: List<Number> }

fn entries_of(sketches: [Sketch]) -> Entries {
  Map.of(sketches, sketch => {
    ref = Ref.decision(sketch.number)
    grounds = sketch.grounds.map(number => Ref.decision(number))
    (ref, Entry { ref, title: "", author: "", standing: sketch.standing, grounds })
  })
}

test "marking agrees with passing the damage along, a round at a time" (sketches: List<Sketch>) {
  entries = entries_of(sketches)
  var damaged = Set<Ref>()
  for _ in 0..=entries.size {
    for ref, entry in entries {
      is_down = entry.standing is :fallen | :withdrawn
      if is_down or entry.grounds.any(ground => damaged.has(ground)) { _ = damaged.add(ref) }
    }
  }

  for ref, entry in mark_shaken(entries) {
    stood = entries.get(ref)?.standing == :stands
    expect (entry.standing is :shaken) == (stood and damaged.has(ref))
  }
}
