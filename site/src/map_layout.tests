type Number = Int where 0 <= it < 9

// Each pair links two of nine entries, always in the same direction, so there are no circles.
fn entries_linked_by(pairs: [(Number, Number)]) -> List<Entry> {
  List.filled_by(9, number => {
    grounds =
      pairs.filter(pair => pair.0 == number and pair.1 > number).map(pair => Ref.decision(pair.1))
    Entry { ref: Ref.decision(number), title: "", author: "", standing: :stands, grounds }
  })
}

fn covers(box: Placed, point: Point) -> Bool {
  box.corner.x <= point.x <= box.corner.x + box_width
    and box.corner.y <= point.y <= box.corner.y + box_height
}

test "no boxes overlap, and each line joins its own two and touches no other" (
  pairs: List<(Number, Number)>,
) {
  entries = entries_linked_by(pairs)
  drawing = draw(entries)
  expect drawing.lines.size == entries.sum(entry => entry.grounds.size)
  for box in drawing.boxes {
    expect drawing.boxes.count(other => covers(other, box.corner)) == 1
    expect box.corner.x + box_width < drawing.width and box.corner.y + box_height < drawing.height
  }

  for line in drawing.lines {
    touched = line.points.flat_map(point => drawing.boxes.filter(box => covers(box, point)))
    expect touched.map(box => box.entry.ref) == [line.ground.ref, line.decision]
  }
}

expect wrap("Keep a single stock count for each product")
  == ["Keep a single stock count", "for each product"]

expect wrap("warehouse ".repeat(7))[2] == "warehouse warehouse…"
