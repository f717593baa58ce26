// Lays out the map. Assumptions are in the first column, and each decision is to the right of all
// its grounds. A line that skips a column gets a lane through it, so it never runs behind a box.
import ../../share/entries { Entry, Ref }

pub const box_width = 210
pub const box_height = 84
const lane_height = 4
const row_gap = 14
const column_gap = 64
const margin = 20

pub data Point { x: Int, y: Int }

pub data Placed { entry: Entry, corner: Point }

// Runs from a ground's right edge to the left edge of a decision that rests on it.
pub data Line { ground: Entry, decision: Ref, points: List<Point> }

pub data Drawing { boxes: List<Placed>, lines: List<Line>, width: Int, height: Int }

// The middle height of an entry's box, or of its lane, by the entry and the column.
type Heights = Map<(Ref, Int), Int>

// Any grounds that aren't among `entries` are left off.
pub fn draw(entries: [Entry]) -> Drawing {
  by_ref = Map.of(entries, entry => (entry.ref, entry))
  columns = choose_columns(by_ref)
  heights = choose_heights(by_ref, columns)

  var drawing = Drawing { boxes: [], lines: [], width: 0, height: 0 }
  for entry in entries {
    column = column_of(columns, entry.ref)
    corner = Point { x: left_of(column), y: height_of(heights, entry.ref, column) - box_height / 2 }
    drawing.boxes.push(Placed { entry, corner })
    for ref in entry.grounds {
      ground = by_ref.get(ref) else continue
      drawing.lines.push(Line {
        ground,
        decision: entry.ref,
        points: route(ref, entry.ref, columns, heights),
      })
    }
  }

  drawing.width = left_of(columns.values().max() else 0) + box_width + margin
  drawing.height = (heights.values().max() else 0) + box_height / 2 + margin
  drawing
}

// A restated decision may rest on a later one, so this can take several passes. They end because
// the log has no circles.
fn choose_columns(entries: Map<Ref, Entry>) -> Map<Ref, Int> {
  var columns = Map<Ref, Int>()
  while columns.size < entries.size {
    for ref, entry in entries {
      if entry.grounds.any(ground => entries.has(ground) and not columns.has(ground)) { continue }
      furthest = entry.grounds.map(ground => columns.get(ground) else -1).max() else -1
      columns[ref] = furthest + 1
    }
  }

  columns
}

// Puts each box and lane level with what leads to it, or as little below that as there's room for.
fn choose_heights(entries: Map<Ref, Entry>, columns: Map<Ref, Int>) -> Heights {
  last_needed = last_columns_needed(entries, columns)
  var heights = Map<(Ref, Int), Int>()
  for column in 0..=(columns.values().max() else 0) {
    var slots = List<Slot>()
    for ref, entry in entries {
      own_column = column_of(columns, ref)
      if own_column == column {
        slots.push(Slot {
          ref,
          size: box_height,
          wish: mean_height(heights, entry.grounds, column - 1),
        })
      } else if own_column < column < (last_needed.get(ref) else 0) {
        slots.push(Slot { ref, size: lane_height, wish: height_of(heights, ref, column - 1) })
      }
    }

    var free_from = margin
    for slot in slots.sorted_by(it => it.wish) {
      middle = max(slot.wish, free_from + slot.size / 2)
      heights[(slot.ref, column)] = middle
      free_from = middle + slot.size / 2 + row_gap
    }
  }

  heights
}

data Slot { ref: Ref, size: Int, wish: Int }

// For each ground, the column of the furthest decision that rests on it.
fn last_columns_needed(entries: Map<Ref, Entry>, columns: Map<Ref, Int>) -> Map<Ref, Int> {
  var last = Map<Ref, Int>()
  for ref, entry in entries {
    for ground in entry.grounds {
      last[ground] = max(last.get(ground) else 0, column_of(columns, ref))
    }
  }

  last
}

fn mean_height(heights: Heights, refs: [Ref], column: Int) -> Int {
  found = refs.filter_map(ref => copy heights.get((ref, column)))
  if found.is_empty() { 0 } else { found.sum() / found.size }
}

fn route(ground: Ref, decision: Ref, columns: Map<Ref, Int>, heights: Heights) -> List<Point> {
  (first, last) = (column_of(columns, ground), column_of(columns, decision))
  var points = List<Point>()
  for column in first..last {
    y = height_of(heights, ground, column)
    if column > first { points.push(Point { x: left_of(column), y }) }
    points.push(Point { x: left_of(column) + box_width, y })
  }

  points.push(Point { x: left_of(last), y: height_of(heights, decision, last) })
  points
}

fn left_of(column: Int) -> Int { margin + column * (box_width + column_gap) }

fn column_of(columns: Map<Ref, Int>, ref: Ref) -> Int {
  columns.get(ref) else panic("every entry has a column")
}

fn height_of(heights: Heights, ref: Ref, column: Int) -> Int {
  heights.get((ref, column)) else panic("an entry has a lane as far as it's needed")
}

// The line as an SVG path, which is level at each of its points.
pub fn Line.path(self) -> Text {
  var path = ""
  for i, point in @points {
    if @points.get(i - 1) is some(previous) {
      bend = (previous.x + point.x) / 2
      path.add(" C {bend} {previous.y} {bend} {point.y} {point.x} {point.y}")
    } else {
      path.add("M {point.x} {point.y}")
    }
  }

  path
}

const line_length = 28
const most_lines = 3

// Breaks a title into the lines that fit in a box, since SVG doesn't wrap text.
pub fn wrap(title: Str) -> List<Text> {
  var lines = List<Text>()
  for word in title.words() {
    if lines.last() is some(last) and last.char_count() + word.char_count() < line_length {
      lines[lines.size - 1].add(" {word}")
    } else if lines.size < most_lines {
      lines.push(word)
    } else {
      lines[most_lines - 1].add("…")
      break
    }
  }

  lines
}
