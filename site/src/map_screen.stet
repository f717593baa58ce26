// A drawing of what rests on what, for the whole log or around one entry.
import extra/zoomable { Zoomable }
import ../../share/entries { Entry }
import ../../src/decisions
import ./entry_views { address, tone }
import ./layout { Shell }
import ./map_layout { Placed, box_height, box_width }

// With more boxes than this, none of them could be read.
const most_drawn = 200

// A small drawing is given this much room, so that it isn't blown up to fill the frame.
const least_width = 1100
const least_height = 380

view MapScreen(edit around: Text = "") at "/map" in Shell {
  live everything = await Server.decisions.outline()
  live related = await Server.decisions.related_to(@around)
  live shown = if @related.is_empty() { @everything } else { @related }

  <title>"Map"</title>
  <header>
    <hgroup>
      <h1>"Map"</h1>
      <p>"Each decision rests on what's to its left. A dashed line carries a shake."</p>
    </hgroup>
    <select aria-label="What to show" value={edit @around}>
      <option value="">"The whole log"</option>
      for entry in @everything {
        <option value={entry.ref.label()}>"{entry.ref.label()} {entry.title}"</option>
      }
    </select>
  </header>
  if @shown.is_empty() {
    <p class="empty">"The map will appear once something has been recorded."</p>
  } else if @shown.size > most_drawn {
    <p class="empty">
      "{@shown.size} entries are too many to draw. Choose one, to see just what it's tied to."
    </p>
  } else {
    <MapDrawing key={@around} entries={@shown}/>
  }
}

view MapDrawing(entries: List<Entry>) {
  live drawing = map_layout.draw(entries)

  <div class="map">
    <Zoomable label="Map of the log">
      <svg viewBox="0 0 {max(@drawing.width, least_width)} {max(@drawing.height, least_height)}">
        for line in @drawing.lines key (line.ground.ref, line.decision) {
          <path class="line" class.unsound={line.ground.standing.is_unsound()} d={line.path()}>
            <title>"{line.decision.label()} rests on {line.ground.ref.label()}"</title>
          </path>
        }
        for box in @drawing.boxes key box.entry.ref { <EntryBox box={box}/> }
      </svg>
    </Zoomable>
  </div>
}

view EntryBox(box: Placed) {
  live entry = box.entry
  live status = if @entry.is_to_recheck() { "Stands, to recheck" } else { @entry.standing.label }
  live color: Literal = if @entry.is_to_recheck() { "primary" } else { tone(@entry.standing) }

  <g class="box {@color}" transform="translate({box.corner.x} {box.corner.y})">
    <a href={address(@entry.ref)} aria-label="{@entry.ref.label()} {@entry.title}: {@status}">
      <rect
        width={box_width}
        height={box_height}
        rx={if @entry.ref.kind is :assumption { 20 } else { 3 }}
      />
      // The inner picture clips a word that's too long for the box.
      <svg width={box_width - 6} height={box_height}>
        <text class="label" x="14" y="21">{@entry.ref.label()}</text>
        <text class="standing" x={box_width - 14} y="21" text-anchor="end">{@status}</text>
        for i, line in map_layout.wrap(@entry.title) key i {
          <text x="14" y={41 + 16 * i}>{line}</text>
        }
      </svg>
    </a>
  </g>
}
