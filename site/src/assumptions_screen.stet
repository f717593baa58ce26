// Every assumption, to search, sort and filter.
import icons { Icon }
import extra/data_table { DataTable }
import widgets/toasts
import ../../share/entries { Ref }
import ../../src/assumptions
import ./assumption_dialog { AssumptionDialog }
import ./entry_views { StandingBadge, Tag, standing_column }
import ./layout { Shell }

view AssumptionsScreen() at "/assumptions" in Shell {
  live rows = await Server.assumptions.list()
  live columns = [
    data_table.column("number", "No.", also_shows: ["label"]),
    data_table.column("title", "Assumption", cell_class: "wrap"),
    standing_column([:holds, :challenged, :fallen]),
    data_table.column("author", "Recorded by"),
  ]
  live table = data_table.table(@rows, row => row.label, @columns, default_sort: "-number")
  var is_recording = false

  <title>"Assumptions"</title>
  <header>
    <hgroup>
      <h1>"Assumptions"</h1><p>"What we take to be true, and how much is built on it."</p>
    </hgroup>
    <button class="primary" on.click={@is_recording = true}>
      <Icon name={icons.plus}/>
      "Record an assumption"
    </button>
  </header>
  <DataTable table={@table} label="Assumptions" empty="No assumptions have been recorded yet.">
    view cell(row, field) {
      match field {
        "number" => <Tag ref={Ref.assumption(row.number)}/>
        "title" => <a class="row-link title" href="/assumptions/{row.number}">{row.title}</a>
        "standing" => <StandingBadge standing={row.standing}/>
        else => "{@table.cell_text(row, field)}"
      }
    }
  </DataTable>
  if @is_recording {
    <AssumptionDialog
      on.record={toasts.show("Recorded as {value.label()}.", kind: :success)}
      on.close={@is_recording = false}
    />
  }
}
