// Every assumption, to search, sort and filter.
import icons { Icon }
import extra/data_table { DataTable, Query }
import widgets/toasts
import ../../share/entries { Ref }
import ../../src/assumptions
import ./assumption_dialog { AssumptionDialog }
import ./entry_views { StandingBadge, Tag, standing_column }
import ./layout { Shell }

view AssumptionsScreen(
  edit search: Text = "",
  edit filter: Text = "",
  edit sort: Text = "",
  edit page: Int = 1,
  edit page_size: Int = 25,
) at "/assumptions" in Shell {
  live rows = await Server.assumptions.list()
  live columns = [
    data_table.column("number", "No.", width: 80, cell_class: "card-top", also_shows: ["label"]),
    data_table.column("title", "Assumption", cell_class: "wrap card-top"),
    standing_column([:holds, :challenged, :fallen]),
    data_table.column("resting_on_it", "Decisions on it", width: 160),
    data_table.column("author", "Recorded by", width: 180),
  ]
  live query = Query {
    search: @search,
    filter: @filter,
    sort: @sort,
    page: @page,
    page_size: @page_size,
  }

  live table = data_table.table(
    @rows,
    row => row.label,
    @columns,
    @query,
    default_sort: "-number",
    on.query: (@search, @filter, @sort, @page, @page_size) = value.parts(),
  )
  var is_recording = false

  <title>"Assumptions"</title>
  <header>
    <hgroup>
      <h1>"Assumptions"</h1><p>"What we take to be true, and how much is built on it."</p>
    </hgroup>
    <button class="primary" on.click={@is_recording = true}>
      <Icon name={icons.plus}/>
      "Record an assumption"
    </button>
  </header>
  <DataTable table={@table} label="Assumptions" empty="No assumptions have been recorded yet.">
    view cell(row, field) {
      match field {
        "number" => <Tag ref={Ref.assumption(row.number)}/>
        "title" => <a class="row-link title" href="/assumptions/{row.number}">{row.title}</a>
        "standing" => <StandingBadge standing={row.standing}/>
        else => "{@table.cell_text(row, field)}"
      }
    }
  </DataTable>
  if @is_recording {
    <AssumptionDialog
      on.record={toasts.show("Recorded as {value.label()}.", kind: :success)}
      on.close={@is_recording = false}
    />
  }
}
