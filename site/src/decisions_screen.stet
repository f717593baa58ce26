// Every decision, to search, sort and filter.
import extra/data_table { DataTable, FilterOption, Query }
import ../../share/entries { Ref }
import ../../src/decisions
import ./author_buttons { RecordButton }
import ./entry_views { RecheckBadge, StandingBadge, Tag, standing_column }
import ./layout { Shell }

const recheck_options: List<FilterOption> = [
  FilterOption { value: "true", label: "To recheck" },
  FilterOption { value: "false", label: "Not to recheck" },
]

view DecisionsScreen(
  edit search: Text = "",
  edit filter: Text = "",
  edit sort: Text = "",
  edit page: Int = 1,
  edit page_size: Int = 25,
) at "/decisions" in Shell {
  live rows = await Server.decisions.list()
  live columns = [
    data_table.column("number", "No.", width: 80, cell_class: "card-top", also_shows: ["label"]),
    data_table.column("title", "Decision", cell_class: "wrap card-top"),
    standing_column([:stands, :shaken, :withdrawn]),
    data_table.column("rests_on", "Rests on", sortable: false, width: 160),
    data_table.column("author", "Author", filter: true, width: 180),
    data_table.column(
      "is_to_recheck",
      "Recheck",
      options: recheck_options[..],
      width: 130,
      searchable: false,
    ),
  ]
  live query = Query {
    search: @search,
    filter: @filter,
    sort: @sort,
    page: @page,
    page_size: @page_size,
  }

  live table = data_table.table(
    @rows,
    row => row.label,
    @columns,
    @query,
    default_sort: "-number",
    on.query: (@search, @filter, @sort, @page, @page_size) = value.parts(),
  )

  <title>"Decisions"</title>
  <header>
    <hgroup><h1>"Decisions"</h1><p>"What we chose, and what each choice rests on."</p></hgroup>
    <RecordButton/>
  </header>
  <DataTable table={@table} label="Decisions" empty="No decisions have been recorded yet.">
    view cell(row, field) {
      match field {
        "number" => <Tag ref={Ref.decision(row.number)}/>
        "title" => <a class="row-link title" href="/decisions/{row.number}">{row.title}</a>
        "standing" => <StandingBadge standing={row.standing}/>
        "is_to_recheck" => if row.is_to_recheck { <RecheckBadge/> }
        else => "{@table.cell_text(row, field)}"
      }
    }
  </DataTable>
}
