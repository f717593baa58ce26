import extra/data_table/pagination { Pagination }
import ../../src/paging { Span }

// Goes with a list that the server sends a page at a time. It draws nothing if there's only one.
pub view Pager(span: Span, label: Str, on.turn: Int) {
  if span.page_count > 1 {
    <div class="row">
      <p class="muted">"{label} {span.start + 1}–{span.end} of {span.total}"</p>
      <Pagination
        page={span.page}
        page_count={span.page_count}
        label={label}
        on.change={on.turn(value)}
      />
    </div>
  }
}
