// A list that can outgrow the log's outline is sent a page at a time.

const page_size = 10

// The part of a list that's on one page: from `start` up to `end`, of `total` items.
pub data Span { page: Size, page_count: Size, start: Size, end: Size, total: Size }
  where start <= end <= total

// Pages count from 1. A list may have shrunk, so a page that isn't there gives the nearest.
pub fn from_first(total: Size, asked: Int) -> Span {
  claim is_page(result, total)
  claim every at in 0..total {
    if asked == at / 10 + 1 { shows(result, asked, at) }
  }

  page_count = max(1, total.ceil_div(page_size))
  page = asked.clamp(1, page_count)
  Span { page, page_count, start: (page - 1) * page_size, end: min(total, page * page_size), total }
}

// For a history, whose first page has its latest items.
pub fn from_last(total: Size, asked: Int) -> Span {
  claim is_page(result, total)
  claim every at in 0..total {
    if asked == (total - 1 - at) / 10 + 1 { shows(result, asked, at) }
  }

  span = from_first(total, asked)
  Span { ..span, start: total - span.end, end: total - span.start }
}

spec fn is_page(span: Span, total: Int) -> Bool {
  span.total == total and span.end - span.start <= 10 and (span.start < span.end or total == 0)
}

// The item is on that page, and the page is among those that are offered.
spec fn shows(span: Span, page: Int, at: Int) -> Bool {
  span.start <= at < span.end and span.page == page and page <= span.page_count
}
