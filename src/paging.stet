// A list that can outgrow the log's outline is sent a page at a time.

const page_size = 10

// The part of a list that's on one page: from `start` up to `end`, of `total` items.
pub data Span { page: Size, page_count: Size, start: Size, end: Size, total: Size }
  where start <= end <= total

// Pages count from 1. A list may have shrunk, so a page that isn't there gives the nearest.
pub fn from_first(total: Size, asked: Int) -> Span {
  claim result.total == total and result.end - result.start <= 10
  claim result.start < result.end or total == 0

  // Every item is on a page, and that page is offered.
  claim every at in 0..total {
    if asked == at / 10 + 1 {
      result.start <= at < result.end and result.page == asked and asked <= result.page_count
    }
  }

  page_count = max(1, total.ceil_div(page_size))
  page = asked.clamp(1, page_count)
  Span { page, page_count, start: (page - 1) * page_size, end: min(total, page * page_size), total }
}
