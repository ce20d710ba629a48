// Cutting a long list into pages, which are numbered from 1.

// A page has the list's items from `start` up to but not including `end`.
pub data Page { number: Size, count: Size, start: Size, end: Size }

// If there's no such page, this gives the nearest one. An empty list has one page.
pub fn nearest(wanted: Int, item_count: Size, page_size: Size) -> Page {
  require page_size > 0

  count = max(1, item_count.ceil_div(page_size))
  number = wanted.clamp(1, count)
  Page { number, count, start: (number - 1) * page_size, end: min(number * page_size, item_count) }
}

expect nearest(1, 0, 50) == Page { number: 1, count: 1, start: 0, end: 0 }
expect nearest(2, 50, 50) == Page { number: 1, count: 1, start: 0, end: 50 }
expect nearest(Int.min_value(), 51, 50) == Page { number: 1, count: 2, start: 0, end: 50 }
expect nearest(Int.max_value(), 51, 50) == Page { number: 2, count: 2, start: 50, end: 51 }
