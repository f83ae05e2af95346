import ./helpers { area, drain, entry, every_other_byte, is_untouched, page, spans, start }

test "reclaiming frees startup blocks and temporary areas, once" {
  var boot = start(8 * page, [entry(2 * page, 4 * page, :temporary)])
  kept = boot.allocate(10, :permanent)
  scratch = boot.allocate(page + 1, :startup)
  var pages = boot.hand_over()
  expect drain(edit pages) == [1, 4, 5]
  expect pages.is_live(scratch)

  expect pages.reclaim() == 4
  expect pages.reclaim() == 0
  expect drain(edit pages) == [2, 3, 6, 7]
  expect pages.is_live(kept) and not pages.is_live(scratch)
}

test "a page that's part free, part temporary and part startup is reclaimed" {
  var boot = start(2 * page, [entry(page + 10, page + 20, :temporary)])
  _ = boot.allocate(10, :startup)
  var pages = boot.hand_over()
  expect pages.free_pages() == 0 and pages.reclaim() == 1
}

test "one reserved or permanent byte keeps its page" {
  var boot =
    start(6 * page, [entry(page, 5 * page, :temporary), entry(3 * page - 1, 3 * page, :reserved)])
  boot.reserve(area(4 * page, 4 * page + 1))
  _ = boot.allocate(1, :permanent, within: area(5 * page, 6 * page))
  var pages = boot.hand_over()
  _ = pages.reclaim()
  expect drain(edit pages) == [1, 3]
  expect is_untouched(pages.peek(area(2 * page, 3 * page)))
}

test "reclaimed pages join up with the ones that were free already" {
  var pages = start(16 * page, [entry(11 * page, 12 * page, :temporary)]).hand_over()
  expect pages.allocate(order: 3) fails :out_of_memory
  _ = pages.reclaim()
  expect pages.allocate(order: 3).area == area(8 * page, 16 * page)
}

// The table lies below most of what it describes, so freeing its pages in their turn would put
// links over rows that were still to be read.
test "the table's own pages are reclaimed without losing its later rows" {
  var entries = List.filled_by(100, i => entry((33 + 2 * i) * page, (34 + 2 * i) * page, :reserved))
  entries.push(entry(32 * page, 232 * page, :temporary))
  boot = start(232 * page, entries + [entry(31 * page, 32 * page, :reserved)])
  expect spans(boot).any(span => span.usage is :span_table and span.area.size() > 8 * page)

  var pages = boot.hand_over()
  _ = pages.reclaim()
  expect drain(edit pages) == List.filled_by(30, i => 1 + i) + List.filled_by(100, i => 32 + 2 * i)
}

test "the table stays only if more than 32 reserved areas share a permanent block's page" {
  count = each(32, 33)
  var boot = start(8 * page, every_other_byte(count, from: 100))
  _ = boot.allocate(8, :permanent)
  _ = boot.allocate(page, :startup)
  var pages = boot.hand_over()
  expect pages.reclaim() > 0
  expect pages.reclaim() == 0
  expect drain(edit pages) == List.filled_by(if count == 32 { 7 } else { 2 }, n => n + 1)
}
