// Why the two rounds add just the pages that they should.
part of handover

proof fn free_pages_of_span(table: SpanTable, bounds: Area, span: Span, page_size: PageSize) {
  require table.has_span(bounds, span), is_reserved_outside(table.usages, bounds)
  claim every address: Int {
    (span.area.has(address) and is_in_free_page(table.usages, page_size, address))
      == (span.usage is :free and page_is_in(address, page_size, span.area.start, span.area.end))
  }

  prove if span.usage is :free {
    table.usages.at(span.area.start - 1) is not :free
      and table.usages.at(span.area.end) is not :free
  }
}

// Whether the second round has to leave a byte alone.
spec fn is_barrier(
  usages: ByteMap<Usage>,
  page_size: PageSize,
  keeps_table: Bool,
  address: Int,
) -> Bool {
  stays(usages.at(address), keeps_table) or is_in_free_page(usages, page_size, address)
}

// Whether an area starts just after a barrier, and has none in it.
spec fn starts_stretch(
  usages: ByteMap<Usage>,
  page_size: PageSize,
  keeps_table: Bool,
  start: Int,
  end: Int,
) -> Bool {
  start <= end
    and is_barrier(usages, page_size, keeps_table, start - 1)
    and every address in start..end { not is_barrier(usages, page_size, keeps_table, address) }
}

spec fn is_stretch(
  usages: ByteMap<Usage>,
  page_size: PageSize,
  keeps_table: Bool,
  area: Area,
) -> Bool {
  starts_stretch(usages, page_size, keeps_table, area.start, area.end)
    and is_barrier(usages, page_size, keeps_table, area.end)
}

proof fn page_of_stretch(
  usages: ByteMap<Usage>,
  page_size: PageSize,
  keeps_table: Bool,
  area: Area,
  address: Int,
) {
  require is_stretch(usages, page_size, keeps_table, area)
  claim page_is_in(address, page_size, area.start, area.end)
    == (area.start <= address < area.end
      and is_in_startup_page(usages, page_size, keeps_table, address))
}

proof fn page_is_kept(usages: ByteMap<Usage>, page_size: PageSize, area: Area, address: Int) {
  require not area.is_empty(),
    every other in area.start..area.end { usages.at(other) is :permanent }
  claim if page_touches(address, page_size, area) {
    is_in_permanent_page(usages, page_size, address)
  }

  unfold is_in_permanent_page(usages, page_size, address)
}

// What's said of a byte's page is said of all that page's bytes.
pub proof fn page_is_alike(usages: ByteMap<Usage>, page_size: PageSize, address: Address) {
  spec start = page_start(address, page_size)
  spec end = start + page_size
  spec has_permanent = any byte in start..end { usages.at(byte) is :permanent }
  spec is_all_spare = every byte in start..end { is_spare(usages.at(byte), false) }
  claim every other in start..end {
    page_start(other, page_size) == start
      and is_in_permanent_page(usages, page_size, other) == has_permanent
      and is_in_spare_page(usages, page_size, false, other) == is_all_spare
  }

  claim is_in_spare_page(usages, page_size, true, address)
    == every byte in start..end { is_spare(usages.at(byte), true) }
}

proof fn page_is_covered(lists: FreeLists, area: Area, address: Int) {
  require not area.is_empty(), lists.covers_all(area.start, area.end)
  claim if page_touches(address, lists.page_size, area) { lists.covers(address) }
}

proof fn crowding_grows(
  usages: ByteMap<Usage>,
  page_size: PageSize,
  start: Int,
  from: Int,
  to: Int,
) {
  require start <= from < to
  decreases to - from
  claim crowding(usages, page_size, start, to) - crowding(usages, page_size, start, from)
    >= if starts_crowding_area(usages, page_size, start, from) { 1 } else { 0 }

  if from + 1 < to { crowding_grows(usages, page_size, start, from, to - 1) }
}

// Whether the second round has added its pages below `end`, apart from those in `put_off`.
spec fn has_reclaimed(
  before: FreeLists,
  after: FreeLists,
  usages: ByteMap<Usage>,
  keeps_table: Bool,
  end: Int,
  put_off: Area,
) -> Bool {
  every address: Int {
    is_added = address < end
      and not put_off.has(address)
      and is_in_startup_page(usages, before.page_size, keeps_table, address)
    was = before.state(address)
    after.state(address) == (if is_added { was.once_added() } else { was })
      and after.taken_from(address) == before.taken_from(address)
  }
}
