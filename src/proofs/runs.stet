// Why runs never overlap, and why the directory always says where they are.
part of free_lists

// What a byte is being used for. If it's free or taken, the rest describes its run.
spec data Cell { state: State, start: Int = 0, end: Int = 0, order: Order = 0, age: Int = 0 }

spec data Ticks { now: Int = 0 }

spec fn Cell.is_in_run(self) -> Bool { @state is :free | :taken }

spec fn FreeLists.size_of(self, order: Order) -> Int { bytes_in(@page_size, order) }

// Whether a run here would be aligned, inside the region, in listed pages of one zone and clear of
// the directory.
spec fn FreeLists.can_hold(self, bounds: Area, run: Int, order: Order) -> Bool {
  end = run + @size_of(order)
  is_aligned(run, @size_of(order))
    and bounds.start <= run
    and end <= bounds.end
    and end <= @zones.area(@zones.zone_of(run)).end
    and @covers_all(run, end)
    and (end <= @directory.start or @directory.end <= run)
}

spec fn FreeLists.has_run(self, run: Int, order: Order, state: State) -> Bool {
  cell = @cells.at(run)
  cell.state == state and cell.start == run and cell.order == order
}

spec fn FreeLists.withholds(self, start: Int, end: Int) -> Bool {
  every address in start..end { @state(address) is :withheld }
}

// All of a run's bytes agree on which run they're in, so no two runs share a byte.
spec fn FreeLists.has_sound_runs(self, bounds: Area) -> Bool {
  opaque

  every address: Int {
    cell = @cells.at(address)
    if cell.is_in_run() {
      cell.start <= address < cell.end
        and cell.end == cell.start + @size_of(cell.order)
        and @can_hold(bounds, cell.start, cell.order)
        and every other in cell.start..cell.end { @cells.at(other) == cell }
    }
  }
}

proof fn run_at(lists: FreeLists, bounds: Area, address: Int) {
  require lists.has_sound_runs(bounds), Int.min_value() <= address <= Int.max_value()

  spec cell = lists.cells.at(address)
  claim if cell.is_in_run() {
    cell.start <= address < cell.end
      and cell.end == cell.start + lists.size_of(cell.order)
      and lists.can_hold(bounds, cell.start, cell.order)
      and every other in cell.start..cell.end { lists.cells.at(other) == cell }
  }
}

proof fn page_is_in_run(lists: FreeLists, bounds: Area, address: Address) {
  require lists.has_sound_runs(bounds)

  spec cell = lists.cells.at(address)
  spec page = page_start(address, lists.page_size)
  claim if cell.is_in_run() {
    lists.can_hold(bounds, page, 0)
      and every other in page..page + lists.page_size { lists.cells.at(other) == cell }
  }

  if cell.is_in_run() { runs_nest(lists.page_size, page, 0, cell.start, cell.order) }
}

// Rounding an address down doesn't leave its run, and at the run's own order comes to its start.
proof fn rounding_stays_in_run(
  lists: FreeLists,
  bounds: Area,
  window: Window,
  address: Address,
  start: Address,
  order: Order,
) {
  require lists.has_sound_runs(bounds), lists.is_in_window(window, address)
  require is_aligned(start, lists.size_of(order)), start <= address < start + lists.size_of(order)

  spec cell = lists.cells.at(address)
  claim if cell.is_in_run() and order <= cell.order {
    cell.start <= start
      and lists.is_in_window(window, start)
      and if order == cell.order {
        start == cell.start
      } else {
        lists.size_of(order) < bounds.size()
      }
  }

  run_at(lists, bounds, address)
  if cell.is_in_run() and order <= cell.order {
    runs_nest(lists.page_size, start, order, cell.start, cell.order)
    stays_in_window(lists, window, start, address)
  }
}

// Whether `after` differs in just one run, which was either a whole run or wholly withheld.
spec fn FreeLists.sets_run(self, after: FreeLists, bounds: Area, cell: Cell) -> Bool {
  after.page_size == @page_size
    and after.directory == @directory
    and identical(after.index, @index)
    and identical(after.zones, @zones)
    and identical(after.cells, @cells.painted(cell.start, cell.end, cell))
    and cell.state is not :kept
    and (cell.state is not :set_aside or cell.order == 0)
    and cell.end == cell.start + @size_of(cell.order)
    and @can_set(bounds, cell.start, cell.order)
}

spec fn FreeLists.can_set(self, bounds: Area, run: Int, order: Order) -> Bool {
  @can_hold(bounds, run, order)
    and (@withholds(run, run + @size_of(order))
      or @has_run(run, order, :free)
      or @has_run(run, order, :taken))
}

proof fn runs_stay_sound(before: FreeLists, after: FreeLists, bounds: Area, cell: Cell) {
  require before.has_sound_runs(bounds), before.sets_run(after, bounds, cell)
  claim after.has_sound_runs(bounds)

  prove every address: Int {
    other = before.cells.at(address)
    if other.is_in_run() and not (cell.start <= address < cell.end) {
      other.end <= cell.start or cell.end <= other.start
    }
  } by {
    other = before.cells.at(address)
    shared = max(other.start, cell.start)
    prove if shared < other.end { before.cells.at(shared) == other }
  }
}

spec fn FreeLists.tag_place(self, address: Int) -> Int {
  @directory.start + @index.rank(page_number(address, @page_size))
}

// Where the tags of the pages that an area touches end.
spec fn FreeLists.tags_end(self, area: Area) -> Int {
  @directory.start + @index.rank(page_number(area.end - 1, @page_size) + 1)
}

proof fn stays_in_window(lists: FreeLists, window: Window, from: Address, to: Address) {
  require from <= to < address_limit, lists.covers_all(from, to + 1)
  claim lists.is_in_window(window, from) == lists.is_in_window(window, to)

  area = Area { start: from, end: to + 1 }
  (first, last) = (page_number(from, lists.page_size), page_number(to, lists.page_size))
  prove if first <= window.end <= last {
    lists.covers(first_in_page(area, window.end, lists.page_size))
  }

  prove if first < window.start <= last {
    lists.covers(first_in_page(area, window.start - 1, lists.page_size))
  }
}

proof fn tags_are_apart(lists: FreeLists, a: Int, b: Int) {
  spec page = page_number(a, lists.page_size)
  spec other = page_number(b, lists.page_size)
  claim if lists.covers(a) and lists.covers(b) and page != other {
    lists.tag_place(a) != lists.tag_place(b)
  }

  ranks_grow(lists.index, page, other)
  ranks_grow(lists.index, other, page)
}

proof fn touched_tags_are(lists: FreeLists, address: Int, area: Area) {
  require not area.is_empty(), address >= 0
  claim if lists.covers(address) {
    page_touches(address, lists.page_size, area)
      == (lists.tag_place(area.start) <= lists.tag_place(address) < lists.tags_end(area))
  }

  page = page_number(address, lists.page_size)
  first = page_number(area.start, lists.page_size)
  end = page_number(area.end - 1, lists.page_size) + 1
  ranks_grow(lists.index, min(page, first), max(page, first))
  ranks_grow(lists.index, min(page, end), max(page, end))
}

spec fn FreeLists.right_tag(self, address: Int) -> Int {
  cell = @cells.at(address)
  is_first_page = address < cell.start + @page_size
  match cell.state {
    :free if is_first_page => free_tag + cell.order
    :taken if is_first_page => taken_tag + cell.order
    :kept => kept_tag
    :set_aside => set_aside_tag
    else => 0
  }
}

// A page that has no tag is never added or kept.
spec fn FreeLists.has_right_tag(self, region: Region, address: Int) -> Bool {
  if not @covers(address) { return @state(address) is :withheld }
  place = @tag_place(address)
  @directory.start <= place < @directory.end and region.at(place) == @right_tag(address)
}

spec fn FreeLists.has_right_tags(self, region: Region) -> Bool {
  opaque

  every address in region.area().start..region.area().end { @has_right_tag(region, address) }
}

proof fn tag_at(lists: FreeLists, region: Region, address: Int) {
  require lists.has_right_tags(region), region.area().start <= address < region.area().end
  claim lists.has_right_tag(region, address)
}

// An area that has fewer tags than pages reaches into a hole.
proof fn hole_is_withheld(lists: FreeLists, region: Region, area: Area) {
  spec first = page_number(area.start, lists.page_size)
  spec end = page_number(area.end - 1, lists.page_size) + 1

  require lists.has_right_tags(region), region.area().contains(area), not area.is_empty()
  require lists.tags_end(area) - lists.tag_place(area.start) < end - first

  claim any address in area.start..area.end { lists.state(address) is :withheld }

  pages_are_in_order(area, lists.page_size)
  ranks_grow(lists.index, first, end)
  if every address in area.start..area.end { lists.state(address) is not :withheld } {
    prove every page in first..end { lists.index.lists(page) } by {
      tag_at(lists, region, first_in_page(area, page, lists.page_size))
    }
  }
}

// Each of an area's tags is that of a page which it touches, and each such page that's listed has
// its tag among them.
proof fn tags_show_kept(lists: FreeLists, region: Region, area: Area) {
  spec first = page_number(area.start, lists.page_size)
  spec end = page_number(area.end - 1, lists.page_size) + 1
  spec from = lists.tag_place(area.start)
  spec to = lists.tags_end(area)

  require lists.has_right_tags(region), region.area().contains(area), not area.is_empty()

  claim every place in from..to {
    any address in area.start..area.end {
      (lists.state(address) is :kept) == (region.at(place) == kept_tag)
    }
  } by {
    pages_are_in_order(area, lists.page_size)
    page = lists.index.page_at(place - lists.directory.start, first, end)
    tag_at(lists, region, first_in_page(area, page, lists.page_size))
  }

  claim every address in area.start..area.end {
    if lists.state(address) is :kept or to - from >= end - first {
      from <= lists.tag_place(address) < to
        and (lists.state(address) is :kept) == (region.at(lists.tag_place(address)) == kept_tag)
    }
  } by {
    pages_are_in_order(area, lists.page_size)
    ranks_grow(lists.index, first, end)
    touched_pages_are(address, lists.page_size, area)
    touched_tags_are(lists, address, area)
    tag_at(lists, region, address)
  }
}

// Listed pages in a row have their tags in a row, so a search of those finds the first page
// that's set aside.
proof fn tags_show_set_aside(lists: FreeLists, region: Region, pages: Area, count: Int) {
  spec first = lists.tag_place(pages.start)
  spec page = pages.start + count * lists.page_size

  require lists.has_right_tags(region), lists.are_listed_pages(region, pages), not pages.is_empty()
  require count >= 0, every place in first..first + count { region.at(place) != set_aside_tag }
  require first + count == lists.tags_end(pages)
    or (first + count < lists.tags_end(pages) and region.at(first + count) == set_aside_tag)

  claim every address in pages.start..page { lists.state(address) is not :set_aside }
  claim if first + count == lists.tags_end(pages) {
    page == pages.end
  } else {
    pages.start <= page < pages.end
      and is_aligned(page, lists.page_size)
      and every address in page..page + lists.page_size { lists.state(address) is :set_aside }
  }

  tags_are_in_a_row(lists, pages, pages.end - 1)
  last = page_number(pages.end - 1, lists.page_size)
  ranks_grow(lists.index, last, last + 1)
  nth_page(pages.start, count, pages.end, lists.page_size)
  prove every address in pages.start..pages.end {
    if address < page + lists.page_size {
      (lists.state(address) is :set_aside) == (address >= page)
    }
  } by {
    nth_page(pages.start, count, address, lists.page_size)
  }
}

proof fn tags_are_in_a_row(lists: FreeLists, area: Area, address: Address) {
  require lists.covers_all(area.start, area.end), area.has(address)

  spec first = page_number(area.start, lists.page_size)
  spec last = page_number(address, lists.page_size)
  claim lists.tag_place(address) - lists.tag_place(area.start) == last - first

  prove every page in first..last { lists.index.lists(page) } by {
    prove lists.covers(first_in_page(area, page, lists.page_size))
  }

  ranks_grow(lists.index, first, last)
}

// A page's tag says just whether a run starts there.
proof fn tag_tells(lists: FreeLists, region: Region, page: Address) {
  require lists.has_right_runs(region), region.area().has(page), is_aligned(page, lists.page_size)
  require lists.covers(page)

  spec cell = lists.cells.at(page)
  claim region.at(lists.tag_place(page)) == lists.right_tag(page)
  claim if cell.is_in_run() {
    (page < cell.start + lists.page_size) == (cell.start == page)
  }

  if cell.is_in_run() { run_is_whole_pages(cell.start, lists.page_size, cell.order) }
}

proof fn tags_stay_right(
  before: FreeLists,
  was: Region,
  after: FreeLists,
  region: Region,
  cell: Cell,
) {
  spec place = before.tag_place(cell.start)

  require before.has_right_runs(was), before.sets_run(after, was.area(), cell)
  require region.area() == was.area(), region.at(place) == after.right_tag(cell.start)
  require every address: Address { address == place or region.at(address) == was.at(address) }

  claim after.has_right_tags(region)

  run_is_whole_pages(cell.start, before.page_size, cell.order)
  prove every address in was.area().start..was.area().end {
    after.has_right_tag(region, address)
  } by {
    tags_are_apart(before, address, cell.start)
    tag_at(before, was, address)
  }
}

spec fn FreeLists.has_right_runs(self, region: Region) -> Bool {
  @has_sound_runs(region.area()) and @has_right_tags(region) and @is_joined()
}

// The runs depend on no part of the region but the directory, and not on the lists' heads.
proof fn runs_unchanged(before: FreeLists, was: Region, after: FreeLists, region: Region) {
  require before.has_right_runs(was), region.is_same_in(was, before.directory)
  require after.page_size == before.page_size, after.directory == before.directory
  require identical(after.index, before.index), identical(after.zones, before.zones)
  require identical(after.cells, before.cells)
  claim after.has_right_runs(region)
}

// How many bytes below `end` are free.
spec fn free_below(cells: ByteMap<Cell>, end: Int) -> Int {
  opaque

  if end <= 0 { return 0 }
  free_below(cells, end - 1) + if cells.at(end - 1).state is :free { 1 } else { 0 }
}

// Below any address, painting a cell changes the number of free bytes by just the part that's
// there.
proof fn painting_changes_free_bytes(lists: FreeLists, cell: Cell, was_free: Bool) {
  require 0 <= cell.start <= cell.end
  require every address in cell.start..cell.end { (lists.state(address) is :free) == was_free }

  spec after = lists.cells.painted(cell.start, cell.end, cell)
  claim every end: Address {
    size = min(end, cell.end) - min(end, cell.start)
    free_below(after, end) - free_below(lists.cells, end)
      == (if cell.state is :free { size } else { 0 }) - (if was_free { size } else { 0 })
  } by {
    free_below_by_induction(lists.cells, cell, was_free, end)
  }
}

// The same for one address, by induction on it.
proof fn free_below_by_induction(before: ByteMap<Cell>, cell: Cell, was_free: Bool, end: Int) {
  require 0 <= cell.start <= cell.end
  require every address in cell.start..cell.end { (before.at(address).state is :free) == was_free }
  decreases max(end, 0)

  spec size = min(end, cell.end) - min(end, cell.start)
  spec after = before.painted(cell.start, cell.end, cell)
  claim free_below(after, end) - free_below(before, end)
    == (if cell.state is :free { size } else { 0 }) - (if was_free { size } else { 0 })

  if end > 0 { free_below_by_induction(before, cell, was_free, end - 1) }
}

spec fn FreeLists.has_right_counts(self) -> Bool {
  opaque

  every zone: Zone { @free_counts[zone] * @page_size == @free_bytes_in(zone) }
}

// Whether one zone has this many more free bytes, and the others have as many as before.
spec fn FreeLists.gains(self, before: FreeLists, zone: Zone, size: Int) -> Bool {
  every other: Zone {
    @free_bytes_in(other) == before.free_bytes_in(other) + if other == zone { size } else { 0 }
  }
}

// Whether one zone's count is this many pages higher, and the others are as before.
spec fn FreeLists.counts_more(self, before: FreeLists, zone: Zone, pages: Int) -> Bool {
  every other: Zone {
    @free_counts[other] == before.free_counts[other] + if other == zone { pages } else { 0 }
  }
}

proof fn counts_stay_right(before: FreeLists, after: FreeLists, zone: Zone, pages: Int, size: Int) {
  require before.has_right_counts(), after.page_size == before.page_size
  require size == pages * after.page_size,
    after.gains(before, zone, size),
    after.counts_more(before, zone, pages)
  claim after.has_right_counts()
}

proof fn starts_valid(lists: FreeLists, region: Region) {
  require identical(lists, FreeLists {
    page_size: lists.page_size,
    directory: lists.directory,
    index: lists.index,
    zones: lists.zones,
  })

  require lists.directory.size() == lists.index.rank(address_limit)
  require every address in lists.directory.start..lists.directory.end { region.at(address) == 0 }
  claim lists.is_valid(region)

  prove every address in region.area().start..region.area().end {
    lists.has_right_tag(region, address)
  } by {
    ranks_grow(lists.index, page_number(address, lists.page_size), address_limit)
  }
}

// Whether a source is a withheld run of the zone, with an aligned part of this order.
spec fn FreeLists.can_split(self, bounds: Area, zone: Zone, source: Source, order: Order) -> Bool {
  Source { whole, whole_order, run } = source
  whole_end = whole + @size_of(whole_order)
  @can_hold(bounds, whole, whole_order)
    and @withholds(whole, whole_end)
    and @zones.zone_of(whole) == zone
    and order <= whole_order
    and is_aligned(run, @size_of(order))
    and whole <= run
    and run + @size_of(order) <= whole_end
}

// Whether the only change is that all of a source is now free, apart from one run inside it.
spec fn FreeLists.has_freed_around(
  self,
  before: FreeLists,
  bounds: Area,
  zone: Zone,
  source: Source,
  run: Int,
  order: Order,
) -> Bool {
  (end, whole_end) = (run + @size_of(order), source.whole + @size_of(source.whole_order))
  @can_hold(bounds, run, order)
    and source.whole <= run
    and end <= whole_end
    and @zones.zone_of(run) == zone
    and @gains(before, zone, @size_of(source.whole_order) - @size_of(order))
    and @free_counts == before.free_counts
    and every address: Int {
      if source.whole <= address < whole_end {
        @state(address) == if run <= address < end { :withheld } else { :free }
      } else {
        @cells.at(address) == before.cells.at(address)
      }
    }
}

// The pages that an area touches, as kept.
spec fn kept_cell(area: Area, page_size: PageSize) -> Cell {
  Cell {
    state: :kept,
    start: page_start(area.start, page_size),
    end: page_start(area.end - 1, page_size) + page_size,
  }
}

proof fn keeping_is_valid(
  before: FreeLists,
  was: Region,
  after: FreeLists,
  region: Region,
  area: Area,
) {
  spec bounds = was.area()
  spec cell = kept_cell(area, before.page_size)

  require before.is_valid(was), bounds.contains(area), not area.is_empty(), region.area() == bounds
  require every address: Int {
    if page_touches(address, before.page_size, area) {
      before.covers(address) and before.state(address) is :withheld | :kept
    }
  }

  require identical(after, FreeLists {
    ..before,
    cells: proof_only(before.cells.painted(cell.start, cell.end, cell)),
  })

  require every address: Address {
    is_tag = before.tag_place(area.start) <= address < before.tags_end(area)
    region.at(address) == if is_tag { kept_tag } else { was.at(address) }
  }

  claim after.is_valid(region) and region.is_same_outside(was, before.directory)
  claim every address: Int {
    page_touches(address, before.page_size, area) == (cell.start <= address < cell.end)
  }

  prove every address in cell.start..cell.end { not before.cells.at(address).is_in_run() }
  last = page_number(area.end - 1, before.page_size)
  ranks_grow(before.index, last, last + 1)
  prove after.has_sound_runs(bounds)
  prove after.is_joined()

  prove every address in bounds.start..bounds.end { after.has_right_tag(region, address) } by {
    touched_tags_are(before, address, area)
  }

  links_unchanged(before, was, after, region)
  painting_changes_free_bytes(before, cell, false)
}
