// The terms that the free lists' claims are written in, and the lemmas that other modules use.
// They're never compiled.
part of free_lists

pub spec fn FreeLists.state(self, address: Int) -> State { @cells.at(address).state }

// What `add` makes of a page.
pub spec fn State.once_added(self) -> State {
  if self is :set_aside { :set_aside } else { :free }
}

// Whether the page that has an address has a byte in the directory.
pub spec fn FreeLists.covers(self, address: Int) -> Bool {
  @index.lists(page_number(address, @page_size))
}

pub spec fn FreeLists.covers_all(self, start: Int, end: Int) -> Bool {
  every address in start..end { @covers(address) }
}

spec fn FreeLists.are_listed_pages(self, region: Region, area: Area) -> Bool {
  region.area().contains(area)
    and is_aligned(area.start, @page_size)
    and is_aligned(area.end, @page_size)
    and @covers_all(area.start, area.end)
}

pub spec fn FreeLists.can_set_aside(self, bounds: Area, page: Int) -> Bool {
  @can_hold(bounds, page, 0) and (@state(page) is :free or @withholds(page, page + @page_size))
}

spec fn FreeLists.is_in_window(self, window: Window, address: Int) -> Bool {
  @index.has_window(window) and window.start <= page_number(address, @page_size) < window.end
}

// Whether the directory and the links say just what `cells` does.
spec fn FreeLists.is_stored_in(self, region: Region) -> Bool {
  @has_right_runs(region) and @has_right_links(region)
}

// Whether they would in `sound`, from which the region differs only inside one free run.
spec fn FreeLists.is_sound_but_for(
  self,
  region: Region,
  sound: Region,
  run: Int,
  order: Order,
) -> Bool {
  @is_stored_in(sound)
    and @has_run(run, order, :free)
    and differ_only_in(region, sound, run, run + @size_of(order))
}

spec fn differ_only_in(region: Region, other: Region, start: Int, end: Int) -> Bool {
  region.area() == other.area() and every address: Address {
    start <= address < end or region.at(address) == other.at(address)
  }
}

pub spec fn FreeLists.is_valid(self, region: Region) -> Bool {
  @is_stored_in(region)
    and @has_right_counts()
    and (@has_set_aside or every address: Int { @state(address) is not :set_aside })
}

// Whether a zone has an aligned run of free pages here that's inside the bounds, however those
// pages are grouped in the lists.
pub spec fn FreeLists.has_room_at(
  self,
  start: Int,
  zone: Zone,
  order: Order,
  within: Area,
) -> Bool {
  end = start + @size_of(order)
  is_aligned(start, @size_of(order))
    and max(within.start, @zones.area(zone).start) <= start
    and end <= min(within.end, @zones.area(zone).end)
    and every address in start..end { @state(address) is :free }
}

// Whether an area is exactly one run that has been taken.
pub spec fn FreeLists.has_taken(self, area: Area) -> Bool {
  cell = @cells.at(area.start)
  cell.state is :taken and cell.start == area.start and cell.end == area.end
}

// Whether start..end has a new state, and nothing else has changed but how free pages are grouped.
spec fn FreeLists.sets_just(self, before: FreeLists, start: Int, end: Int, state: State) -> Bool {
  every address: Int {
    if start <= address < end {
      @state(address) == state
    } else {
      @state(address) == before.state(address)
        and (@state(address) is :free or @cells.at(address) == before.cells.at(address))
    }
  }
}

pub spec fn FreeLists.has_same_runs(self, before: FreeLists) -> Bool {
  @page_size == before.page_size
    and @directory == before.directory
    and identical(@index, before.index)
    and identical(@zones, before.zones)
    and @free_counts == before.free_counts
    and every address: Int {
      (@state(address) is :free) == (before.state(address) is :free)
        and (@state(address) is :set_aside) == (before.state(address) is :set_aside)
        and @taken_from(address) == before.taken_from(address)
    }
}

// Where the taken run that has an address starts.
pub spec fn FreeLists.taken_from(self, address: Int) -> Int? {
  if @state(address) is :taken { @cells.at(address).start } else { none }
}

// Whether a change wrote only the directory, and bytes that were free before it or are after it.
pub spec fn FreeLists.wrote_only_own(self, region: Region, before: FreeLists, was: Region) -> Bool {
  @page_size == before.page_size
    and @directory == before.directory
    and identical(@index, before.index)
    and identical(@zones, before.zones)
    and region.area() == was.area()
    and every address: Address {
      region.at(address) == was.at(address)
        or @directory.has(address)
        or @state(address) is :free
        or before.state(address) is :free
    }
}

// Whether it wrote only the directory, and bytes that are still free.
spec fn FreeLists.wrote_only_free(self, region: Region, was: Region) -> Bool {
  every address: Address {
    region.at(address) == was.at(address) or @directory.has(address) or @state(address) is :free
  }
}

// Whether start..end has a new state, and every other byte is in the run that it was in.
spec fn FreeLists.changes_just(
  self,
  before: FreeLists,
  start: Int,
  end: Int,
  state: State,
) -> Bool {
  every address: Int {
    if start <= address < end {
      @state(address) == state
    } else {
      @cells.at(address) == before.cells.at(address)
    }
  }
}

pub spec fn FreeLists.free_bytes(self) -> Int { free_below(@cells, address_limit) }

pub spec fn FreeLists.free_bytes_in(self, zone: Zone) -> Int {
  free_below(@cells, @zones.area(zone).end) - free_below(@cells, @zones.area(zone).start)
}

// A zone that has a free byte has room for a page, and counts at least one.
pub proof fn free_byte_is_room(lists: FreeLists, region: Region, address: Int) {
  require lists.is_valid(region), lists.state(address) is :free
  require Int.min_value() <= address <= Int.max_value()

  spec zone = lists.zones.zone_of(address)
  claim lists.free_counts[zone] > 0
  claim any start: Address { lists.has_room_at(start, zone, 0, anywhere) }

  cell = lists.cells.at(address)
  run_at(lists, region.area(), address)
  prove lists.has_room_at(cell.start, zone, 0, anywhere)
  free_byte_counts(lists.cells, address, lists.zones.area(zone).start, lists.zones.area(zone).end)
}

pub proof fn only_free_bytes_count(lists: FreeLists, region: Region) {
  require lists.is_valid(region)
  claim if every address: Int { lists.state(address) is not :free } {
    every zone: Zone { lists.free_counts[zone] == 0 }
  } by {
    prove every end: Address { free_below(lists.cells, end) == 0 }
  }
}

// A listed page lies in one zone, so only the region's edge or the directory can keep it from being
// a run.
pub proof fn page_is_listed(lists: FreeLists, region: Region, page: Address) {
  require lists.is_valid(region), lists.zones.are_whole_pages(lists.page_size)
  require is_aligned(page, lists.page_size), lists.covers(page), region.area().has(page)

  spec end = page + lists.page_size
  claim if end <= region.area().end
      and (every address in page..end { not lists.directory.has(address) }) {
    lists.can_hold(region.area(), page, 0)
  }

  tag_at(lists, region, page)
  prove is_aligned(lists.zones.area(lists.zones.zone_of(page)).end, lists.page_size)
}

// All of a page's bytes are in one state, and a page that's free or taken is wholly in the region.
pub proof fn page_has_one_state(lists: FreeLists, region: Region, address: Address) {
  require lists.is_valid(region), region.area().has(address)

  spec page = page_start(address, lists.page_size)
  spec cell = lists.cells.at(address)
  claim if cell.is_in_run() { lists.can_hold(region.area(), page, 0) }
  claim every other in page..page + lists.page_size {
    if region.area().has(other) { lists.state(other) == lists.state(address) }
  }

  page_is_in_run(lists, region.area(), address)
  prove every other in page..page + lists.page_size {
    if region.area().has(other) { lists.state(other) == lists.state(address) }
  } by {
    same_page(address, other, lists.page_size)
  }
}

// The lists depend on no part of the region but the directory and the free pages.
pub proof fn only_own_bytes_matter(lists: FreeLists, before: Region, after: Region) {
  require lists.is_valid(before), after.is_same_in(before, lists.directory)
  require every address: Address {
    if lists.state(address) is :free { after.at(address) == before.at(address) }
  }

  claim lists.is_valid(after)

  links_unchanged(lists, before, lists, after)
}
