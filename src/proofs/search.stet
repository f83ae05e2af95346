// Why a search of a zone's lists overlooks no aligned run of free pages.
part of free_lists

// Whether the other half of the next larger run is free, whole and in the same zone.
spec fn FreeLists.has_free_buddy(self, run: Int, order: Order) -> Bool {
  (size, zone) = (@size_of(order), @zones.zone_of(run))
  (is_aligned(run, 2 * size) and @belongs(run + size, zone, order))
    or (is_aligned(run - size, 2 * size) and @belongs(run - size, zone, order))
}

// Whether all the free runs that could be joined have been.
spec fn FreeLists.is_joined(self) -> Bool {
  opaque

  every run: Int {
    if @is_free_run(run) { not @has_free_buddy(run, @cells.at(run).order) }
  }
}

proof fn runs_stay_joined(before: FreeLists, after: FreeLists, cell: Cell) {
  require before.is_joined(),
    after.page_size == before.page_size,
    identical(after.zones, before.zones)
  require identical(after.cells, before.cells.painted(cell.start, cell.end, cell))
  require if cell.state is :free { not before.has_free_buddy(cell.start, cell.order) }
  claim after.is_joined()

  prove every run: Int {
    if after.is_free_run(run) { not after.has_free_buddy(run, after.cells.at(run).order) }
  } by {
    order = after.cells.at(run).order
    if run == cell.start and cell.start < cell.end {
      prove not before.has_free_buddy(run, order)
    } else {
      prove before.is_free_run(run) and before.cells.at(run).order == order
      prove not before.has_free_buddy(run, order)
    }
  }
}

// An aligned stretch of free pages in one zone is part of one free run. If it weren't, some two
// halves would have been left apart.
proof fn room_is_in_one_run(
  lists: FreeLists,
  bounds: Area,
  start: Address,
  zone: Zone,
  order: Order,
) {
  require lists.has_sound_runs(bounds),
    lists.is_joined(),
    lists.has_room_at(start, zone, order, anywhere)
  decreases order

  spec cell = lists.cells.at(start)
  claim cell.order >= order and lists.belongs(cell.start, zone, cell.order)
  claim 0 <= cell.start <= start
    and start + lists.size_of(order) <= cell.start + lists.size_of(cell.order)

  run_at(lists, bounds, start)
  if order > 0 {
    half = order - 1
    upper = start + lists.size_of(half)
    run_has_halves(start, lists.page_size, half, order)
    room_is_in_one_run(lists, bounds, start, zone, half)
    room_is_in_one_run(lists, bounds, upper, zone, half)
    run_at(lists, bounds, upper)
    other = lists.cells.at(upper)
    if other.order >= order {
      runs_nest(lists.page_size, start, order, other.start, other.order)
    } else {
      prove if cell.order == half { lists.has_free_buddy(start, half) }
    }
  }

  prove cell.order >= order
  runs_nest(lists.page_size, start, order, cell.start, cell.order)
}

// Whether following the links from one run leads to another.
spec fn FreeLists.leads_to(self, region: Region, from: Int, run: Int) -> Bool {
  opaque

  decreases max(@cells.at(from).age - @cells.at(run).age + 1, 0)

  next = next_of(region, from)
  from != no_run
    and (from == run
      or (@cells.at(run).age <= @cells.at(next).age < @cells.at(from).age
        and @leads_to(region, next, run)))
}

// No free run is lost, since following its links back leads to its list's head.
proof fn is_reachable(
  lists: FreeLists,
  region: Region,
  from: Address,
  run: Int,
  zone: Zone,
  order: Order,
) {
  require lists.has_right_links(region),
    lists.belongs(from, zone, order),
    not lists.is_free_run(no_run)
  require lists.leads_to(region, from, run)
  decreases max(lists.clock.now - lists.cells.at(from).age, 0)
  claim lists.leads_to(region, lists.heads[zone][order], run)

  previous = previous_of(region, from)
  if previous != no_run { is_reachable(lists, region, previous, run, zone, order) }
}

// Whether the free run that has an address is large enough for a request, and can be reached.
spec fn FreeLists.lists_room_at(
  self,
  region: Region,
  start: Int,
  zone: Zone,
  order: Order,
) -> Bool {
  cell = @cells.at(start)
  cell.order >= order
    and cell.start <= start
    and start + @size_of(order) <= cell.start + @size_of(cell.order)
    and @belongs(cell.start, zone, cell.order)
    and @leads_to(region, @heads[zone][cell.order], cell.start)
    and has_bit(@filled_orders[zone], cell.order)
}

proof fn all_room_is_listed(
  lists: FreeLists,
  region: Region,
  zone: Zone,
  order: Order,
  within: Area,
) {
  require lists.is_stored_in(region)
  claim every start: Address {
    if lists.has_room_at(start, zone, order, within) {
      lists.lists_room_at(region, start, zone, order)
    }
  } by {
    cell = lists.cells.at(start)
    room_is_in_one_run(lists, region.area(), start, zone, order)
    is_reachable(lists, region, cell.start, cell.start, zone, cell.order)
  }
}

// Whether a source is a free run of the zone, with an aligned part that's inside the bounds.
spec fn FreeLists.can_supply(self, source: Source, zone: Zone, order: Order, within: Area) -> Bool {
  Source { whole, whole_order, run } = source
  @belongs(whole, zone, whole_order)
    and order <= whole_order
    and is_aligned(run, @size_of(order))
    and max(whole, within.start) <= run
    and run + @size_of(order) <= min(whole + @size_of(whole_order), within.end)
}

// Whether a search has come to the answer that it should.
spec fn FreeLists.is_answer(self, found: Source?, zone: Zone, order: Order, within: Area) -> Bool {
  if found is some(source) { return @can_supply(source, zone, order, within) }
  every start: Address { not @has_room_at(start, zone, order, within) }
}

proof fn no_bit_above(bits: u64, order: Order) {
  require bits >> order == 0
  claim every higher: Order { higher < order or not has_bit(bits, higher) }
}

proof fn free_byte_counts(cells: ByteMap<Cell>, address: Int, start: Int, end: Int) {
  require 0 <= start <= end
  decreases end - start

  spec is_counted = start <= address < end and cells.at(address).state is :free
  claim free_below(cells, end) - free_below(cells, start) >= if is_counted { 1 } else { 0 }

  if start < end { free_byte_counts(cells, address, start, end - 1) }
}
