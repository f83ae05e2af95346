// The allocator that takes over at the handover, and its public calls.
part of bootmem

pub unique type PageAllocator {
  region: Region,
  lists: FreeLists,
  // Reclaiming swaps the table for fences, unless it would take too many. One or the other has to
  // say which bytes beside a permanent block are reserved.
  boot_table: SpanTable?,
  fences: Fences = Fences.new(),
  has_reclaimed: Bool = false,
  floors: [Floor; max_zones] = [0; max_zones],
  usages: ProofOnly<ByteMap<Usage>>,  // What the table said at the handover.
  snapshot: ProofOnly<Region>,        // The region as the allocator's own last write left it.
}
  // The kernel writes only to its blocks. No other claim may read the region (see snapshot.stet).
  claim @region.area() == @snapshot.area() and every address: Int {
    @may_lend(address) or @region.at(address) == @snapshot.at(address)
  }
  // The pages that are free or taken are just those that were wholly free, and after reclaiming,
  // all those with no reserved byte, no permanent block and none of the records that it keeps.
  // Those that `reserve_page` has set aside are neither.
  claim every address: Int {
    @is_set_aside(address)
      or (@lists.state(address) is :free | :taken)
        == if @has_reclaimed {
          handover.is_in_spare_page(@usages, @lists.page_size, @keeps_table(), address)
        } else {
          handover.is_in_free_page(@usages, @lists.page_size, address)
        }
  }
  // The table lasts until reclaiming, and past it only if it has to.
  claim @has_reclaimed or @boot_table is not none
  claim if @keeps_table() {
    handover.crowding(@usages, @lists.page_size, @snapshot.area().start, @snapshot.area().end) > 32
  }
  // The records in the region agree with that.
  claim @lists.is_valid(@snapshot)
  claim @lists.zones.are_whole_pages(@lists.page_size)
  claim handover.lists_directory(@usages, @lists)
    and handover.is_reserved_outside(@usages, @snapshot.area())
  claim if @boot_table is some(table) {
    table.is_valid(@snapshot) and identical(table.usages, @usages)
  }
  claim every address: Int {
    if @has_reclaimed {
      @usages.at(address) is not :permanent or @lists.state(address) is :kept
    } else {
      @lists.state(address) is not :kept
    }
  }
  claim every address: Int {
    (if @lists.state(address) is :kept { @is_in_permanent_page(address) })
      and if @is_set_aside(address) { @is_retired(address) }
  }
  claim if @boot_table is none {
    not @fences.has_overflowed()
      and handover.are_fenced(
        @fences,
        @usages,
        @lists,
        @snapshot.area().start,
        @snapshot.area().end,
      )
  }
  // A call writes only the directory and pages that are free, before it or after it.
  claim every pub method except [bytes, edit_bytes] {
    @page_size() == (old self).page_size() and every address: Int {
      @usage(address) == (old self).usage(address)
        and (@byte(address) == (old self).byte(address)
          or @usage(address) is :directory
          or @is_free(address)
          or (old self).is_free(address))
    }
  }
  claim every pub method except [bytes, edit_bytes, reclaim] {
    @is_reclaimed() == (old self).is_reclaimed() and @keeps_table() == (old self).keeps_table()
  }
  claim every pub method except [bytes, edit_bytes] {
    identical(@lists.zones, (old self).lists.zones)
  }
  claim every pub method except [bytes, edit_bytes, set_floor] { @floors == old @floors }
  claim every pub method except [bytes, edit_bytes, reserve_page] {
    every address: Int { @is_set_aside(address) == (old self).is_set_aside(address) }
  }
  // No call writes a page that's retired, or brings one back into use.
  claim every pub method except [bytes, edit_bytes] {
    every address: Int {
      if (old self).is_retired(address) {
        @is_retired(address) and @byte(address) == (old self).byte(address)
      }
    }
  }

// Frees the startup blocks, the firmware's temporary areas and the boot allocator's table. Returns
// how many pages that gained, which is 0 if it has been done before. The table stays if more than
// 32 reserved areas share pages with permanent blocks.
pub fn PageAllocator.reclaim(edit self) -> Size {
  claim never allocates

  // What's taken stays taken, and every other page that it may have is now free.
  claim @is_reclaimed() and result == @free_pages() - (old self).free_pages()
  claim if (old self).is_reclaimed() { identical(self, old self) }
  claim every address: Int {
    @taken_from(address) == (old self).taken_from(address)
      and @is_free(address)
        == (@taken_from(address) is none
          and not @is_set_aside(address)
          and handover.is_in_spare_page(@usages, @page_size(), @keeps_table(), address))
  }

  if @has_reclaimed { return 0 }
  proof @records_are_intact()
  table = @boot_table.take() else panic("the table lasts until reclaiming")
  before = @lists.free_pages()
  handover.keep_permanent_pages(table, edit @region, edit @lists)
  @fences = handover.find_fences(table, @region, @lists)
  keeps_table = @fences.has_overflowed()
  @boot_table = handover.add_startup_pages(table, keeps_table, edit @region, edit @lists)
  @has_reclaimed = true
  @snapshot = proof_only(@region)
  @lists.free_pages() - before
}

// How many pages are free, including those that a floor guards.
pub fn PageAllocator.free_pages(self) -> Size {
  claim result == @free_total() and result * @page_size() == @lists.free_bytes()
  claim result == range_list(0, @lists.zones.top + 1).sum(zone => @free_in(zone))

  @lists.free_pages()
}

// How many of those are in a zone, which has to exist.
pub fn PageAllocator.free_pages_in(self, zone: Zone) -> Size {
  require zone <= @lists.zones.top
  claim result == @free_in(zone) and result * @page_size() == @lists.free_bytes_in(zone)

  @lists.free_counts[zone]
}

// Has a zone refuse any request that reaches above it, and would leave it fewer free pages than
// this. The zone has to exist, and can't be the top one.
pub fn PageAllocator.set_floor(edit self, zone: Zone, pages: Floor) {
  require zone < @lists.zones.top
  claim never allocates
  claim every other: Zone {
    @floor(other) == if other == zone { pages } else { (old self).floor(other) }
  }

  claim identical(self, PageAllocator { ..old self, floors: @floors })

  @floors[zone] = pages
}

// Takes 2^order pages in a row, at an address that's a multiple of their size, from the highest
// zone that has them `within` the bounds and whose floor allows it. They aren't cleared. Bounds
// that cut through a zone may cost a step for each of its free runs.
pub fn PageAllocator.allocate(edit self, order: Order = 0, within: Area = anywhere) -> Block
    fails Problem {
  claim never allocates

  claim if succeeds {
    result.area.size() == @page_size() << order
      and result.area.start % result.area.size() == 0
      and within.contains(result.area)
  }

  claim if succeeds {
    result.origin is :free_lists and @lists.has_taken(result.area)
  }

  // It takes only pages that were free, which then aren't, and it changes no other page.
  claim every address: Int {
    if succeeds and result.area.has(address) {
      (old self).is_free(address) and @taken_from(address) == result.area.start
    } else {
      @is_free(address) == (old self).is_free(address)
        and @taken_from(address) == (old self).taken_from(address)
    }
  }

  claim if succeeds { @free_total() == (old self).free_total() - (1 << order) }
  claim if fails { fails :out_of_memory and identical(self, old self) }

  // No zone that could serve it is passed over for a lower one, or for a refusal.
  claim every zone: Zone {
    if (old self).can_serve(zone, order, within) {
      succeeds and result.area.start >= @zone(zone).start
    }
  }

  // The pages are all in one zone, which could serve it.
  claim if succeeds {
    any zone: Zone {
      @zone(zone).contains(result.area) and (old self).can_serve(zone, order, within)
    }
  }

  // A request that reaches above a zone never takes it below its floor, or further below.
  claim every zone: Zone {
    if within.end > @zone(zone).end {
      @free_in(zone) >= min((old self).free_in(zone), @floor(zone))
    }
  }

  // With no floors, no free page is out of reach.
  claim if fails
      and order == 0
      and within == anywhere
      and (every zone: Zone { @floor(zone) == 0 }) {
    (every address: Int { not @is_free(address) }) and @free_total() == 0
  }

  proof @records_are_intact()
  proof free_lists.only_free_bytes_count(@lists, @region)
  prove every address: Int {
    if @is_free(address) and @floor(@lists.zones.zone_of(address)) == 0 {
      @can_serve(@lists.zones.zone_of(address), 0, anywhere)
    }
  } by {
    free_lists.free_byte_is_room(@lists, @region, address)
  }

  for zone in reverse 0..@lists.zones.top + 1 {
    if @is_barred_by_floor(zone, order, within) { continue }
    run = @lists.take_run(edit @region, zone, order, within) else continue
    proof table_is_unwritten(old self, @lists, @region)
    @snapshot = proof_only(@region)
    return Block { area: run, origin: :free_lists }
  }

  fail :out_of_memory
}

// Gives back all the pages that `allocate` returned at this address. Any other address is refused,
// and so is freeing twice.
pub fn PageAllocator.free(edit self, address: Address) fails Problem {
  claim never allocates

  claim succeeds == ((old self).taken_from(address) == address)
  claim every other: Int {
    if (old self).taken_from(other) == address {
      succeeds and @is_free(other)
    } else {
      @is_free(other) == (old self).is_free(other)
        and @taken_from(other) == (old self).taken_from(other)
    }
  }

  proof @records_are_intact()
  if not @lists.put_back(edit @region, address) { fail :not_allocated }
  proof table_is_unwritten(old self, @lists, @region)
  @snapshot = proof_only(@region)
}

// Keeps the page that has an address from ever being written or given out again. It's refused if
// any of the page is in a live block or one of the allocator's tables. What lies outside the region
// is ignored. Nothing that the page holds is trusted, since its cells may have failed.
pub fn PageAllocator.reserve_page(edit self, address: Address) fails Problem {
  spec start = page_start(address, (old self).page_size())
  spec end = start + (old self).page_size()
  claim never allocates

  claim fails == any other in start..end { (old self).is_in_use(other) }
  claim if fails { fails :in_use }
  claim if fails or (old self).is_retired(address) or (old self).usage(address) is :reserved {
    identical(self, old self)
  }

  // The whole page goes out of use without being written, and no other page changes hands.
  claim every other: Int {
    if succeeds and start <= other < end {
      @is_retired(other) and @byte(other) == (old self).byte(other)
    } else {
      @is_free(other) == (old self).is_free(other)
        and @is_set_aside(other) == (old self).is_set_aside(other)
    }
  }

  claim every other: Int { @taken_from(other) == (old self).taken_from(other) }
  claim every zone: Zone {
    was_counted = (old self).is_free(address) and @zone(zone).has(address)
    @free_in(zone) == (old self).free_in(zone) - if was_counted { 1 } else { 0 }
  }

  proof @records_are_intact()
  proof rounds_to_page(address, @page_size())
  proof handover.page_is_alike(@usages, @page_size(), address)
  page = Area.page_around(address, @lists.page_size).intersection(@region.area())
  if page.is_empty() { return }

  // This has to come before either table is read, since the failed cell may be in one.
  if @has_table_in(page) { fail :in_use }

  // Checking the page's links has to wait for memory, and starting now hides most of that.
  @region.prefetch(page.start)
  proof free_lists.page_has_one_state(@lists, @region, page.start)
  match @lists.state_of(@region, page.start) {
    :taken | :kept => fail :in_use
    :free => {}
    :set_aside => return
    :withheld => {
      if @has_early_block(page) { fail :in_use }
      if not @will_reclaim(page) { return }
    }
  }

  @lists.set_aside(edit @region, page.start, proof_only(@region))
  proof table_is_unwritten(old self, @lists, @region)
  @snapshot = proof_only(@region)
}

// Returns the pages that `allocate` returned at this address, unless they've been freed. It's for
// a kernel that has kept only the address, as in a page table.
pub fn PageAllocator.block_at(self, address: Address) -> Block? {
  claim (result is not none) == (@taken_from(address) == address)
  claim if result is some(block) { block.area.start == address and @lists.has_taken(block.area) }

  proof @records_are_intact()
  Block { area: try @lists.taken_run(@region, address), origin: :free_lists }
}

// Whether the block's memory is still given out, by this allocator or the one that handed over.
pub fn PageAllocator.is_live(self, block: Block) -> Bool {
  claim if @has_carved(block) { result }
  claim if block.origin is :free_lists { result == @lists.has_taken(block.area) }
  claim if result {
    every address in block.area.start..block.area.end { @may_lend(address) }
  }

  // An early block never reaches pages that have been taken since.
  claim if result and block.origin is :carved(_) {
    every address in block.area.start..block.area.end { @taken_from(address) is none }
  }

  proof @records_are_intact()
  prove if @has_carved(block) {
    @usage(block.area.start) is not :reserved and @usage(block.area.end - 1) is not :reserved
  }

  match block.origin {
    :carved(:startup) if @has_reclaimed => false
    :carved(lifetime) => if @boot_table is some(table) {
      table.is_all(@region, block.area, lifetime.usage())
    } else {
      @lists.keeps_all(@region, block.area)
        and not @lists.directory.overlaps(block.area)
        and not @fences.overlap(block.area)
    }
    :free_lists => @lists.taken_run(@region, block.area.start) == block.area
  }
}

// Returns a live block's bytes. A function that changes them has to be proved to leave the
// allocator sound, which fails if it's long, so prefer `edit_bytes` for that.
pub fn PageAllocator.bytes(self, block: Block) -> edit [u8] {
  if not @is_live(block) { panic("the block isn't live in this allocator") }
  @region.slice(block.area)
}

// Calls `change` on a live block's bytes, where they lie, and returns what it returns.
pub fn PageAllocator.edit_bytes<R: Owned, E>(
  edit self,
  block: Block,
  change: fn(edit [u8]) -> R fails E,
) -> R fails E {
  change(edit @bytes(block))
}

// Returns any part of the region to read.
pub fn PageAllocator.peek(self, area: Area) -> [u8] {
  claim result.size == area.size() and every i, byte in result { byte == @byte(area.start + i) }

  @region.slice(area)
}
