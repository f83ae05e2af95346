// Memory for a kernel that has no heap yet.
//
// A BootAllocator reads the firmware's map and carves early blocks. `hand_over` then turns it into
// a PageAllocator, whose `reclaim` frees all that was needed only for starting up.

pub module

part src/proofs/bootmem

import ./src/area { Request, anywhere, nowhere }
import ./src/byte_map { ByteMap }
import ./src/fences { Fences }
import ./src/firmware
import ./src/free_lists { FreeLists }
import ./src/handover
import ./src/page_index { PageIndex }
import ./src/problem
import ./src/proofs/alignment { page_number, page_start, rounds_to_page }
import ./src/region { Region }
import ./src/sorting
import ./src/span
import ./src/span_table { SpanTable, directory_request, room_is_in_region }
import ./src/zones { Zones, max_zones }

pub type Address = area.Address
pub type Alignment = area.Alignment
pub type Area = area.Area
pub type BlockSize = area.BlockSize
pub type Entry = firmware.Entry
pub type Kind = firmware.Kind
pub type Order = free_lists.Order
pub type PageSize = free_lists.PageSize
pub type Problem = problem.Problem
pub type Span = span.Span
pub type Usage = span.Usage
pub type Zone = zones.Zone

// How many pages a zone keeps from requests that reach above it.
pub type Floor = Int where it >= 0

// A startup block is the kernel's only until it reclaims it.
pub type Lifetime = permanent | startup

table Lifetime.usage(self) -> Usage {
  :permanent => :permanent
  :startup   => :startup
}

// The other claims use that table too, so they wouldn't notice a slip in it.
claim Lifetime.permanent.usage() is :permanent and Lifetime.startup.usage() is :startup

// The two kinds of block start from opposite ends of memory, so that permanent ones are packed into
// few pages, and startup ones leave whole pages behind.
table Lifetime.side(self) -> area.Side {
  :permanent => :bottom
  :startup   => :top
}

// Memory that an allocator has given out. Only an allocator can make one.
pub type Block { pub readonly area: Area, origin: Origin }

type Origin = carved(Lifetime) | free_lists

pub unique type BootAllocator {
  region: Region,
  table: SpanTable,
  page_size: PageSize,
  // This is set aside from the start, so that the handover can't fail. It isn't written until then.
  directory: Area,
  index: PageIndex,
  zones: Zones,
  snapshot: ProofOnly<Region>,  // The region as the allocator's own last write left it.
}
  // A kernel that writes through `bytes` has to prove again each claim that reads the region. So
  // only this simple one does, and the others read the snapshot.
  claim @region.area() == @snapshot.area() and every address: Int {
    @usage(address) is :permanent | :startup or @region.at(address) == @snapshot.at(address)
  }
  claim @table.is_valid(@snapshot)
  claim @zones.are_whole_pages(@page_size)
  claim every address: Int {
    (@table.usages.at(address) is :directory) == @directory.has(address)
  }
  // The directory has a byte for every page that isn't wholly reserved.
  claim @directory.size() == @index.rank(area.address_limit)
  claim every address: Int {
    @table.usages.at(address) is :reserved or @index.lists(page_number(address, @page_size))
  }
  claim every pub method except [bytes, edit_bytes] { identical(@zones, (old self).zones) }
  // No call writes a byte that's reserved, temporary or in a block, or takes a reservation back.
  claim every pub method except [bytes, edit_bytes] {
    every address: Int {
      ((old self).owner(address) is :free or @byte(address) == (old self).byte(address))
        and if (old self).owner(address) is :reserved { @owner(address) is :reserved }
    }
  }

// Takes charge of `memory`, whose first byte has the physical address `base`. The map's entries may
// overlap and come in any order, and are sorted in place. From here on any usable byte may be
// written, so whatever has to survive, such as the kernel's own image, belongs in the map.
//
// Up to three `boundaries` cut the addresses into zones. They have to be strictly rising multiples
// of the page size, above 0 and below 2^56.
pub fn BootAllocator.new(
  take memory: List<u8>,
  base: Address,
  edit map: [Entry],
  page_size: PageSize = 4096,
  boundaries: [Int] = [],
) -> BootAllocator fails Problem {
  require base + memory.size <= area.address_limit
  claim never allocates

  claim if succeeds {
    result.page_size == page_size and result.zones.are_cut_at(boundaries)
  }

  claim if succeeds { result.has_best_directory() }

  // The most restrictive entry wins, and only the bytes that it leaves free may have been written.
  claim if succeeds {
    every address: Int {
      if base <= address < base + (old memory).size {
        result.owner(address) == firmware.strictest(old map, address)
          and (result.owner(address) is :free
            or result.byte(address) == (old memory)[address - base])
      } else {
        result.owner(address) is :reserved
      }
    }
  }

  zones = Zones.new(boundaries, page_size)
  if memory.is_empty() { fail :no_room_for_table }
  var region = Region.new(memory, base)
  sorting.sort(edit map)
  proof firmware.order_is_ignored(map, old map)
  spans = firmware.resolve(map, region.area())
  index = PageIndex.new(spans, page_size)
  if index.size() == 0 { fail :no_room_for_table }
  request = directory_request(index.size())
  var table = SpanTable.new(edit region, spans, request.size, zones)
  proof room_is_in_region(table, region, request.size)
  directory = table.find_best_room(region, zones, request) else fail :no_room_for_table
  table.paint(edit region, Span { area: directory, usage: :directory })
  BootAllocator { region, table, page_size, directory, index, zones, snapshot: proof_only(region) }
}

// Carves a block. A permanent one takes the lowest of the places that start in the highest zone,
// and a startup one the highest place. `within` is for a device that can reach only some addresses.
// The block isn't cleared. If no free place fits in any zone, the bytes under the allocator's own
// tables count as free too, and the tables move.
pub fn BootAllocator.allocate(
  edit self,
  size: BlockSize,
  lifetime: Lifetime,
  align: Alignment = 8,
  within: Area = anywhere,
) -> Block fails Problem {
  claim never allocates
  claim if succeeds {
    result.area.size() == size and result.area.start % align == 0 and within.contains(result.area)
  }

  claim if succeeds {
    @table.is_outside(result.area)
      and not @directory.overlaps(result.area)
      and @region.is_same_in(old @region, result.area)
  }

  claim @directory == old @directory or (succeeds and (old @directory).overlaps(result.area))
  claim @directory == old @directory or @has_best_directory()

  // The block takes only bytes that were free or under a table, and no other byte changes hands.
  claim every address: Int {
    if succeeds and result.area.has(address) {
      (old self).owner(address) is :free and @usage(address) == lifetime.usage()
    } else {
      @owner(address) == (old self).owner(address)
    }
  }

  claim if succeeds { @has_given_out(result) }

  // No free place that fits is overlooked, and no table makes way while there is one.
  claim every start: Address {
    if start % align == 0
        and within.start <= start
        and start + size <= within.end
        and (every address in start..start + size { (old self).usage(address) is :free }) {
      if succeeds {
        (old @table).gives(result.area, :free)
          and if lifetime is :permanent {
            @zones.prefers(:bottom, result.area.start, start)
          } else {
            result.area.start >= start
          }
      } else {
        fails :no_room_for_table
      }
    }
  }

  // Failing that, nor is any place that would be free with the tables gone.
  claim every start: Address {
    if start % align == 0
        and within.start <= start
        and start + size <= within.end
        and (every address in start..start + size { (old self).owner(address) is :free }) {
      if succeeds {
        (old @table).gives(result.area, :free)
          or if lifetime is :permanent {
            @zones.prefers(:bottom, result.area.start, start)
          } else {
            result.area.start >= start
          }
      } else {
        fails :no_room_for_table
      }
    }
  }

  // It's refused for lack of room only over a place that would leave the tables none to move to.
  claim if fails :no_room_for_table {
    any start: Address {
      start % align == 0
        and within.start <= start
        and start + size <= within.end
        and (every address in start..start + size { (old self).owner(address) is :free })
        and not (old self).could_move_tables_from(start, start + size)
    }
  }

  request = Request { size, align, side: lifetime.side(), bounds: within }
  proof room_is_in_region(@table, @region, size)
  free_place = @table.find_best_room(@region, @zones, request)
  found = free_place else @table.find_best_room_without_tables(@region, @zones, request)
  place = found else fail :out_of_memory
  @mark(Span { area: place, usage: lifetime.usage() })
  Block { area: place, origin: :carved(lifetime) }
}

// Keeps an area from ever being written or given out again. It's refused if any of it is in a
// block, since the block's owner could still write there. If the allocator's own records are in the
// way, they move. As in the map, what lies outside the region is ignored.
pub fn BootAllocator.reserve(edit self, area: Area) fails Problem {
  claim never allocates

  // Whether or not it succeeds, it writes no byte of the area.
  claim @region.is_same_in(old @region, area)

  spec in_region = area.intersection((old @region).area())
  claim if succeeds {
    @table.is_outside(in_region) and not @directory.overlaps(in_region)
  }

  claim @directory == old @directory or @has_best_directory()

  // If it succeeds, the whole area is reserved, and none of it was in a block. No other byte
  // changes hands.
  claim every address: Int {
    if succeeds and area.has(address) {
      @usage(address) is :reserved and (old self).usage(address) is not (:permanent | :startup)
    } else {
      @owner(address) == (old self).owner(address)
    }
  }

  claim (fails :in_use)
    == any address in area.start..area.end { (old self).usage(address) is :permanent | :startup }

  claim if fails :no_room_for_table { not (old self).could_move_tables_from(area.start, area.end) }

  proof table_is_intact(self)
  wanted = area.intersection(@region.area())
  if wanted.is_empty() { return }
  if @table.any_in(@region, wanted, usage => usage is :permanent | :startup) { fail :in_use }
  @mark(Span { area: wanted, usage: :reserved })
}

// Gives an area a new usage, and moves whichever of the tables lie there out of it.
fn BootAllocator.mark(edit self, span: Span) fails Problem {
  proved require span.usage is :reserved | :permanent | :startup
  proved require every address in span.area.start..span.area.end {
    span.usage is :reserved or @owner(address) is :free
  }

  claim @region.is_same_in(old @region, span.area)
  claim @directory == old @directory or (succeeds and (old @directory).overlaps(span.area))
  claim @directory == old @directory or @has_best_directory()
  claim identical(@zones, old @zones)
  claim if succeeds {
    @table.is_outside(span.area) and not @directory.overlaps(span.area)
  } else {
    fails :no_room_for_table
      and not (old self).could_move_tables_from(span.area.start, span.area.end)
  }

  claim every address: Int {
    was = (old self).owner(address)
    @owner(address) == (if succeeds and span.area.has(address) { span.usage } else { was })
      and (was is :free or @byte(address) == (old self).byte(address))
  }

  proof table_is_intact(self)
  area = span.area
  if not @directory.overlaps(area) {
    @table.mark(edit @region, span)
    @snapshot = proof_only(@region)
    return
  }

  request = directory_request(@directory.size())
  proof if @could_move_tables_from(area.start, area.end) { places_give_home(self, request, area) }
  @table.make_room_for_directory(edit @region, span, @directory, @zones)
  spec made_room = @table

  // In this order, the table never has more rows than it starts or ends with.
  @table.paint(edit @region, Span { area: @directory, usage: :free })
  spec (searched, was) = (@table, @region)
  place = @table.find_best_room(@region, @zones, request, area)
  proof if place is none {
    span_table.search_saw_all(
      searched,
      was,
      request,
      area,
      made_room.usages.painted(area.start, area.end, span.usage),
    )
    prove not made_room.has_place_for_directory(request.size, area)
  }

  if place is not none { @table.paint(edit @region, span) }
  @directory = place else @directory
  @table.paint(edit @region, Span { area: @directory, usage: :directory })
  @snapshot = proof_only(@region)
  if place is none { fail :no_room_for_table }

  // Painting freed nothing, so the search has seen every place that's left.
  prove every address: Int { searched.usages.at(address) is not :directory }
  proof span_table.search_saw_all(searched, was, request, area, @table.usages)
}

// Whether this allocator has given out all of the block's bytes, for the block's lifetime.
pub fn BootAllocator.is_live(self, block: Block) -> Bool {
  claim result == @has_given_out(block)

  proof table_is_intact(self)
  block.origin is :carved(lifetime) and @table.is_all(@region, block.area, lifetime.usage())
}

// Returns a live block's bytes. A function that changes them has to be proved to leave the
// allocator sound, which fails if it's long, so prefer `edit_bytes` for that.
pub fn BootAllocator.bytes(self, block: Block) -> edit [u8] {
  if not @is_live(block) { panic("the block isn't live in this allocator") }
  @region.slice(block.area)
}

// Calls `change` on a live block's bytes, where they lie, and returns what it returns.
pub fn BootAllocator.edit_bytes<R: Owned, E>(
  edit self,
  block: Block,
  change: fn(edit [u8]) -> R fails E,
) -> R fails E {
  change(edit @bytes(block))
}

// Returns any part of the region to read, such as the firmware's data in a temporary area.
pub fn BootAllocator.peek(self, area: Area) -> [u8] {
  claim result.size == area.size() and every i, byte in result { byte == @byte(area.start + i) }

  @region.slice(area)
}

// Visits the whole region in order of address. Neighboring blocks of one lifetime share a span.
pub fn BootAllocator.each_span(self, visit: fn(Span)) {
  for row in 0..@table.count { visit(@table.span(@region, row)) }
}

// Gives every page that's wholly free to a page allocator, which takes this one's place.
pub fn BootAllocator.hand_over(take self) -> PageAllocator {
  claim never allocates

  // Every wholly free page is handed over, and no other. Only those and the directory are written.
  claim not result.is_reclaimed() and result.page_size() == old @page_size
  claim identical(result.lists.zones, old @zones) and every zone: Zone { result.floor(zone) == 0 }
  claim every address: Int {
    result.is_free(address) == handover.is_in_free_page(old @table.usages, old @page_size, address)
      and result.taken_from(address) is none
      and not result.is_set_aside(address)
      and result.usage(address) == (old self).usage(address)
      and (result.byte(address) == (old self).byte(address)
        or result.usage(address) is :directory
        or result.is_free(address))
  }

  proof table_is_intact(self)
  var region = take @region
  var lists = FreeLists.new(edit region, @directory, @index, @zones, @page_size)
  handover.add_free_pages(@table, edit region, edit lists)
  PageAllocator {
    region,
    lists,
    usages: @table.usages,
    boot_table: take @table,
    snapshot: proof_only(region),
  }
}

pub unique type PageAllocator {
  region: Region,
  lists: FreeLists,
  // Reclaiming swaps the table for fences, unless it would take too many. One or the other has to
  // say which bytes beside a permanent block are reserved.
  boot_table: SpanTable?,
  fences: Fences = Fences.new(),
  has_reclaimed: Bool = false,
  floors: [Floor; max_zones] = [0; max_zones],
  usages: ProofOnly<ByteMap<Usage>>,  // What the table said at the handover.
  snapshot: ProofOnly<Region>,        // The region as the allocator's own last write left it.
}
  // As in BootAllocator, no other claim may read the region, or kernels couldn't be released.
  claim @region.area() == @snapshot.area() and every address: Int {
    @may_lend(address) or @region.at(address) == @snapshot.at(address)
  }
  // The pages that are free or taken are just those that were wholly free, and after reclaiming,
  // all those with no reserved byte, no permanent block and none of the records that it keeps.
  // Those that `reserve_page` has set aside are neither.
  claim every address: Int {
    @is_set_aside(address)
      or (@lists.state(address) is :free | :taken)
        == if @has_reclaimed {
          handover.is_in_spare_page(@usages, @lists.page_size, @keeps_table(), address)
        } else {
          handover.is_in_free_page(@usages, @lists.page_size, address)
        }
  }
  // The table lasts until reclaiming, and past it only if it has to.
  claim @has_reclaimed or @boot_table is not none
  claim if @keeps_table() {
    handover.crowding(@usages, @lists.page_size, @snapshot.area().start, @snapshot.area().end) > 32
  }
  // The records in the region agree with that.
  claim @lists.is_valid(@snapshot)
  claim @lists.zones.are_whole_pages(@lists.page_size)
  claim handover.lists_directory(@usages, @lists)
    and handover.is_reserved_outside(@usages, @snapshot.area())
  claim if @boot_table is some(table) {
    table.is_valid(@snapshot) and identical(table.usages, @usages)
  }
  claim every address: Int {
    if @has_reclaimed {
      @usages.at(address) is not :permanent or @lists.state(address) is :kept
    } else {
      @lists.state(address) is not :kept
    }
  }
  claim every address: Int {
    (if @lists.state(address) is :kept { @is_in_permanent_page(address) })
      and if @is_set_aside(address) { @is_retired(address) }
  }
  claim if @boot_table is none {
    not @fences.has_overflowed()
      and handover.are_fenced(
        @fences,
        @usages,
        @lists,
        @snapshot.area().start,
        @snapshot.area().end,
      )
  }
  // A call writes only the directory and pages that are free, before it or after it.
  claim every pub method except [bytes, edit_bytes] {
    @page_size() == (old self).page_size() and every address: Int {
      @usage(address) == (old self).usage(address)
        and (@byte(address) == (old self).byte(address)
          or @usage(address) is :directory
          or @is_free(address)
          or (old self).is_free(address))
    }
  }
  claim every pub method except [bytes, edit_bytes, reclaim] {
    @is_reclaimed() == (old self).is_reclaimed() and @keeps_table() == (old self).keeps_table()
  }
  claim every pub method except [bytes, edit_bytes] {
    identical(@lists.zones, (old self).lists.zones)
  }
  claim every pub method except [bytes, edit_bytes, set_floor] { @floors == old @floors }
  claim every pub method except [bytes, edit_bytes, reserve_page] {
    every address: Int { @is_set_aside(address) == (old self).is_set_aside(address) }
  }
  // No call writes a page that's been reserved, or takes the reservation back.
  claim every pub method except [bytes, edit_bytes] {
    every address: Int {
      if (old self).is_retired(address) {
        @is_retired(address) and @byte(address) == (old self).byte(address)
      }
    }
  }

// Frees the startup blocks, the firmware's temporary areas and the boot allocator's table. Returns
// how many pages that gained, which is 0 if it has been done before. The table stays if more than
// 32 reserved areas share pages with permanent blocks.
pub fn PageAllocator.reclaim(edit self) -> Size {
  claim never allocates

  // What's taken stays taken, and every other page that it may have is now free.
  claim @is_reclaimed() and result == @free_pages() - (old self).free_pages()
  claim if (old self).is_reclaimed() { identical(self, old self) }
  claim every address: Int {
    @taken_from(address) == (old self).taken_from(address)
      and @is_free(address)
        == (@taken_from(address) is none
          and not @is_set_aside(address)
          and handover.is_in_spare_page(@usages, @page_size(), @keeps_table(), address))
  }

  if @has_reclaimed { return 0 }
  proof records_are_intact(self)
  table = @boot_table.take() else panic("the table lasts until reclaiming")
  before = @lists.free_pages()
  handover.keep_permanent_pages(table, edit @region, edit @lists)
  @fences = handover.find_fences(table, @region, @lists)
  keeps_table = @fences.has_overflowed()
  @boot_table = handover.add_startup_pages(table, keeps_table, edit @region, edit @lists)
  @has_reclaimed = true
  @snapshot = proof_only(@region)
  @lists.free_pages() - before
}

pub fn PageAllocator.free_pages(self) -> Size {
  claim result == @free_total() and result * @page_size() == @lists.free_bytes()
  claim result == range_list(0, @lists.zones.top + 1).sum(zone => @free_in(zone))

  @lists.free_pages()
}

// How many of those are in a zone, which has to exist.
pub fn PageAllocator.free_pages_in(self, zone: Zone) -> Size {
  require zone <= @lists.zones.top
  claim result == @free_in(zone) and result * @page_size() == @lists.free_bytes_in(zone)

  @lists.free_counts[zone]
}

// Has a zone refuse any request that reaches above it, and would leave it fewer free pages than
// this. The zone has to exist, and can't be the top one.
pub fn PageAllocator.set_floor(edit self, zone: Zone, pages: Floor) {
  require zone < @lists.zones.top
  claim never allocates
  claim every other: Zone {
    @floor(other) == if other == zone { pages } else { (old self).floor(other) }
  }

  claim identical(self, PageAllocator { ..old self, floors: @floors })

  @floors[zone] = pages
}

fn PageAllocator.is_barred_by_floor(self, zone: Zone, order: Order, within: Area) -> Bool {
  within.end > @lists.zones.area(zone).end
    and @lists.free_counts[zone] - (1 << order) < @floors[zone]
}

// Takes 2^order pages in a row, at an address that's a multiple of their size, from the highest
// zone that has them `within` the bounds and whose floor allows it. They aren't cleared. Bounds
// that cut through a zone may cost a step for each of its free runs.
pub fn PageAllocator.allocate(edit self, order: Order = 0, within: Area = anywhere) -> Block
    fails Problem {
  claim never allocates

  claim if succeeds {
    result.area.size() == @page_size() << order
      and result.area.start % result.area.size() == 0
      and within.contains(result.area)
  }

  claim if succeeds {
    result.origin is :free_lists and @lists.has_taken(result.area)
  }

  // It takes only pages that were free, which then aren't, and it changes no other page.
  claim every address: Int {
    if succeeds and result.area.has(address) {
      (old self).is_free(address) and @taken_from(address) == result.area.start
    } else {
      @is_free(address) == (old self).is_free(address)
        and @taken_from(address) == (old self).taken_from(address)
    }
  }

  claim if succeeds { @free_total() == (old self).free_total() - (1 << order) }
  claim if fails { fails :out_of_memory and identical(self, old self) }

  // No zone that could serve it is passed over for a lower one, or for a refusal.
  claim every zone: Zone {
    if (old self).can_serve(zone, order, within) {
      succeeds and result.area.start >= @zone(zone).start
    }
  }

  // The pages are all in one zone, which could serve it.
  claim if succeeds {
    any zone: Zone {
      @zone(zone).contains(result.area) and (old self).can_serve(zone, order, within)
    }
  }

  // A request that reaches above a zone never takes it below its floor, or further below.
  claim every zone: Zone {
    if within.end > @zone(zone).end {
      @free_in(zone) >= min((old self).free_in(zone), @floor(zone))
    }
  }

  // With no floors, no free page is out of reach.
  claim if fails
      and order == 0
      and within == anywhere
      and (every zone: Zone { @floor(zone) == 0 }) {
    (every address: Int { not @is_free(address) }) and @free_total() == 0
  }

  proof records_are_intact(self)
  proof free_lists.only_free_bytes_count(@lists, @region)
  prove every address: Int {
    if @is_free(address) and @floor(@lists.zones.zone_of(address)) == 0 {
      @can_serve(@lists.zones.zone_of(address), 0, anywhere)
    }
  } by {
    free_lists.free_byte_is_room(@lists, @region, address)
  }

  for zone in reverse 0..@lists.zones.top + 1 {
    if @is_barred_by_floor(zone, order, within) { continue }
    run = @lists.take_run(edit @region, zone, order, within) else continue
    proof table_is_unwritten(old self, @lists, @region)
    @snapshot = proof_only(@region)
    return Block { area: run, origin: :free_lists }
  }

  fail :out_of_memory
}

// Gives back all the pages that `allocate` returned at this address. Any other address is refused,
// and so is freeing twice.
pub fn PageAllocator.free(edit self, address: Address) fails Problem {
  claim never allocates

  claim succeeds == ((old self).taken_from(address) == address)
  claim every other: Int {
    if (old self).taken_from(other) == address {
      succeeds and @is_free(other)
    } else {
      @is_free(other) == (old self).is_free(other)
        and @taken_from(other) == (old self).taken_from(other)
    }
  }

  proof records_are_intact(self)
  if not @lists.put_back(edit @region, address) { fail :not_allocated }
  proof table_is_unwritten(old self, @lists, @region)
  @snapshot = proof_only(@region)
}

// Keeps the page that has an address from ever being written or given out again. It's refused if
// any of the page is in a live block or one of the allocator's tables. What lies outside the region
// is ignored. Nothing that the page holds is trusted, since its cells may have failed.
pub fn PageAllocator.reserve_page(edit self, address: Address) fails Problem {
  spec start = page_start(address, (old self).page_size())
  spec end = start + (old self).page_size()
  claim never allocates

  claim fails == any other in start..end { (old self).is_in_use(other) }
  claim if fails { fails :in_use }
  claim if fails or (old self).is_retired(address) or (old self).usage(address) is :reserved {
    identical(self, old self)
  }

  // The whole page goes out of use without being written, and no other page changes hands.
  claim every other: Int {
    if succeeds and start <= other < end {
      @is_retired(other) and @byte(other) == (old self).byte(other)
    } else {
      @is_free(other) == (old self).is_free(other)
        and @is_set_aside(other) == (old self).is_set_aside(other)
    }
  }

  claim every other: Int { @taken_from(other) == (old self).taken_from(other) }
  claim every zone: Zone {
    was_counted = (old self).is_free(address) and @zone(zone).has(address)
    @free_in(zone) == (old self).free_in(zone) - if was_counted { 1 } else { 0 }
  }

  proof records_are_intact(self)
  proof rounds_to_page(address, @page_size())
  proof handover.page_is_alike(@usages, @page_size(), address)
  page = Area.page_around(address, @lists.page_size).intersection(@region.area())
  if page.is_empty() { return }

  // This has to come before either table is read, since the failed cell may be in one.
  if @has_table_in(page) { fail :in_use }

  // Checking the page's links has to wait for memory, and starting now hides most of that.
  @region.prefetch(page.start)
  proof free_lists.page_has_one_state(@lists, @region, page.start)
  match @lists.state_of(@region, page.start) {
    :taken | :kept => fail :in_use
    :free => {}
    :reserved => return
    :withheld => {
      if @has_early_block(page) { fail :in_use }
      if not @will_reclaim(page) { return }
    }
  }

  @lists.reserve(edit @region, page.start, proof_only(@region))
  proof table_is_unwritten(old self, @lists, @region)
  @snapshot = proof_only(@region)
}

// Whether an area has part of the directory or of the boot table. It reads no byte of the region.
fn PageAllocator.has_table_in(self, area: Area) -> Bool {
  claim result == any address in area.start..area.end { @is_in_table(address) }

  @lists.directory.overlaps(area) or (@boot_table?.home else nowhere).overlaps(area)
}

// Once the boot table is gone, the only early blocks are permanent, and their pages aren't
// withheld.
fn PageAllocator.has_early_block(self, withheld_page: Area) -> Bool {
  proved require every address in withheld_page.start..withheld_page.end {
    @lists.state(address) is :withheld and not @is_in_table(address)
  }

  claim result == any address in withheld_page.start..withheld_page.end { @is_in_use(address) }

  proof records_are_intact(self)
  table = @boot_table else return false
  table.any_in(@region, withheld_page, usage => {
    usage is :permanent or (usage is :startup and not @has_reclaimed)
  })
}

// Any other page that's withheld and unused will never be handed over, so it needs no mark.
fn PageAllocator.will_reclaim(self, unused_page: Area) -> Bool {
  spec start = page_start(unused_page.start, @page_size())
  proved require not unused_page.is_empty(),
    unused_page.start == max(start, @region.area().start),
    unused_page.end == min(start + @page_size(), @region.area().end)
  proved require every address in unused_page.start..unused_page.end {
    @lists.state(address) is :withheld and not @is_in_use(address)
  }

  claim if result { @lists.can_reserve(@region.area(), unused_page.start) }
  claim result or every address in start..start + @page_size() { @is_retired(address) }

  proof records_are_intact(self)
  proof handover.page_is_alike(@usages, @page_size(), unused_page.start)
  proof if @usage(start) is not :reserved { free_lists.page_is_listed(@lists, @region, start) }
  not @has_reclaimed
    and unused_page.size() == @lists.page_size
    and @boot_table is some(table)
    and not table.any_in(@region, unused_page, usage => usage is :reserved)
}

// Returns the pages that `allocate` returned at this address, unless they've been freed. It's for
// a kernel that has kept only the address, as in a page table.
pub fn PageAllocator.block_at(self, address: Address) -> Block? {
  claim (result is not none) == (@taken_from(address) == address)
  claim if result is some(block) { block.area.start == address and @lists.has_taken(block.area) }

  proof records_are_intact(self)
  Block { area: try @lists.taken_run(@region, address), origin: :free_lists }
}

// Whether the block's memory is still given out, by this allocator or the one that handed over.
pub fn PageAllocator.is_live(self, block: Block) -> Bool {
  claim if @has_carved(block) { result }
  claim if block.origin is :free_lists { result == @lists.has_taken(block.area) }
  claim if result {
    every address in block.area.start..block.area.end { @may_lend(address) }
  }

  // An early block never reaches pages that have been taken since.
  claim if result and block.origin is :carved(_) {
    every address in block.area.start..block.area.end { @taken_from(address) is none }
  }

  proof records_are_intact(self)
  prove if @has_carved(block) {
    @usage(block.area.start) is not :reserved and @usage(block.area.end - 1) is not :reserved
  }

  match block.origin {
    :carved(:startup) if @has_reclaimed => false
    :carved(lifetime) => if @boot_table is some(table) {
      table.is_all(@region, block.area, lifetime.usage())
    } else {
      @lists.keeps_all(@region, block.area)
        and not @lists.directory.overlaps(block.area)
        and not @fences.overlap(block.area)
    }
    :free_lists => @lists.taken_run(@region, block.area.start) == block.area
  }
}

// Returns a live block's bytes. A function that changes them has to be proved to leave the
// allocator sound, which fails if it's long, so prefer `edit_bytes` for that.
pub fn PageAllocator.bytes(self, block: Block) -> edit [u8] {
  if not @is_live(block) { panic("the block isn't live in this allocator") }
  @region.slice(block.area)
}

// Calls `change` on a live block's bytes, where they lie, and returns what it returns.
pub fn PageAllocator.edit_bytes<R: Owned, E>(
  edit self,
  block: Block,
  change: fn(edit [u8]) -> R fails E,
) -> R fails E {
  change(edit @bytes(block))
}

// Returns any part of the region to read.
pub fn PageAllocator.peek(self, area: Area) -> [u8] {
  claim result.size == area.size() and every i, byte in result { byte == @byte(area.start + i) }

  @region.slice(area)
}

// The claims above are written in terms of these, which are never compiled.

// What the table says of a byte. Those outside the region are reserved.
pub spec fn BootAllocator.usage(self, address: Int) -> Usage { @table.usages.at(address) }

// The same, but the bytes under the allocator's own tables count as free, since those can move.
pub spec fn BootAllocator.owner(self, address: Int) -> Usage {
  if @usage(address) is :span_table | :directory { :free } else { @usage(address) }
}

pub spec fn BootAllocator.byte(self, address: Int) -> u8 { @region.at(address) }

// Whether the directory is where a permanent block aligned to 1 would go, if its bytes were free.
pub spec fn BootAllocator.has_best_directory(self) -> Bool {
  every start: Address {
    if every address in start..start + @directory.size() { @usage(address) is :free | :directory } {
      @zones.prefers(:bottom, @directory.start, start)
    }
  }
}

// Whether both tables have places outside start..end. The table's has six spare rows, and is on
// bytes that are free. The directory's may also be where either of them is now.
pub spec fn BootAllocator.could_move_tables_from(self, start: Int, end: Int) -> Bool {
  any home: Address {
    any directory: Address {
      (home_end, directory_end) = (home + (@table.count + 6) * 8, directory + @directory.size())
      home % 8 == 0
        and (home_end <= directory or directory_end <= home)
        and (every address in home..home_end {
          @usage(address) is :free and not (start <= address < end)
        })
        and every address in directory..directory_end {
          @owner(address) is :free and not (start <= address < end)
        }
    }
  }
}

pub spec fn BootAllocator.has_given_out(self, block: Block) -> Bool {
  block.origin is :carved(lifetime)
    and not block.area.is_empty()
    and @table.gives(block.area, lifetime.usage())
}

// What a byte was used for at the handover.
pub spec fn PageAllocator.usage(self, address: Int) -> Usage { @usages.at(address) }

pub spec fn PageAllocator.byte(self, address: Int) -> u8 { @region.at(address) }

pub spec fn PageAllocator.page_size(self) -> PageSize { @lists.page_size }

pub spec fn PageAllocator.is_reclaimed(self) -> Bool { @has_reclaimed }

pub spec fn PageAllocator.keeps_table(self) -> Bool { @has_reclaimed and @boot_table is not none }

pub spec fn PageAllocator.is_free(self, address: Int) -> Bool { @lists.state(address) is :free }

pub spec fn PageAllocator.zone(self, zone: Zone) -> Area { @lists.zones.area(zone) }

pub spec fn PageAllocator.floor(self, zone: Zone) -> Int { @floors[zone] }

// How many pages are free in a zone.
pub spec fn PageAllocator.free_in(self, zone: Zone) -> Int { @lists.free_counts[zone] }

pub spec fn PageAllocator.free_total(self) -> Int { @lists.free_counts.sum() }

// Whether a zone has an aligned run of free pages inside the bounds, and its floor lets it go.
pub spec fn PageAllocator.can_serve(self, zone: Zone, order: Order, within: Area) -> Bool {
  (within.end <= @zone(zone).end or @free_in(zone) >= @floor(zone) + (1 << order))
    and any start: Address { @lists.has_room_at(start, zone, order, within) }
}

// If a byte is in pages that `allocate` returned and that haven't been freed, where those start.
pub spec fn PageAllocator.taken_from(self, address: Int) -> Int? { @lists.taken_from(address) }

// Whether a byte is in a live block, or in one of the allocator's tables.
pub spec fn PageAllocator.is_in_use(self, address: Int) -> Bool {
  @taken_from(address) is not none or match @usage(address) {
    :permanent | :directory => true
    :startup => not @is_reclaimed()
    :span_table => not @is_reclaimed() or @keeps_table()
    :free | :temporary | :reserved => false
  }
}

spec fn PageAllocator.is_in_table(self, address: Int) -> Bool {
  @usage(address) is :directory or (@usage(address) is :span_table and @boot_table is not none)
}

// Whether `reserve_page` has marked a byte's page, which was free or still to be reclaimed.
pub spec fn PageAllocator.is_set_aside(self, address: Int) -> Bool {
  @lists.state(address) is :reserved
}

// Whether a byte is out of use for good, since its page is set aside or was never to be handed
// over.
pub spec fn PageAllocator.is_retired(self, address: Int) -> Bool {
  not (@is_free(address) or @is_in_use(address) or @is_in_permanent_page(address))
    and (@is_set_aside(address)
      or not handover.is_in_spare_page(@usages, @page_size(), false, address))
}

spec fn PageAllocator.is_in_permanent_page(self, address: Int) -> Bool {
  handover.is_in_permanent_page(@usages, @page_size(), address)
}

// Whether all of a block's bytes were carved for its lifetime, and that hasn't ended.
pub spec fn PageAllocator.has_carved(self, block: Block) -> Bool {
  block.origin is :carved(lifetime)
    and (lifetime is :permanent or not @is_reclaimed())
    and not block.area.is_empty()
    and every address in block.area.start..block.area.end { @usage(address) == lifetime.usage() }
}

// Whether the kernel could write a byte without breaking a rule or harming the allocator.
pub spec fn PageAllocator.may_lend(self, address: Int) -> Bool {
  not @is_free(address) and not @is_retired(address) and match @usage(address) {
    :free | :permanent | :startup => true
    :temporary => @is_reclaimed()
    :span_table => @is_reclaimed() and not @keeps_table()
    :reserved | :directory => false
  }
}

// Bounds that are just a free run never reach above its zone, so no floor keeps it back.
pub proof fn free_run_can_be_served(pages: PageAllocator, run: Area, order: Order) {
  require run.size() == pages.page_size() << order, run.start % run.size() == 0
  claim every zone: Zone {
    if pages.zone(zone).contains(run)
        and (every address in run.start..run.end { pages.is_free(address) }) {
      pages.can_serve(zone, order, run)
    }
  } by {
    prove pages.lists.has_room_at(run.start, zone, order, run)
  }
}
