// The allocator that a kernel starts with, and its public calls.
part of bootmem

pub unique type BootAllocator {
  region: Region,
  table: SpanTable,
  page_size: PageSize,
  // This has a place from the start, so that the handover can't fail. It isn't written until then.
  directory: Area,
  index: PageIndex,
  zones: Zones,
  snapshot: ProofOnly<Region>,  // The region as the allocator's own last write left it.
}
  // The kernel writes only to its blocks. No other claim may read the region (see snapshot.stet).
  claim @region.area() == @snapshot.area() and every address: Int {
    @usage(address) is :permanent | :startup or @region.at(address) == @snapshot.at(address)
  }
  claim @table.is_valid(@snapshot)
  claim @zones.are_whole_pages(@page_size)
  claim every address: Int {
    (@table.usages.at(address) is :directory) == @directory.has(address)
  }
  // The directory has a byte for every page that isn't wholly reserved.
  claim @directory.size() == @index.rank(area.address_limit)
  claim every address: Int {
    @table.usages.at(address) is :reserved or @index.lists(page_number(address, @page_size))
  }
  claim every pub method except [bytes, edit_bytes] { identical(@zones, (old self).zones) }
  // No call writes a byte that's reserved, temporary or in a block, or takes a reservation back.
  claim every pub method except [bytes, edit_bytes] {
    every address: Int {
      ((old self).owner(address) is :free or @byte(address) == (old self).byte(address))
        and if (old self).owner(address) is :reserved { @owner(address) is :reserved }
    }
  }

// Takes charge of `memory`, whose first byte has the physical address `base`. The map's entries may
// overlap and come in any order, and are sorted in place. From here on any usable byte may be
// written, so whatever has to survive, such as the kernel's own image, belongs in the map.
//
// Up to three `boundaries` cut the addresses into zones. They have to be strictly rising multiples
// of the page size, above 0 and below 2^56.
pub fn BootAllocator.new(
  take memory: List<u8>,
  base: Address,
  edit map: [Entry],
  page_size: PageSize = 4096,
  boundaries: [Int] = [],
) -> BootAllocator fails Problem {
  require base + memory.size <= area.address_limit
  claim never allocates

  claim if succeeds {
    result.page_size == page_size and result.zones.are_cut_at(boundaries)
  }

  claim if succeeds { result.has_best_directory() }

  // The most restrictive entry wins, and only the bytes that it leaves free may have been written.
  claim if succeeds {
    every address: Int {
      if base <= address < base + (old memory).size {
        result.owner(address) == firmware.strictest(old map, address)
          and (result.owner(address) is :free
            or result.byte(address) == (old memory)[address - base])
      } else {
        result.owner(address) is :reserved
      }
    }
  }

  zones = Zones.new(boundaries, page_size)
  if memory.is_empty() { fail :no_room_for_table }
  var region = Region.new(memory, base)
  sorting.sort(edit map)
  proof firmware.order_is_ignored(map, old map)
  spans = firmware.resolve(map, region.area())
  index = PageIndex.new(spans, page_size)
  if index.size() == 0 { fail :no_room_for_table }
  request = directory_request(index.size())
  var table = SpanTable.new(edit region, spans, request.size, zones)
  proof room_is_in_region(table, region, request.size)
  directory = table.find_best_room(region, zones, request) else fail :no_room_for_table
  table.paint(edit region, Span { area: directory, usage: :directory })
  BootAllocator { region, table, page_size, directory, index, zones, snapshot: proof_only(region) }
}

// Carves a block. A permanent one takes the lowest of the places that start in the highest zone,
// and a startup one the highest place. `within` is for a device that can reach only some addresses.
// The block isn't cleared. If no free place fits in any zone, the bytes under the allocator's own
// tables count as free too, and the tables move.
pub fn BootAllocator.allocate(
  edit self,
  size: BlockSize,
  lifetime: Lifetime,
  align: Alignment = 8,
  within: Area = anywhere,
) -> Block fails Problem {
  claim never allocates
  claim if succeeds {
    result.area.size() == size and result.area.start % align == 0 and within.contains(result.area)
  }

  claim if succeeds {
    @table.is_outside(result.area)
      and not @directory.overlaps(result.area)
      and @region.is_same_in(old @region, result.area)
  }

  claim @directory == old @directory or (succeeds and (old @directory).overlaps(result.area))
  claim @directory == old @directory or @has_best_directory()

  // The block takes only bytes that were free or under a table, and no other byte changes hands.
  claim every address: Int {
    if succeeds and result.area.has(address) {
      (old self).owner(address) is :free and @usage(address) == lifetime.usage()
    } else {
      @owner(address) == (old self).owner(address)
    }
  }

  claim if succeeds { @has_given_out(result) }

  // No free place that fits is overlooked, and no table makes way while there is one.
  claim every start: Address {
    if start % align == 0
        and within.start <= start
        and start + size <= within.end
        and (every address in start..start + size { (old self).usage(address) is :free }) {
      if succeeds {
        (old @table).gives(result.area, :free)
          and if lifetime is :permanent {
            @zones.prefers(:bottom, result.area.start, start)
          } else {
            result.area.start >= start
          }
      } else {
        fails :no_room_for_table
      }
    }
  }

  // Failing that, nor is any place that would be free with the tables gone.
  claim every start: Address {
    if start % align == 0
        and within.start <= start
        and start + size <= within.end
        and (every address in start..start + size { (old self).owner(address) is :free }) {
      if succeeds {
        (old @table).gives(result.area, :free)
          or if lifetime is :permanent {
            @zones.prefers(:bottom, result.area.start, start)
          } else {
            result.area.start >= start
          }
      } else {
        fails :no_room_for_table
      }
    }
  }

  // It's refused for lack of room only over a place that would leave the tables none to move to.
  claim if fails :no_room_for_table {
    any start: Address {
      start % align == 0
        and within.start <= start
        and start + size <= within.end
        and (every address in start..start + size { (old self).owner(address) is :free })
        and not (old self).could_move_tables_from(start, start + size)
    }
  }

  request = Request { size, align, side: lifetime.side(), bounds: within }
  proof room_is_in_region(@table, @region, size)
  free_place = @table.find_best_room(@region, @zones, request)
  found = free_place else @table.find_best_room_without_tables(@region, @zones, request)
  place = found else fail :out_of_memory
  @mark(Span { area: place, usage: lifetime.usage() })
  Block { area: place, origin: :carved(lifetime) }
}

// Keeps an area from ever being written or given out again. It's refused if any of it is in a
// block, since the block's owner could still write there. If the allocator's own records are in the
// way, they move. As in the map, what lies outside the region is ignored.
pub fn BootAllocator.reserve(edit self, area: Area) fails Problem {
  claim never allocates

  // Whether or not it succeeds, it writes no byte of the area.
  claim @region.is_same_in(old @region, area)

  spec in_region = area.intersection((old @region).area())
  claim if succeeds {
    @table.is_outside(in_region) and not @directory.overlaps(in_region)
  }

  claim @directory == old @directory or @has_best_directory()

  // If it succeeds, the whole area is reserved, and none of it was in a block. No other byte
  // changes hands.
  claim every address: Int {
    if succeeds and area.has(address) {
      @usage(address) is :reserved and (old self).usage(address) is not (:permanent | :startup)
    } else {
      @owner(address) == (old self).owner(address)
    }
  }

  claim (fails :in_use)
    == any address in area.start..area.end { (old self).usage(address) is :permanent | :startup }

  claim if fails :no_room_for_table { not (old self).could_move_tables_from(area.start, area.end) }

  proof @records_are_intact()
  wanted = area.intersection(@region.area())
  if wanted.is_empty() { return }
  if @table.any_in(@region, wanted, usage => usage is :permanent | :startup) { fail :in_use }
  @mark(Span { area: wanted, usage: :reserved })
}

// Whether this allocator has given out all of the block's bytes, for the block's lifetime.
pub fn BootAllocator.is_live(self, block: Block) -> Bool {
  claim result == @has_given_out(block)

  proof @records_are_intact()
  block.origin is :carved(lifetime) and @table.is_all(@region, block.area, lifetime.usage())
}

// Returns a live block's bytes. A function that changes them has to be proved to leave the
// allocator sound, which fails if it's long, so prefer `edit_bytes` for that.
pub fn BootAllocator.bytes(self, block: Block) -> edit [u8] {
  if not @is_live(block) { panic("the block isn't live in this allocator") }
  @region.slice(block.area)
}

// Calls `change` on a live block's bytes, where they lie, and returns what it returns.
pub fn BootAllocator.edit_bytes<R: Owned, E>(
  edit self,
  block: Block,
  change: fn(edit [u8]) -> R fails E,
) -> R fails E {
  change(edit @bytes(block))
}

// Returns any part of the region to read, such as the firmware's data in a temporary area.
pub fn BootAllocator.peek(self, area: Area) -> [u8] {
  claim result.size == area.size() and every i, byte in result { byte == @byte(area.start + i) }

  @region.slice(area)
}

// Visits the whole region in order of address. Neighboring blocks of one lifetime share a span.
pub fn BootAllocator.each_span(self, visit: fn(Span)) {
  for row in 0..@table.count { visit(@table.span(@region, row)) }
}

// Gives every page that's wholly free to a page allocator, which takes this one's place.
pub fn BootAllocator.hand_over(take self) -> PageAllocator {
  claim never allocates

  // Every wholly free page is handed over, and no other. Only those and the directory are written.
  claim not result.is_reclaimed() and result.page_size() == old @page_size
  claim identical(result.lists.zones, old @zones) and every zone: Zone { result.floor(zone) == 0 }
  claim every address: Int {
    result.is_free(address) == handover.is_in_free_page(old @table.usages, old @page_size, address)
      and result.taken_from(address) is none
      and not result.is_set_aside(address)
      and result.usage(address) == (old self).usage(address)
      and (result.byte(address) == (old self).byte(address)
        or result.usage(address) is :directory
        or result.is_free(address))
  }

  proof @records_are_intact()
  var region = take @region
  var lists = FreeLists.new(edit region, @directory, @index, @zones, @page_size)
  handover.add_free_pages(@table, edit region, edit lists)
  PageAllocator {
    region,
    lists,
    usages: @table.usages,
    boot_table: take @table,
    snapshot: proof_only(region),
  }
}
