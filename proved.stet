// Laws about whole boots. Each is a function that makes any calls a kernel could, in any order.
// This file is only here for its proofs, and the package's users can't import it.
import ./bootmem {
  Alignment, Area, Block, BlockSize, Address, BootAllocator, Entry, Floor, Lifetime, Order,
  PageAllocator, PageSize, Problem, Zone,
}
import ./src/firmware { strictest }
import ./src/proofs/alignment { page_start }

// A write may name any block at all, even one that's stale or another allocator's.
pub type BootCall =
  | allocate(BlockSize, Lifetime, Alignment, Area)
  | reserve(Area)
  | write(Block, Size, u8)
  | overwrite(Block, List<u8>)

pub fn make_boot_calls(edit boot: BootAllocator, calls: [BootCall]) {
  claim protects(old boot, boot)

  for call in calls {
    match call {
      :allocate(size, lifetime, align, within) => {
        _ = boot.allocate(size, lifetime, align, within) catch _ { continue }
      }
      :reserve(area) => boot.reserve(area) catch _ { continue }
      :write(block, at, value) => write_early(edit boot, block, at, value)
      :overwrite(block, contents) => overwrite_early(edit boot, block, contents)
    }
  }
}

// A block stays its owner's, and a reserved or temporary byte is neither written nor given out.
spec fn protects(before: BootAllocator, after: BootAllocator) -> Bool {
  every address: Int {
    (was, now) = (before.owner(address), after.owner(address))
    (was is :free or now == was or (was is :temporary and now is :reserved))
      and if was is :reserved | :temporary { after.byte(address) == before.byte(address) }
  }
}

// A write through `bytes` reaches only that block, and only bytes that have been given out.
pub fn write_early(edit boot: BootAllocator, block: Block, at: Size, value: u8) {
  claim boot.byte(block.area.start + at) == value
  claim wrote_only_early_block(old boot, boot, block)

  boot.bytes(block)[at] = value
}

// So does `edit_bytes`, whatever is left in the block.
pub fn overwrite_early(edit boot: BootAllocator, block: Block, contents: [u8]) {
  claim never allocates
  claim every i, byte in contents { boot.byte(block.area.start + i) == byte }
  claim wrote_only_early_block(old boot, boot, block)

  boot.edit_bytes(block, (edit bytes) => bytes.copy_from(contents))
}

spec fn wrote_only_early_block(before: BootAllocator, after: BootAllocator, block: Block) -> Bool {
  every address: Int {
    after.usage(address) == before.usage(address)
      and (after.byte(address) == before.byte(address)
        or (block.area.has(address) and after.usage(address) is :permanent | :startup))
  }
}

pub type PageCall =
  | allocate(Order, Area)
  | free(Address)
  | reclaim
  | reserve_page(Address)
  | set_floor(Zone, Floor)
  | write(Block, Size, u8)
  | overwrite(Block, List<u8>)

pub fn make_page_calls(edit pages: PageAllocator, calls: [PageCall]) {
  claim keeps_bytes(old pages, pages, calls) and keeps_taken(old pages, pages, calls)

  for call in calls {
    invariant keeps_bytes(old pages, pages, calls) and keeps_taken(old pages, pages, calls)

    match call {
      :allocate(order, within) => _ = pages.allocate(order, within) catch _ { continue }
      :free(address) => pages.free(address) catch _ { continue }
      :reclaim => _ = pages.reclaim()
      :reserve_page(address) => pages.reserve_page(address) catch _ { continue }
      :set_floor(zone, floor) => pages.set_floor(zone, floor)
      :write(block, at, value) => write_late(edit pages, block, at, value)
      :overwrite(block, contents) => overwrite_late(edit pages, block, contents)
    }
  }
}

// A reserved byte isn't written, nor a temporary one before it's reclaimed, and an early block is
// written only by the kernel.
spec fn keeps_bytes(before: PageAllocator, after: PageAllocator, calls: [PageCall]) -> Bool {
  every address: Int {
    may_change = match before.usage(address) {
      :reserved => false
      :temporary => after.is_reclaimed()
      :permanent => is_written(calls, address)
      :startup => after.is_reclaimed() or is_written(calls, address)
      :free | :span_table | :directory => true
    }

    after.usage(address) == before.usage(address)
      and (may_change or after.byte(address) == before.byte(address))
      and if before.is_retired(address) {
        after.is_retired(address) and after.byte(address) == before.byte(address)
      }
  }
}

// Whether the kernel writes to a block that has this address.
spec fn is_written(calls: [PageCall], address: Int) -> Bool {
  any call in calls {
    call is :write(block, _, _) | :overwrite(block, _)
      and block.area.start <= address < block.area.end
  }
}

// Pages stay taken until they're freed.
spec fn keeps_taken(before: PageAllocator, after: PageAllocator, calls: [PageCall]) -> Bool {
  every address: Int {
    if before.taken_from(address) is some(start) {
      after.taken_from(address) == start
        or any call in calls { call is :free(freed) and freed == start }
    }
  }
}

pub fn write_late(edit pages: PageAllocator, block: Block, at: Size, value: u8) {
  claim pages.byte(block.area.start + at) == value
  claim wrote_only_block(old pages, pages, block)

  pages.bytes(block)[at] = value
}

pub fn overwrite_late(edit pages: PageAllocator, block: Block, contents: [u8]) {
  claim never allocates
  claim every i, byte in contents { pages.byte(block.area.start + i) == byte }
  claim wrote_only_block(old pages, pages, block)

  pages.edit_bytes(block, (edit bytes) => bytes.copy_from(contents))
}

spec fn wrote_only_block(before: PageAllocator, after: PageAllocator, block: Block) -> Bool {
  after.is_reclaimed() == before.is_reclaimed() and every address: Int {
    after.usage(address) == before.usage(address)
      and after.is_free(address) == before.is_free(address)
      and after.is_retired(address) == before.is_retired(address)
      and after.taken_from(address) == before.taken_from(address)
      and (after.byte(address) == before.byte(address)
        or (block.area.has(address) and before.may_lend(address)))
  }
}

// No page is given out twice, unless it has been freed in between.
pub fn allocate_twice(
  edit pages: PageAllocator,
  first: (Order, Area),
  calls: [PageCall],
  second: (Order, Area),
) -> (Block, Block) fails Problem {
  claim if succeeds and not calls.has(:free(result.0.area.start)) {
    not result.0.area.overlaps(result.1.area)
  }

  block = pages.allocate(first.0, first.1)
  make_page_calls(edit pages, calls)
  (block, pages.allocate(second.0, second.1))
}

// Once a page is reserved after the handover, none of it is ever given out or written.
pub fn reserve_and_go_on(edit pages: PageAllocator, bad: Address, calls: [PageCall]) fails Problem {
  spec page = page_start(bad, (old pages).page_size())
  claim if succeeds {
    every address in page..page + (old pages).page_size() {
      not pages.is_free(address)
        and not pages.is_in_use(address)
        and pages.byte(address) == (old pages).byte(address)
    }
  }

  pages.reserve_page(bad)
  make_page_calls(edit pages, calls)
}

// Any run that could be taken before a page was reserved can be taken after, unless it has that
// page.
pub fn take_around_reserving(
  edit pages: PageAllocator,
  order: Order,
  within: Area,
  bad: Address,
) -> (Block, Block?) fails Problem {
  spec page = page_start(bad, (old pages).page_size())
  claim if succeeds
      and (result.0.area.end <= page or page + pages.page_size() <= result.0.area.start) {
    result.1 is some(again) and again.area == result.0.area
  }

  block = pages.allocate(order, within)
  pages.free(block.area.start)
  pages.reserve_page(bad)
  proof bootmem.free_run_can_be_served(pages, block.area, order)
  again = pages.allocate(order, block.area) catch _ { return (block, none) }
  (block, again)
}

// With no floors, exactly as many single pages can be taken as are said to be free.
pub fn take_every_page(edit pages: PageAllocator) -> Size {
  proved require every zone: Zone { pages.floor(zone) == 0 }
  claim result == (old pages).free_total()

  var count = 0
  loop {
    invariant count + pages.free_total() == (old pages).free_total()

    _ = pages.allocate() catch _ { return count }
    count += 1
  }
}

// Once a byte is reserved, by the map or by a call, it's never given out or written.
pub fn finish_boot(take boot: BootAllocator, early: [BootCall], late: [PageCall]) -> PageAllocator {
  claim every address: Int {
    if (old boot).owner(address) is :reserved {
      is_left_alone(result, address, (old boot).byte(address))
    }
  }

  make_boot_calls(edit boot, early)
  var pages = boot.hand_over()
  make_page_calls(edit pages, late)
  pages
}

// The same from the very start, for any map in any order.
pub fn boot_from_map(
  take memory: List<u8>,
  base: Address,
  edit map: [Entry],
  page_size: PageSize,
  boundaries: [Int],
  early: [BootCall],
  late: [PageCall],
) -> PageAllocator fails Problem {
  claim if succeeds {
    every address in base..base + (old memory).size {
      if strictest(old map, address) is :reserved {
        is_left_alone(result, address, (old memory)[address - base])
      }
    }
  }

  finish_boot(BootAllocator.new(memory, base, edit map, page_size, boundaries), early, late)
}

spec fn is_left_alone(pages: PageAllocator, address: Int, byte: u8) -> Bool {
  pages.usage(address) is :reserved
    and not pages.is_free(address)
    and pages.taken_from(address) is none
    and pages.byte(address) == byte
}
