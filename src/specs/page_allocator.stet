// The terms that PageAllocator's claims are written in. They're never compiled.
part of bootmem

// What a byte was used for at the handover.
pub spec fn PageAllocator.usage(self, address: Int) -> Usage { @usages.at(address) }

pub spec fn PageAllocator.byte(self, address: Int) -> u8 { @region.at(address) }

pub spec fn PageAllocator.page_size(self) -> PageSize { @lists.page_size }

pub spec fn PageAllocator.is_reclaimed(self) -> Bool { @has_reclaimed }

pub spec fn PageAllocator.keeps_table(self) -> Bool { @has_reclaimed and @boot_table is not none }

pub spec fn PageAllocator.is_free(self, address: Int) -> Bool { @lists.state(address) is :free }

pub spec fn PageAllocator.zone(self, zone: Zone) -> Area { @lists.zones.area(zone) }

pub spec fn PageAllocator.floor(self, zone: Zone) -> Int { @floors[zone] }

// How many pages are free in a zone.
pub spec fn PageAllocator.free_in(self, zone: Zone) -> Int { @lists.free_counts[zone] }

pub spec fn PageAllocator.free_total(self) -> Int { @lists.free_counts.sum() }

// Whether a zone has an aligned run of free pages inside the bounds, and its floor lets it go.
pub spec fn PageAllocator.can_serve(self, zone: Zone, order: Order, within: Area) -> Bool {
  (within.end <= @zone(zone).end or @free_in(zone) >= @floor(zone) + (1 << order))
    and any start: Address { @lists.has_room_at(start, zone, order, within) }
}

// If a byte is in pages that `allocate` returned and that haven't been freed, where those start.
pub spec fn PageAllocator.taken_from(self, address: Int) -> Int? { @lists.taken_from(address) }

// Whether a byte is in a live block, or in one of the allocator's tables.
pub spec fn PageAllocator.is_in_use(self, address: Int) -> Bool {
  @taken_from(address) is not none or match @usage(address) {
    :permanent | :directory => true
    :startup => not @is_reclaimed()
    :span_table => not @is_reclaimed() or @keeps_table()
    :free | :temporary | :reserved => false
  }
}

spec fn PageAllocator.is_in_table(self, address: Int) -> Bool {
  @usage(address) is :directory or (@usage(address) is :span_table and @boot_table is not none)
}

// Whether `reserve_page` has marked a byte's page in the directory. It marks only a page that was
// free or still to be reclaimed. That's not the usage `:reserved`, which is settled at the
// handover.
pub spec fn PageAllocator.is_set_aside(self, address: Int) -> Bool {
  @lists.state(address) is :set_aside
}

// Whether a byte is out of use for good, which is what `reserve_page` promises. Its page is either
// set aside, or needs no mark since it was never to be handed over, as in a hole.
pub spec fn PageAllocator.is_retired(self, address: Int) -> Bool {
  not (@is_free(address) or @is_in_use(address) or @is_in_permanent_page(address))
    and (@is_set_aside(address)
      or not handover.is_in_spare_page(@usages, @page_size(), false, address))
}

spec fn PageAllocator.is_in_permanent_page(self, address: Int) -> Bool {
  handover.is_in_permanent_page(@usages, @page_size(), address)
}

// Whether all of a block's bytes were carved for its lifetime, and that hasn't ended.
pub spec fn PageAllocator.has_carved(self, block: Block) -> Bool {
  block.origin is :carved(lifetime)
    and (lifetime is :permanent or not @is_reclaimed())
    and not block.area.is_empty()
    and every address in block.area.start..block.area.end { @usage(address) == lifetime.usage() }
}

// Whether the kernel could write a byte without breaking a rule or harming the allocator.
pub spec fn PageAllocator.may_lend(self, address: Int) -> Bool {
  not @is_free(address) and not @is_retired(address) and match @usage(address) {
    :free | :permanent | :startup => true
    :temporary => @is_reclaimed()
    :span_table => @is_reclaimed() and not @keeps_table()
    :reserved | :directory => false
  }
}

// Bounds that are just a free run never reach above its zone, so no floor keeps it back.
pub proof fn free_run_can_be_served(pages: PageAllocator, run: Area, order: Order) {
  require run.size() == pages.page_size() << order, run.start % run.size() == 0
  claim every zone: Zone {
    if pages.zone(zone).contains(run)
        and (every address in run.start..run.end { pages.is_free(address) }) {
      pages.can_serve(zone, order, run)
    }
  } by {
    prove pages.lists.has_room_at(run.start, zone, order, run)
  }
}
