// What the page allocator asks before it takes pages from a zone, or reserves one.
part of bootmem

fn PageAllocator.is_barred_by_floor(self, zone: Zone, order: Order, within: Area) -> Bool {
  within.end > @lists.zones.area(zone).end
    and @lists.free_counts[zone] - (1 << order) < @floors[zone]
}

// Whether an area has part of the directory or of the boot table. It reads no byte of the region.
fn PageAllocator.has_table_in(self, area: Area) -> Bool {
  claim result == any address in area.start..area.end { @is_in_table(address) }

  @lists.directory.overlaps(area) or (@boot_table?.home else nowhere).overlaps(area)
}

// Once the boot table is gone, the only early blocks are permanent, and their pages aren't
// withheld.
fn PageAllocator.has_early_block(self, withheld_page: Area) -> Bool {
  proved require every address in withheld_page.start..withheld_page.end {
    @lists.state(address) is :withheld and not @is_in_table(address)
  }

  claim result == any address in withheld_page.start..withheld_page.end { @is_in_use(address) }

  proof @records_are_intact()
  table = @boot_table else return false
  table.any_in(@region, withheld_page, usage => {
    usage is :permanent or (usage is :startup and not @has_reclaimed)
  })
}

// Any other page that's withheld and unused will never be handed over, so it needs no mark.
fn PageAllocator.will_reclaim(self, unused_page: Area) -> Bool {
  spec start = page_start(unused_page.start, @page_size())
  proved require not unused_page.is_empty(),
    unused_page.start == max(start, @region.area().start),
    unused_page.end == min(start + @page_size(), @region.area().end)
  proved require every address in unused_page.start..unused_page.end {
    @lists.state(address) is :withheld and not @is_in_use(address)
  }

  claim if result { @lists.can_set_aside(@region.area(), unused_page.start) }
  claim result or every address in start..start + @page_size() { @is_retired(address) }

  proof @records_are_intact()
  proof handover.page_is_alike(@usages, @page_size(), unused_page.start)
  proof if @usage(start) is not :reserved { free_lists.page_is_listed(@lists, @region, start) }
  not @has_reclaimed
    and unused_page.size() == @lists.page_size
    and @boot_table is some(table)
    and not table.any_in(@region, unused_page, usage => usage is :reserved)
}
