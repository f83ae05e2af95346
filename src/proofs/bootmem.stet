// Why the allocators' records survive the kernel's writes, and why the directory finds its place.
part of bootmem

// Since the snapshot, the kernel has written only to its own blocks, and no record lies in one.
proof fn table_is_intact(boot: BootAllocator) {
  claim boot.table.is_valid(boot.region)

  // The table's home isn't a block, so it's as it was in the snapshot.
  span_table.only_home_matters(boot.table, boot.snapshot, boot.region)
}

proof fn records_are_intact(pages: PageAllocator) {
  claim pages.lists.is_valid(pages.region)
  claim if pages.boot_table is some(table) { table.is_valid(pages.region) }

  free_lists.only_own_bytes_matter(pages.lists, pages.snapshot, pages.region)
  if pages.boot_table is some(table) {
    span_table.only_home_matters(table, pages.snapshot, pages.region)
  }
}

// The free lists write only the directory and pages that were free or taken, so never the table.
proof fn table_is_unwritten(before: PageAllocator, lists: FreeLists, region: Region) {
  require lists.wrote_only_own(region, before.lists, before.region)
  require every address: Int {
    if lists.state(address) is :free { before.lists.state(address) is :free | :taken }
  }

  claim if before.boot_table is some(table) { table.is_valid(region) }

  records_are_intact(before)
  if before.boot_table is some(table) { span_table.only_home_matters(table, before.region, region) }
}

// If both tables have places, the table's search for a home beside the directory finds one.
proof fn places_give_home(boot: BootAllocator, request: Request, area: Area) {
  require boot.could_move_tables_from(area.start, area.end)
  require request.size == boot.directory.size(), request.align == 1, request.bounds == anywhere
  claim not boot.table.every_home_crowds_out(boot.region, request, area)

  prove every start: Address {
    if every address in start..start + request.size {
      boot.owner(address) is :free and not area.has(address)
    } {
      boot.table.could_make_room_at(boot.region, request, area, start)
    }
  } by {
    room_is_in_region(boot.table, boot.region, request.size)
  }
}
