// Why each allocator has a `snapshot`, and what a method has to do about it.
//
// The allocators keep their records in the region, and `bytes` lends the kernel a part of that same
// region. Whoever changes a value has to prove its type's claims again. So if those claims said
// that the records in the region are valid, every kernel that wrote to a block would have to prove
// it, and couldn't be released.
//
// The claims say it of the snapshot instead, which is the region as the allocator's own last write
// left it. Just one claim on each type reads the region, and says that it differs from the snapshot
// only in bytes that may be lent. That one is simple enough for a kernel's release to prove. Only
// proofs can see the snapshot, so it costs nothing at run time.
//
// A method has up to three things to do:
// 1. If it needs the table or the free lists to be valid, it starts with
//    `proof @records_are_intact()`, which carries that over from the snapshot to the region.
// 2. If it writes through the free lists, it then says `proof table_is_unwritten(…)`, since the
//    page allocator may still have the table.
// 3. If it writes to the region at all, it sets `@snapshot = proof_only(@region)` before it returns
//    or fails.
//
// A new claim on either type has to read `@snapshot` and not `@region`, or else be about `every pub
// method except [bytes, edit_bytes]`. slow/release_callers.sh shows whether kernels can still be
// released.
part of bootmem

// Since the snapshot, the kernel has written only to its own blocks, and no record lies in one.
proof fn BootAllocator.records_are_intact(self) {
  claim @table.is_valid(@region)

  // The table's home isn't a block, so it's as it was in the snapshot.
  span_table.only_home_matters(@table, @snapshot, @region)
}

proof fn PageAllocator.records_are_intact(self) {
  claim @lists.is_valid(@region)
  claim if @boot_table is some(table) { table.is_valid(@region) }

  free_lists.only_own_bytes_matter(@lists, @snapshot, @region)
  if @boot_table is some(table) { span_table.only_home_matters(table, @snapshot, @region) }
}

// The free lists write only the directory and pages that were free or taken, so never the table.
proof fn table_is_unwritten(before: PageAllocator, lists: FreeLists, region: Region) {
  require lists.wrote_only_own(region, before.lists, before.region)
  require every address: Int {
    if lists.state(address) is :free { before.lists.state(address) is :free | :taken }
  }

  claim if before.boot_table is some(table) { table.is_valid(region) }

  before.records_are_intact()
  if before.boot_table is some(table) { span_table.only_home_matters(table, before.region, region) }
}
