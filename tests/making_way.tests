// The allocator's own tables make way for a block that fits nowhere else.
import bootmem { BootAllocator, Lifetime }
import ./helpers { area, entry, every_other_byte, find, spans, start, start_pc, untouched }

test "the directory makes way for a page below 64 KiB" {
  (lifetime, address) = each((Lifetime.permanent, 0x1000), (Lifetime.startup, 0xf000))
  var boot = start_pc()
  expect boot.allocate(4096, lifetime, align: 4096, within: area(0, 0x1_0000)).area.start == address
  expect boot.hand_over().free_pages() == 131_038
}

test "no table makes way merely to give a block a lower address" {
  var boot = start_pc()
  expect boot.allocate(4096, :permanent, align: 4096).area.start == 0x2_1000
  expect find(boot, :directory)?.start == 0x1000
}

test "a block is out of memory only if it wouldn't fit with the tables gone" {
  var boot = start(16_384, page_size: 4096)
  before = spans(boot)
  expect boot.allocate(16_385, :permanent) fails :out_of_memory
  expect boot.allocate(16_384, :permanent) fails :no_room_for_table
  expect spans(boot) == before

  expect boot.allocate(16_380, :permanent).area.start == 0
  expect find(boot, :directory) == area(16_380, 16_384)
}

test "the span table makes way for a block of exactly its bytes" {
  cells = List.filled_by(40, n => area((n + 1) * 0x1000, (n + 1) * 0x1000 + 1))
  var boot =
    start(1 << 20, cells.map(cell => entry(cell.start, cell.end, :reserved)), page_size: 4096)
  home = find(boot, :span_table) else panic("the table is in the region")
  block = boot.allocate(home.size(), :permanent, align: 1, within: home)
  expect block.area == home

  boot.bytes(block).fill(0xff)
  expect find(boot, :permanent) == home
  expect spans(boot).filter(span => span.usage is :reserved).map(span => span.area) == cells
  expect cells.all(cell => boot.peek(cell) == [untouched])
  expect find(boot, :span_table) is some(new_home) and not new_home.overlaps(home)
}

// The directory is at 1000..1512 and the table at 7408..8192, with only free bytes between them.
// The one other gap is at 40, and would just hold the table.
fn start_with_both_tables() -> BootAllocator {
  var entries = every_other_byte(20, from: 1)
  entries.extend([entry(0, 40, :temporary), entry(448, 1000, :temporary)])
  boot = start(8192, entries, page_size: 16)
  expect find(boot, :directory) == area(1000, 1512) and find(boot, :span_table) == area(7408, 8192)
  boot
}

test "a block may lie on free bytes and a table's, at whichever end its lifetime prefers" {
  (lifetime, place) =
    each((Lifetime.permanent, area(7000, 7500)), (Lifetime.startup, area(7692, 8192)))
  var boot = start_with_both_tables()
  expect boot.allocate(500, lifetime, align: 1, within: area(7000, 8192)).area == place
}

test "both tables make way for one block, and go where a reservation would send them" {
  var boot = start_with_both_tables(), twin = start_with_both_tables()
  place = area(1511, 7409)
  expect boot.allocate(place.size(), each(Lifetime.all), align: 1, within: place).area == place
  twin.reserve(place)
  expect find(boot, :directory) == find(twin, :directory)
  expect find(boot, :span_table) == find(twin, :span_table)
}

test "if the tables can't leave the best place, no other is tried" {
  var boot = start(4096, [entry(100, 4096, :temporary)])  // The directory has 16 of the 100 bytes.
  before = spans(boot)
  expect boot.allocate(80, :startup, align: 1, within: area(0, 90)) fails :no_room_for_table
  expect spans(boot) == before
  expect boot.allocate(80, :startup, align: 1, within: area(0, 84)).area == area(4, 84)
}
