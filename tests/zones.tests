// Zones keep low memory for the devices that need it.
import bootmem { Entry }
import ./helpers { area, entry, find, panics, spans, start, start_board, start_zoned_pc }

test "bad boundaries panic, even with a map that would be refused" {
  bad: List<List<Int>> = [
    [0],
    [-4096],
    [4097],
    [1 << 56],
    [4096, 4096],
    [8192, 4096],
    [4096, 12_288, 8192],
    [4096, 8192, 12_288, 16_384],
  ]

  (size, boundaries) = (each(0, 0x1_0000), bad[each(0..8)])
  expect panics(() => { _ = start(size, [], 4096, boundaries) })
}

test "a permanent block may cross a boundary, and counts for the zone that it starts in" {
  var boot = start_board([0x8000, 0x3_0000])
  block = boot.allocate(0x2000, :permanent, align: 4096, within: area(0, 0x3_1000))
  expect block.area.start == 0x8000
  crossing = boot.allocate(0x3000, :permanent, align: 4096, within: area(0x2_e000, 0x3_1000))
  expect crossing.area.start == 0x2_e000
}

test "ordinary blocks leave low memory to those that ask for it" {
  var boot = start_zoned_pc()
  expect find(boot, :directory) == area(0x100_0000, 0x100_0000 + 131_071)
  expect boot.allocate(11 << 20, :permanent, align: 4096).area.start == 0x102_0000

  buffer = boot.allocate(2 << 20, :permanent, align: 64 << 10, within: area(0, 16 << 20))
  expect buffer.area.start == 0x10_0000
  expect boot.allocate(4096, :permanent, align: 4096, within: area(0, 64 << 10)).area.start
    == 0x1000
  expect boot.allocate(4096, :startup, align: 4096).area.start == 0x1fff_f000
}

test "the directory moves to the highest zone that holds it" {
  var boot = start_board()
  expect find(boot, :directory) == area(0x1_0000, 0x1_0040)

  place = area(0x1_0000, 0x1_1000)
  expect boot.allocate(4096, :permanent, align: 4096, within: place).area == place
  expect find(boot, :directory)?.start == 0x1_1000

  boot.reserve(area(0x1_1000, 0x4_0000))
  expect find(boot, :directory)?.start == 0
}

test "no table makes way merely to give a block a higher zone" {
  var boot = start_board([0x8000, 0x3_0000])
  expect boot.allocate(0x2_c000, :permanent, align: 4096).area.start == 0
  expect find(boot, :directory)?.start == 0x3_0000
}

test "a block that the tables make way for starts in the highest zone that it can" {
  var boot = start_board([0x8000, 0x3_0000])
  expect boot.allocate(0x3_4000, :permanent, align: 4096).area.start == 0x8000
  expect find(boot, :directory)?.start == 0x3_c000
}

// Reserves 15 single bytes in the first page, which makes 30 spans, or 31 if `offset` isn't 0.
fn cells(offset: Int) -> List<Entry> {
  List.filled_by(15, n => entry(offset + 2 * n, offset + 2 * n + 1, :reserved))
}

test "the table grows for the directory's second row only if it needs one" {
  (boundary, needs_two_rows) = each((0x1_0000, true), (0x4_0000, false))
  boot = start_board([boundary], cells(offset: 1))
  expect (find(boot, :span_table) is not none) == needs_two_rows
}

test "nor does it overflow when the directory moves into the middle of a gap" {
  var boot = start_board([0x1_0000, 0x3_0000], cells(offset: 0))
  expect spans(boot).size == 32 and find(boot, :span_table) is none
  boot.reserve(area(0x3_0000, 0x4_0000))
  expect find(boot, :directory)?.start == 0x1_0000 and find(boot, :span_table) is not none
}
