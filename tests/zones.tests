// Zones keep low memory for the devices that need it.
import ./helpers {
  area, entry, every_other_byte, find, free_by_zone, panics, spans, start, start_board, start_pc,
}

const pc_boundaries = [1 << 20, 16 << 20]

test "bad boundaries panic, even with a map that would be refused" {
  bad: List<List<Int>> = [
    [0],
    [-4096],
    [4097],
    [1 << 56],
    [4096, 4096],
    [8192, 4096],
    [4096, 12_288, 8192],
    [4096, 8192, 12_288, 16_384],
  ]

  (size, boundaries) = (each(0, 0x1_0000), bad[each(0..8)])
  expect panics(() => { _ = start(size, [], 4096, boundaries) })
}

test "a permanent block may cross a boundary, and counts for the zone that it starts in" {
  var boot = start_board([0x8000, 0x3_0000])
  block = boot.allocate(0x2000, :permanent, align: 4096, within: area(0, 0x3_1000))
  expect block.area.start == 0x8000
  crossing = boot.allocate(0x3000, :permanent, align: 4096, within: area(0x2_e000, 0x3_1000))
  expect crossing.area.start == 0x2_e000
}

test "ordinary blocks leave low memory to those that ask for it" {
  var boot = start_pc(pc_boundaries)
  expect find(boot, :directory) == area(0x100_0000, 0x100_0000 + 131_071)
  expect boot.allocate(11 << 20, :permanent, align: 4096).area.start == 0x102_0000

  buffer = boot.allocate(2 << 20, :permanent, align: 64 << 10, within: area(0, 16 << 20))
  expect buffer.area.start == 0x10_0000
  expect boot.allocate(4096, :permanent, align: 4096, within: area(0, 64 << 10)).area.start
    == 0x1000
  expect boot.allocate(4096, :startup, align: 4096).area.start == 0x1fff_f000
}

test "the directory moves to the highest zone that holds it" {
  var boot = start_board()
  expect find(boot, :directory) == area(0x1_0000, 0x1_0040)

  place = area(0x1_0000, 0x1_1000)
  expect boot.allocate(4096, :permanent, align: 4096, within: place).area == place
  expect find(boot, :directory)?.start == 0x1_1000

  boot.reserve(area(0x1_1000, 0x4_0000))
  expect find(boot, :directory)?.start == 0
}

test "no table makes way merely to give a block a higher zone" {
  var boot = start_board([0x8000, 0x3_0000])
  expect boot.allocate(0x2_c000, :permanent, align: 4096).area.start == 0
  expect find(boot, :directory)?.start == 0x3_0000
}

test "a block that the tables make way for starts in the highest zone that it can" {
  var boot = start_board([0x8000, 0x3_0000])
  expect boot.allocate(0x3_4000, :permanent, align: 4096).area.start == 0x8000
  expect find(boot, :directory)?.start == 0x3_c000
}

test "the table grows for the directory's second row only if it needs one" {
  (boundary, needs_two_rows) = each((0x1_0000, true), (0x4_0000, false))
  boot = start_board([boundary], every_other_byte(15, from: 1))  // That makes 31 spans.
  expect (find(boot, :span_table) is not none) == needs_two_rows
}

test "the table doesn't overflow when the directory moves into the middle of a gap" {
  var boot = start_board([0x1_0000, 0x3_0000], every_other_byte(15))
  expect spans(boot).size == 32 and find(boot, :span_table) is none
  boot.reserve(area(0x3_0000, 0x4_0000))
  expect find(boot, :directory)?.start == 0x1_0000 and find(boot, :span_table) is not none
}

test "pages come from the highest zone that has any" {
  var pages = start_pc(pc_boundaries).hand_over()
  expect pages.free_pages() == 131_039 and free_by_zone(pages, 3) == [255, 3840, 126_944]

  high = List.filled_by(126_944, _ => pages.allocate().area.start)
  expect high.all(address => address >= 16 << 20)
  expect 1 << 20 <= pages.allocate().area.start < 16 << 20

  pages.free(high[0])
  expect free_by_zone(pages, 3) == [255, 3839, 1]
  expect pages.allocate().area.start == high[0]
}

test "a run of pages never crosses a boundary" {
  var pages = start_board([0x8000, 0x2_0000]).hand_over()
  expect free_by_zone(pages, 3) == [8, 24, 31]
  expect pages.allocate(order: 5) fails :out_of_memory
  expect pages.allocate(order: 4).area.start == 0x3_0000
  expect pages.allocate(order: 4).area.start == 0x1_0000
  expect pages.allocate(order: 4) fails :out_of_memory
}

test "reclaimed pages count in their own zones" {
  boot = start_board(entries: [entry(0xe000, 0x1_2000, :temporary)])
  expect find(boot, :directory)?.start == 0x1_2000

  var pages = boot.hand_over()
  expect free_by_zone(pages, 2) == [14, 45]
  expect pages.reclaim() == 4
  expect free_by_zone(pages, 2) == [16, 47]
}

test "a zone may have no memory" {
  var pages = start_board([0x4_0000, 1 << 32, (1 << 56) - 4096]).hand_over()
  expect free_by_zone(pages, 4) == [63, 0, 0, 0]
  expect pages.allocate(order: 5).area.start == 0x2_0000
}

test "counting the pages of a zone that doesn't exist panics" {
  zone = each(-1..=4)
  expect panics(() => { _ = start_board().hand_over().free_pages_in(zone) }) == (zone is not 0..=1)
}

test "pages lie inside their bounds, aligned or not" {
  var pages = start_board().hand_over()
  expect free_by_zone(pages, 2) == [16, 47]

  within = area(0x2_3000, 0x2_9000)
  expect pages.allocate(2, within).area.start == 0x2_4000
  expect pages.allocate(2, within) fails :out_of_memory
  expect pages.allocate(0, within).area.start is 0x2_3000 | 0x2_8000
  expect pages.allocate(0, area(0x3_0001, 0x3_1fff)) fails :out_of_memory
  expect free_by_zone(pages, 2) == [16, 42]
}

test "bounds that are empty or beyond memory, and runs that are too large, are just refused" {
  var pages = start_board().hand_over()
  (order, within) = each(
    (0, area(0, 0)),
    (0, area(0x2_0000, 0x2_0000)),
    (0, area(0x4_0000, 1 << 56)),
    (0, area(1 << 56, 1 << 56)),
    (52, area(1, 1 << 56)),
  )

  expect pages.allocate(order, within) fails :out_of_memory
  expect free_by_zone(pages, 2) == [16, 47]
}
