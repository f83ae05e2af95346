// Zones keep low memory for the devices that need it.
import ./helpers { area, find, panics, start, start_board, start_zoned_pc }

test "bad boundaries panic, even with a map that would be refused" {
  bad: List<List<Int>> = [
    [0],
    [-4096],
    [4097],
    [1 << 56],
    [4096, 4096],
    [8192, 4096],
    [4096, 12_288, 8192],
    [4096, 8192, 12_288, 16_384],
  ]

  (size, boundaries) = (each(0, 0x1_0000), bad[each(0..8)])
  expect panics(() => { _ = start(size, [], 4096, boundaries) })
}

test "a permanent block may cross a boundary, and counts for the zone that it starts in" {
  var boot = start_board([0x8000, 0x3_0000])
  block = boot.allocate(0x2000, :permanent, align: 4096, within: area(0, 0x3_1000))
  expect block.area.start == 0x8000
  crossing = boot.allocate(0x3000, :permanent, align: 4096, within: area(0x2_e000, 0x3_1000))
  expect crossing.area.start == 0x2_e000
}
