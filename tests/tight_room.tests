// A block or a reservation that leaves room for both tables isn't refused.
import bootmem { Area, BootAllocator, Entry, Kind }
import ./helpers { area, entry, every_other_byte, find, spans, start }

const low = 0x2_8000

fn start_with_45_spans() -> BootAllocator {
  entries = List.filled_by(40, n => {
    entry(n * 4096, (n + 1) * 4096, if n % 2 == 0 { Kind.reserved } else { :temporary })
  })

  var boot = start(3 << 20, entries, page_size: 4096)
  boot.reserve(Area.at((3 << 20) - 16, 16))
  expect find(boot, :directory) == Area.at(low, 760)
  expect find(boot, :span_table) == Area.at(0x2f_fa00, 784)
  boot
}

test "the table grows by less, so that the directory can have its old home" {
  var boot = start_with_45_spans()
  if each(true, false) {
    expect boot.allocate(0x2d_7b00, :permanent).area.start == low
  } else {
    boot.reserve(area(low, 0x2f_fb00))
  }

  expect find(boot, :directory)?.start == 0x2f_fb00
  var pages = boot.hand_over()
  expect pages.free_pages() == 0 and pages.reclaim() == 20
}

test "the table moves to make room for the directory" {
  var boot = start_with_45_spans()
  expect boot.allocate(0x2d_7a00, :permanent).area.start == low
  expect find(boot, :directory)?.start == 0x2f_fa00
}

test "every block that leaves room for both is given, and they stay put if it fits between them" {
  for size in 0x2d_7709..=0x2d_7b60 {
    var boot = start_with_45_spans()
    expect boot.allocate(size, :permanent).area.start == low
  }

  var boot = start_with_45_spans()
  expect boot.allocate(0x2d_7708, :permanent).area.start == 0x2_82f8
  expect find(boot, :directory)?.start == low and find(boot, :span_table)?.start == 0x2f_fa00
}

test "a block that leaves too little is refused" {
  var boot = start_with_45_spans()
  expect boot.allocate(each(0x2d_7b61, 0x2d_7e00), :permanent) fails :no_room_for_table
  expect find(boot, :directory)?.start == low
  expect boot.allocate(0x2d_7ff1, :permanent) fails :out_of_memory
}

test "a full table that can't move stays, if the directory exactly fills what's left" {
  var boot = start(4096, every_other_byte(15))
  for n in 0..15 {
    _ = boot.allocate(1, :startup, align: 1, within: Area.at(2 * n + 1, 1))
  }

  expect spans(boot).size == 32 and find(boot, :span_table) is none

  expect boot.allocate(4096 - 30 - 16, :permanent, align: 1, within: area(0, 4080)).area.start == 30
  expect find(boot, :directory) == area(4080, 4096) and find(boot, :span_table) is none
}

// The gaps are at 1000, 2000 and 4080. Each holds the directory's 16 bytes, and none holds a table.
fn three_small_gaps(middle_size: Int) -> List<Entry> {
  every_other_byte(13) + [
    entry(0, 1000, :temporary),
    entry(1016, 2000, :temporary),
    entry(2000 + middle_size, 4080, :temporary),
  ]
}

fn start_with_32_spans(middle_size: Int) -> BootAllocator {
  var boot = start(4096, three_small_gaps(middle_size))
  boot.reserve(area(4079, 4080))
  expect spans(boot).size == 32
  boot
}

test "the directory doesn't take a worse place to save a row" {
  var boot = start_with_32_spans(middle_size: 20)
  expect boot.reserve(area(1000, 1016)) fails :no_room_for_table
  expect find(boot, :directory)?.start == 1000
}

test "the directory needs no row if it exactly fills its best place" {
  var boot = start_with_32_spans(middle_size: 16)
  boot.reserve(area(1000, 1016))
  expect find(boot, :directory)?.start == 2000
}

test "a map has to leave a row for the directory, even one that would exactly fill its gap" {
  entries = three_small_gaps(middle_size: 16) + [entry(4079, 4080, :reserved)]
  expect start(4096, entries) fails :no_room_for_table
}
