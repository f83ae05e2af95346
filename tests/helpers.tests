// What the tests share.
import bootmem { Area, BootAllocator, Entry, Kind, PageAllocator, Problem, Span, Usage }
import sim
import tasks

// Every byte starts as this, so that a stray write shows.
pub const untouched: u8 = 0xa5

pub const page = 256

pub fn area(start: Int, end: Int) -> Area { Area { start, end } }

pub fn entry(start: Int, end: Int, kind: Kind) -> Entry {
  Entry { start: u64(start), size: u64(end - start), kind }
}

// Returns entries of one byte each, at `from`, `from + 2` and so on.
pub fn every_other_byte(count: Size, from: Int = 0, kind: Kind = :reserved) -> List<Entry> {
  List.filled_by(count, n => entry(from + 2 * n, from + 2 * n + 1, kind))
}

// Starts on a region at address 0 that's usable, except where the entries say otherwise.
pub fn start(
  size: Size,
  entries: [Entry] = [],
  page_size: Int = page,
  boundaries: [Int] = [],
) -> BootAllocator {
  var map: List<Entry> = [entry(0, size, :usable)]
  map.extend(entries)
  BootAllocator.new(List.filled(size, untouched), 0, edit map, page_size, boundaries)
}

pub fn spans(boot: BootAllocator) -> List<Span> {
  var all = List<Span>()
  boot.each_span(span => all.push(span))
  all
}

pub fn find(boot: BootAllocator, usage: Usage) -> Area? {
  spans(boot).first_where(span => span.usage == usage)?.area
}

// Takes every free page, and returns their numbers in order.
pub fn drain(edit pages: PageAllocator) -> List<Int> {
  var numbers = List<Int>()
  while pages.free_pages() > 0 { numbers.push(pages.allocate().area.start / page) }
  expect pages.allocate() fails :out_of_memory
  numbers.sorted()
}

pub fn is_untouched(bytes: [u8]) -> Bool { bytes.all(byte => byte == untouched) }

pub fn panics(call: concurrent fn() fails Problem) -> Bool {
  sim.allow_panics(1)
  tasks.isolated(() => call()) catch tasks.StopReport(_) { return true }
  false
}

// A PC has 512 MiB, of which the first page is reserved.
pub fn start_pc(boundaries: [Int] = []) -> BootAllocator {
  start(512 << 20, [entry(0, 0x1000, :reserved)], 4096, boundaries)
}

// A board has 256 KiB.
pub fn start_board(boundaries: [Int] = [0x1_0000], entries: [Entry] = []) -> BootAllocator {
  start(256 << 10, entries, 4096, boundaries)
}

// Lists how many pages are free in each of the first zones.
pub fn free_by_zone(pages: PageAllocator, zones: Int) -> List<Int> {
  List.filled_by(zones, zone => Int(pages.free_pages_in(zone)))
}
