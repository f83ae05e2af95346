// Times each stage on 1 GiB, with far more entries and blocks than a small kernel would have.
import bootmem { Area, BootAllocator, Entry, Lifetime }
import random

const memory_size = 1 << 30
const map_entries = 1_000_000
const early_calls = 20_000

fn lap(edit start: MonotonicTime, title: Str) {
  now = Clock.monotonic()
  Console.print("{title}: {now - start}")
  start = now
}

fn whole_region() -> Entry { Entry { start: 0, size: memory_size, kind: :usable } }

fn time_long_map() {
  var rng = random.new(1)
  var map = List.filled_by(map_entries, _ => Entry {
    start: u64(rng.below(memory_size / 2)),
    size: u64(rng.below(200)),
    kind: if rng.chance(0.1) { :reserved } else { :temporary },
  })

  map.push(whole_region())
  memory = List.filled(memory_size, u8(1))
  var start = Clock.monotonic()
  boot = BootAllocator.new(memory, 0, edit map)
  lap(edit start, "Reading a map of {map_entries} entries")
  var pages = boot.hand_over()
  lap(edit start, "Handing over {pages.free_pages()} pages")
  gained = pages.reclaim()
  lap(edit start, "Reclaiming {gained} pages")
}

// Every other page is a hole, apart from 64 MiB for the tables.
fn time_many_banks() {
  var map = List.filled_by(memory_size / 8192, n => Entry {
    start: u64(n * 8192),
    size: 4096,
    kind: :usable,
  })

  map.push(Entry { start: 0, size: 64 << 20, kind: :usable })
  memory = List.filled(memory_size, u8(1))
  var start = Clock.monotonic()
  var boot = BootAllocator.new(memory, 0, edit map)
  lap(edit start, "Reading a map of small banks")
  _ = boot.allocate(4096, :permanent, within: Area.at(0, 4096))
  _ = boot.allocate(4096, :startup, within: Area.at(63 << 20, 4096))
  lap(edit start, "Moving each table out of a block's way")
  var pages = boot.hand_over()
  _ = pages.reclaim()
  lap(edit start, "Handing over and reclaiming {pages.free_pages()} pages")
}

fn time_many_calls() {
  var rng = random.new(2), map = [whole_region()]
  var boot = BootAllocator.new(List.filled(memory_size, u8(1)), 0, edit map)
  var start = Clock.monotonic()
  for _ in 0..early_calls {
    lifetime = if rng.chance(0.5) { Lifetime.permanent } else { :startup }
    _ = boot.allocate(1 + rng.below(500), lifetime, align: 8 << rng.below(4))
  }

  lap(edit start, "Carving {early_calls} blocks")
  for _ in 0..early_calls {
    boot.reserve(Area.at(memory_size / 4 + rng.below(memory_size / 2), 4))
  }

  lap(edit start, "Reserving {early_calls} areas")

  var pages = boot.hand_over()
  var addresses = List.filled_by(pages.free_pages(), _ => 0)
  start = Clock.monotonic()
  for edit address in addresses { address = pages.allocate().area.start }
  lap(edit start, "Taking {addresses.size} pages")

  rng.shuffle(edit addresses)
  start = Clock.monotonic()
  for address in addresses { pages.free(address) }
  lap(edit start, "Freeing them in random order")
}

// Every other page is left free, so that the lists are as long as they can be.
fn time_zones() {
  var map = [whole_region()]
  boundaries = [1 << 20, 16 << 20, 64 << 20]
  memory = List.filled(memory_size, u8(1))
  var pages = BootAllocator.new(memory, 0, edit map, boundaries: boundaries).hand_over()
  var start = Clock.monotonic()
  addresses = List.filled_by(pages.free_pages(), _ => pages.allocate().area.start)
  lap(edit start, "Taking {addresses.size} pages from four zones")
  for address in addresses.filter(address => address % 8192 == 0) { pages.free(address) }

  start = Clock.monotonic()
  for _ in 0..1_000_000 {
    pages.free(pages.allocate(within: Area.at(0, 16 << 20)).area.start)
  }

  lap(edit start, "Taking and freeing a page below a boundary a million times")

  taken_page = Area.at(memory_size - 4096, 4096)
  _ = pages.allocate(within: taken_page) catch :out_of_memory {
    lap(edit start, "Searching {pages.free_pages_in(3)} free runs in vain")
  }
}

// The upper half is temporary, so that reclaiming has to look for the reserved page there.
fn time_bad_pages() {
  var rng = random.new(3)
  var map = [
    whole_region(),
    Entry { start: memory_size / 2, size: memory_size / 2, kind: :temporary },
  ]
  var pages = BootAllocator.new(List.filled(memory_size, u8(1)), 0, edit map).hand_over()
  pages.reserve_page(memory_size - 1)
  var start = Clock.monotonic()
  gained = pages.reclaim()
  lap(edit start, "Reclaiming {gained} pages beside a reserved one")

  var addresses = List.filled_by(pages.free_pages(), n => memory_size - (n + 2) * 4096)
  rng.shuffle(edit addresses)
  start = Clock.monotonic()
  for address in addresses { pages.reserve_page(address) }
  lap(edit start, "Reserving all {addresses.size} free pages in random order")
}

fn main() {
  time_long_map()
  time_many_calls()
  time_many_banks()
  time_zones()
  time_bad_pages()
}
