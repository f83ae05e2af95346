// The calls that a random boot makes.
import bootmem { Area }
import random { Rng }
import ../helpers { area, spans }
import ./bytes { Model, clipped }
import ./checked_boot { CheckedBoot }
import ./checked_pages { CheckedPages }

// Makes fewer than `call_limit` early calls, and then finishes the boot.
pub fn run(take checked: CheckedBoot, edit rng: Rng, call_limit: Int) {
  for _ in 0..rng.below(call_limit) {
    if rng.below(3) == 0 {
      max_size = if rng.below(8) == 0 { 1000 } else { 10 }
      checked.reserve(random_area(checked.model, edit rng, max_size))
    } else if rng.below(8) == 0 {
      allocate_on_tables(edit checked, edit rng)
    } else {
      allocate_anywhere(edit checked, edit rng)
    }
  }

  finish(checked, edit rng)
}

fn allocate_anywhere(edit checked: CheckedBoot, edit rng: Rng) {
  size = 1 + rng.below(if rng.below(12) == 0 { 600 } else { 20 })
  within = if rng.below(4) == 0 {
    random_area(checked.model, edit rng, 2000)
  } else {
    area(0, 1 << 56)
  }

  checked.allocate(size, within, edit rng)
}

// Asks for a block within bounds that lie closely around one of the tables, or around both.
pub fn allocate_on_tables(edit checked: CheckedBoot, edit rng: Rng) {
  tables = spans(checked.boot).filter(span => span.usage is :span_table | :directory)
  (a, b) = (tables[rng.below(tables.size)].area, tables[rng.below(tables.size)].area)
  start = min(a.start, b.start) - rng.below(12)
  within = clipped(start, max(a.end, b.end) + rng.below(12) - start)
  size = 1 + rng.below(if rng.chance(0.5) { 30 } else { a.size() + 30 })
  checked.allocate(size, within, edit rng)
}

// Hands over, and takes every page both before and after reclaiming.
pub fn finish(take checked: CheckedBoot, edit rng: Rng) {
  var pages = checked.hand_over()
  reserve_some_pages(edit pages, edit rng)
  take_all(edit pages, edit rng)

  // Some pages are still taken when startup memory is reclaimed, and some have been freed.
  var taken = pages.taken_addresses()
  rng.shuffle(edit taken)
  for address in taken.split_off(rng.below(taken.size + 1)) { pages.free_run(address) }
  reserve_some_pages(edit pages, edit rng)
  pages.reclaim()
  reserve_some_pages(edit pages, edit rng)

  for address in taken { pages.free_run(address) }
  take_all(edit pages, edit rng)
}

// Takes runs until none is left, with floors that come and go.
fn take_all(edit pages: CheckedPages, edit rng: Rng) {
  while not pages.free.is_empty() {
    if not pages.floors.is_empty() and rng.below(10) == 0 {
      zone = rng.below(pages.floors.size)
      pages.set_floor(zone, max(pages.counts()[zone] + 2 - rng.below(12), 0))
    }

    order = rng.below(if rng.below(8) == 0 { 7 } else { 3 })
    pages.allocate(order, random_bounds(pages.model, edit rng), edit rng)
  }

  pages.expect_exhausted()
}

fn reserve_some_pages(edit pages: CheckedPages, edit rng: Rng) {
  for _ in 0..rng.below(if rng.chance(0.3) { 40 } else { 3 }) {
    pages.reserve_page(random_area(pages.model, edit rng, 1).start)
  }
}

fn random_area(model: Model, edit rng: Rng, max_size: Int) -> Area {
  clipped(model.base - 20 + rng.below(model.owners.size + 40), rng.below(max_size))
}

// Some of a request's bounds end at a boundary, or a byte to either side of one.
fn random_bounds(model: Model, edit rng: Rng) -> Area {
  match rng.below(6) {
    0 => random_area(model, edit rng, 200)
    1 => random_area(model, edit rng, 4000)
    2 => clipped(0, (rng.choice(model.boundaries) else (1 << 56)) - 1 + rng.below(3))
    else => area(0, 1 << 56)
  }
}
