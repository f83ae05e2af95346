// A page allocator beside the model. Each call here is made on both, and checks that they agree.
import bootmem { Area, Block, PageAllocator, Problem, Usage }
import random { Rng }
import ../helpers { free_by_zone }
import ./bytes { Model, clipped }

pub type CheckedPages {
  pub readonly model: Model,
  pages: PageAllocator,
  usages: List<Usage>,  // What the table said of each byte at the handover.
  in_use: List<Usage>,  // Those of the early blocks and tables that are still live.
  pub readonly free: Set<Int>,
  pub readonly floors: List<Int>,
  taken: Map<Int, Taken> = Map(),
  bad: Map<Int, u8> = Map(),  // The bytes reserved since the handover, and what each held then.
}

data Taken { block: Block, contents: List<u8> }

// Starts from an allocator that has just been handed over.
pub fn CheckedPages.new(
  take model: Model,
  take pages: PageAllocator,
  take usages: List<Usage>,
) -> CheckedPages {
  free = Set.of(model.pages(usages, usage => usage is :free))
  floors = List.filled(model.boundaries.size, 0)
  in_use: List<Usage> = [:permanent, :startup, :span_table, :directory]
  checked = CheckedPages { model, pages, usages, in_use, free, floors }
  checked.expect_counts()
  checked
}

// Lists how many pages are free in each zone.
pub fn CheckedPages.counts(self) -> List<Int> {
  List.filled_by(@floors.size + 1, zone => @free.count(page => @model.zone_of(page) == zone))
}

pub fn CheckedPages.taken_addresses(self) -> List<Int> { @taken.keys() }

fn CheckedPages.expect_counts(self) {
  expect free_by_zone(@pages, @floors.size + 1) == @counts() and @pages.free_pages() == @free.size
}

fn CheckedPages.expect_not_taken(edit self, address: Int) {
  expect @pages.block_at(address) is none
  expect @pages.free(address) fails :not_allocated
}

pub fn CheckedPages.set_floor(edit self, zone: Int, floor: Int) {
  @floors[zone] = floor
  @pages.set_floor(zone, floor)
}

// Takes a run if there is one, and scribbles on it.
pub fn CheckedPages.allocate(edit self, order: Int, within: Area, edit rng: Rng) {
  runs = @runs(order, within)
  block = @pages.allocate(order, within) catch :out_of_memory {
    expect runs.is_empty()
    return @expect_counts()
  }

  Area { start, end } = block.area
  expect runs.has(start) and end - start == @model.page_size << order
  expect @model.zone_of(start) == runs.map(run => @model.zone_of(run)).max()
  for address in start..end by @model.page_size { expect @free.swap_remove(address) }

  contents = rng.bytes(end - start)
  @pages.bytes(block).copy_from(contents)
  @taken[start] = Taken { block, contents }
  @expect_counts()
}

// Lists where each aligned run of free pages starts, unless it crosses a boundary or its bounds, or
// a floor guards it.
fn CheckedPages.runs(self, order: Int, within: Area) -> List<Int> {
  (size, counts) = (@model.page_size << order, @counts())
  @free.keys().filter(start => {
    zone = @model.zone_of(start)
    reaches_above = zone < @floors.size and within.end > @model.boundaries[zone]
    start % size == 0
      and within.start <= start <= within.end - size
      and zone == @model.zone_of(start + size - 1)
      and not (reaches_above and counts[zone] - (1 << order) < @floors[zone])
      and every n in 0..1 << order { @free.has(start + n * @model.page_size) }
  })
}

// Frees a run, which has to hold what it was given.
pub fn CheckedPages.free_run(edit self, start: Int) {
  Taken { block, contents } = @taken.swap_remove(start) else panic("that run wasn't taken")
  expect @pages.bytes(block) == contents
  @pages.free(start)
  for address in start..block.area.end by @model.page_size { @free.add(address) }
  @expect_counts()
}

pub fn CheckedPages.reserve_page(edit self, address: Int) {
  page = clipped(address / @model.page_size * @model.page_size, @model.page_size)
  offsets = @model.offsets(page)
  holders = offsets.map(at => @usages[at]).filter(usage => @in_use.has(usage))
  is_in_use = not holders.is_empty() or @taken.any((_, taken) => taken.block.area.has(address))
  before = copy @pages.peek(@model.area())

  @pages.reserve_page(address) catch problem {
    expect is_in_use
    expect_refusal_names(problem, holders)
    expect @pages.peek(@model.area()) == before
    return @expect_counts()
  }

  expect not is_in_use
  _ = @free.swap_remove(page.start)
  for at in offsets { _ = @bad.get_or_insert(@model.base + at, before[at]) }
  @expect_not_taken(page.start)
  @expect_counts()
}

// A refusal as in use has to name whatever is there, which is a block unless it's one of the
// tables.
pub fn expect_refusal_names(problem: Problem, holders: [Usage]) {
  has_table = holders.any(usage => usage is :span_table | :directory)
  expect problem == :in_use
  expect "{problem}".contains(if has_table { "the allocator's tables" } else { "a block" })
}

pub fn CheckedPages.reclaim(edit self) {
  @model.expect_contents(@pages.peek(@model.area()), [:reserved, :temporary, :permanent, :startup])
  @in_use = [:permanent, :directory]
  if crowding(@model) > 32 { @in_use.push(:span_table) }

  first_round = Set.of(@model.pages(@usages, usage => usage is :free))
  spare = @model.pages(@usages, usage => usage is not :reserved and not @in_use.has(usage))
  gained = spare.filter(page => not first_round.has(page) and not @bad.has(page))
  expect @pages.reclaim() == gained.size
  @free.extend(gained)
  @expect_counts()
}

// Counts the reserved areas that share a page with a permanent block.
fn crowding(model: Model) -> Int {
  var permanent_pages = Set<Int>(), area_starts = Set<Int>(), start = 0
  for at, owner in model.owners {
    if owner is :permanent { permanent_pages.add((model.base + at) / model.page_size) }
  }

  for at, owner in model.owners {
    if owner is not :reserved {
      start = at + 1
    } else if permanent_pages.has((model.base + at) / model.page_size) {
      area_starts.add(start)
    }
  }

  area_starts.size
}

// Checks an allocator whose every page has been taken.
pub fn CheckedPages.expect_exhausted(edit self) {
  for zone in 0..@floors.size { @set_floor(zone, 0) }
  expect @pages.allocate() fails :out_of_memory

  // A page in a hole that borrowed another's tag would now look taken too.
  for address in @model.pages(@model.owners, owner => owner is :reserved) {
    @expect_not_taken(address)
  }

  memory = @pages.peek(@model.area())
  @model.expect_contents(memory, [:reserved, :permanent])
  expect @bad.all((address, byte) => memory[address - @model.base] == byte)
}
