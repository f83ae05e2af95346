// Runs whole boots beside a model that has an owner and a value for each byte.
import bootmem {
  Area, Block, BootAllocator, Entry, Kind, Lifetime, PageAllocator, Problem, Span, Usage,
}
import random { Rng }
import ./model/bytes { Model, clipped }
import ./model/checked_pages { CheckedPages, expect_refusal_names }
import ./model/tables { directory_place, has_room_for_tables, must_move_table, table_could_move }
import ./helpers { area, entry, every_other_byte, find, free_by_zone, spans }

const no_span = Span { area: area(0, 0), usage: :reserved }

fn Model.boot(self) -> BootAllocator {
  var map = copy @map
  boot = BootAllocator.new(@contents, @base, edit map, @page_size, @boundaries)
  expect find(boot, :directory)?.start == directory_place(self, usages_of(boot))
  expect (find(boot, :span_table) is not none) == must_move_table(self, @owners, no_span)
  boot
}

fn usages_of(boot: BootAllocator) -> List<Usage> {
  var usages = List<Usage>()
  for span in spans(boot) { usages.grow_by(span.area.size(), span.usage) }
  usages
}

// Checks the allocator against the model, and returns its usage of each byte.
fn Model.compare(self, boot: BootAllocator) -> List<Usage> {
  (all, usages) = (spans(boot), usages_of(boot))
  expect usages.map(usage => if usage is :span_table | :directory { :free } else { usage })
    == @owners

  // There's one copy of the table at most, and it has a row of 8 bytes for each span.
  homes = all.filter(span => span.usage is :span_table)
  expect homes.size <= 1 and all.size * 8 <= (homes.first()?.area.size() else 256)
  expect usages.count(usage => usage is :directory) == @directory_size

  @expect_contents(boot.peek(@area()), [:reserved, :temporary, :permanent, :startup])
  usages
}

// A new span may be refused for lack of room only if there's no way at all to place the tables.
fn Model.expect_no_room(self, usages: [Usage], span: Span) {
  expect not has_room_for_tables(self, usages, span)
}

fn Model.expect_no_room_to_boot(self) {
  expect directory_place(self, @owners) is none or must_move_table(self, @owners, no_span)
  expect not table_could_move(self, @owners, no_span)
}

fn Model.expect_no_needless_move(self, usages: [Usage], span: Span, boot: BootAllocator) {
  home = spans(boot).first_where(other => other.usage is :span_table)?.area.start
  if home != usages.find(:span_table).map(at => @base + at) {
    expect must_move_table(self, usages, span)
      or directory_place(self, @painted(usages, span)) is none
  }

  directory = spans(boot).first_where(other => other.usage is :directory)?.area.start
  if directory != usages.find(:directory).map(at => @base + at) {
    expect @offsets(span.area).any(at => usages[at] is :directory)
    expect directory == directory_place(self, usages_of(boot))
  }
}

fn Model.allocate_anywhere(edit self, edit boot: BootAllocator, usages: [Usage], edit rng: Rng) {
  size = 1 + rng.below(if rng.below(12) == 0 { 600 } else { 20 })
  within = if rng.below(4) == 0 { @random_area(edit rng, 2000) } else { area(0, 1 << 56) }
  @allocate(edit boot, usages, size, within, edit rng)
}

// Asks for a block within bounds that lie closely around one of the tables, or around both.
fn Model.allocate_on_tables(edit self, edit boot: BootAllocator, usages: [Usage], edit rng: Rng) {
  tables = spans(boot).filter(span => span.usage is :span_table | :directory)
  (a, b) = (tables[rng.below(tables.size)].area, tables[rng.below(tables.size)].area)
  start = min(a.start, b.start) - rng.below(12)
  within = clipped(start, max(a.end, b.end) + rng.below(12) - start)
  size = 1 + rng.below(if rng.chance(0.5) { 30 } else { a.size() + 30 })
  @allocate(edit boot, usages, size, within, edit rng)
}

fn Model.allocate(
  edit self,
  edit boot: BootAllocator,
  usages: [Usage],
  size: Int,
  within: Area,
  edit rng: Rng,
) {
  align = 1 << rng.below(7)
  lifetime = Lifetime.all[rng.below(2)]
  usage = if lifetime is :permanent { Usage.permanent } else { :startup }
  var places = @places(usages, size, align, within)
  if places.is_empty() { places = @places(@owners, size, align, within) }
  expected = if lifetime is :permanent { @permanent_place(places) } else { places.last() }

  block = boot.allocate(size, lifetime, align, within) catch problem {
    expect problem == if expected is none { :out_of_memory } else { :no_room_for_table }
    if expected is some(start) {
      @expect_no_room(usages, Span { area: area(start, start + size), usage })
    }

    return
  }

  expect expected == block.area.start and block.area.size() == size
  @expect_no_needless_move(usages, Span { area: block.area, usage }, boot)
  boot.bytes(block).copy_from(rng.bytes(size))
  for at in @offsets(block.area) {
    @owners[at] = usage
    @contents[at] = boot.bytes(block)[@base + at - block.area.start]
  }
}

fn Model.reserve(edit self, edit boot: BootAllocator, usages: [Usage], wanted: Area) {
  span = Span { area: wanted, usage: :reserved }
  is_in_use = @offsets(wanted).any(at => @owners[at] is :permanent | :startup)
  before = copy boot.peek(@area())

  boot.reserve(wanted) catch problem {
    expect problem == if is_in_use { :in_use } else { :no_room_for_table }
    if is_in_use {
      expect_refusal_names(problem, holders: [])
    } else {
      @expect_no_room(usages, span)
    }

    return
  }

  expect not is_in_use
  @expect_no_needless_move(usages, span, boot)
  for at in @offsets(wanted) { (@owners[at], @contents[at]) = (:reserved, before[at]) }
}

fn Model.random_area(self, edit rng: Rng, max_size: Int) -> Area {
  clipped(@base - 20 + rng.below(@owners.size + 40), rng.below(max_size))
}

// Some of a request's bounds end at a boundary, or a byte to either side of one.
fn Model.random_bounds(self, edit rng: Rng) -> Area {
  match rng.below(6) {
    0 => @random_area(edit rng, 200)
    1 => @random_area(edit rng, 4000)
    2 => clipped(0, (rng.choice(@boundaries) else (1 << 56)) - 1 + rng.below(3))
    else => area(0, 1 << 56)
  }
}

// Takes runs until none is left, with floors that come and go.
fn take_all(edit pages: CheckedPages, edit rng: Rng) {
  while not pages.free.is_empty() {
    if not pages.floors.is_empty() and rng.below(10) == 0 {
      zone = rng.below(pages.floors.size)
      pages.set_floor(zone, max(pages.counts()[zone] + 2 - rng.below(12), 0))
    }

    order = rng.below(if rng.below(8) == 0 { 7 } else { 3 })
    pages.allocate(order, pages.model.random_bounds(edit rng), edit rng)
  }

  pages.expect_exhausted()
}

fn reserve_some_pages(edit pages: CheckedPages, edit rng: Rng) {
  for _ in 0..rng.below(if rng.chance(0.3) { 40 } else { 3 }) {
    pages.reserve_page(pages.model.random_area(edit rng, 1).start)
  }
}

fn Model.finish(self, take boot: BootAllocator, edit rng: Rng) {
  usages = @compare(boot)
  var pages = CheckedPages.new(self, boot.hand_over(), usages)
  reserve_some_pages(edit pages, edit rng)
  take_all(edit pages, edit rng)

  // Some pages are still taken when startup memory is reclaimed, and some have been freed.
  var taken = pages.taken_addresses()
  rng.shuffle(edit taken)
  for address in taken.split_off(rng.below(taken.size + 1)) { pages.free_run(address) }
  reserve_some_pages(edit pages, edit rng)
  pages.reclaim()
  reserve_some_pages(edit pages, edit rng)

  for address in taken { pages.free_run(address) }
  take_all(edit pages, edit rng)
}

// The first entry leaves room for the tables, and the rest lie anywhere outside that room.
fn random_map(base: Int, size: Int, edit rng: Rng) -> List<Entry> {
  room = area(base + size / 2, base + size / 2 + 1200)
  var map: List<Entry> = [Entry { start: u64(room.start), size: u64(room.size()), kind: :usable }]
  if rng.below(4) > 0 {
    map.push(Entry { start: 0, size: u64(base + size + 9), kind: :usable })
  }

  for _ in 0..rng.below(40) {
    start = base - 50 + rng.below(size + 100)
    part = clipped(start, rng.below(if rng.below(6) == 0 { 1500 } else { 40 }))
    if not part.overlaps(room) {
      map.push(Entry {
        start: u64(part.start),
        size: u64(part.size()),
        kind: Kind.all[rng.below(3)],
      })
    }
  }

  rng.shuffle(edit map)
  map
}

// The region lies at either end of the address space, across a power of two, or anywhere.
fn random_base(size: Int, edit rng: Rng) -> Int {
  match rng.below(5) {
    0 => rng.below(300)
    1 => (1 << 56) - size
    2 => (1 << 56) - size - rng.below(300)
    3 => (1 << (16 + rng.below(40))) - rng.below(size)
    else => rng.below((1 << 56) - size)
  }
}

// A quarter of the boots have no boundaries. The others have them in or near an area.
fn random_boundaries(near: Area, page_size: Int, edit rng: Rng) -> List<Int> {
  var boundaries = List.filled_by(rng.below(4), _ => {
    (near.start - 100 + rng.below(near.size() + 200)) / page_size * page_size
  })

  boundaries.retain(boundary => 0 < boundary < 1 << 56)
  boundaries.sort()
  boundaries.dedup()
  boundaries
}

fn Model.run(edit self, take boot: BootAllocator, calls: Int, edit rng: Rng) {
  for _ in 0..calls {
    usages = @compare(boot)
    if rng.below(3) == 0 {
      wanted = @random_area(edit rng, if rng.below(8) == 0 { 1000 } else { 10 })
      @reserve(edit boot, usages, wanted)
    } else if rng.below(8) == 0 {
      @allocate_on_tables(edit boot, usages, edit rng)
    } else {
      @allocate_anywhere(edit boot, usages, edit rng)
    }
  }

  @finish(boot, edit rng)
}

test "a whole boot agrees with a model of every byte" (seed: u32) {
  var rng = random.new(seed)
  (size, page_size) = (2400 + rng.below(4000), 16 << rng.below(4))
  (base, memory) = (random_base(size, edit rng), rng.bytes(size))
  var map = random_map(base, size, edit rng)
  boundaries = random_boundaries(area(base, base + size), page_size, edit rng)
  var model = Model.new(memory, base, map, page_size, boundaries)
  model.run(model.boot(), rng.below(150), edit rng)
}

test "so does a boot with bad cells among its permanent blocks" (seed: u32) {
  var rng = random.new(seed)
  (size, page_size) = (3500 + rng.below(500), 16 << rng.below(4))
  (base, memory) = (random_base(size, edit rng), rng.bytes(size))
  var map: List<Entry> = [entry(base, base + size, :usable)]
  for n in 0..30 + rng.below(10) { map.push(entry(base + 3 * n, base + 3 * n + 1, :reserved)) }
  boundaries = random_boundaries(area(base, base + size), page_size, edit rng)
  var model = Model.new(memory, base, map, page_size, boundaries)
  model.run(model.boot(), rng.below(30), edit rng)
}

test "so does a boot of many small banks" (seed: u32) {
  var rng = random.new(seed)
  (size, page_size) = (1500 + rng.below(3000), 16 << rng.below(2))
  (base, memory) = (random_base(size, edit rng), rng.bytes(size))

  // The first has room for the tables.
  var at = base + rng.below(100) + 1000
  var map: List<Entry> = [entry(at - 1000, at, :usable)]
  while at < base + size {
    bank = clipped(at + rng.below(200), 1 + rng.below(200))
    map.push(entry(bank.start, bank.end, Kind.all[rng.below(2)]))
    at = bank.end
  }

  rng.shuffle(edit map)
  boundaries = random_boundaries(area(base, base + size), page_size, edit rng)
  var model = Model.new(memory, base, map, page_size, boundaries)
  model.run(model.boot(), rng.below(60), edit rng)
}

// Returns a map of this many spans, of which the last is free and the rest are a few bytes each.
fn tight_map(base: Int, rows: Int, gap: Area, edit rng: Rng) -> List<Entry> {
  var map: List<Entry> = [entry(gap.start, gap.end, :usable)], at = base
  for row in reverse 0..rows - 2 {
    end = at + 1 + rng.below(4)
    if row % 2 == 0 { map.push(entry(at, end, Kind.all[rng.below(2)])) }
    at = end
  }

  rng.shuffle(edit map)
  map
}

test "so does a boot whose map only just fits, or only just doesn't" (seed: u32) {
  var rng = random.new(seed)
  rows = if rng.chance(0.5) { 26 + rng.below(10) } else { 2 + rng.below(50) }
  (size, page_size) = (1400 + rng.below(100), 16 << rng.below(4))
  (base, memory) = (random_base(size, edit rng), rng.bytes(size))

  // The gap is near what the directory needs, with no table, the smallest one or a larger one.
  table_size = (rows + 6) * [0, 8, 8, 9 + rng.below(8)][rng.below(4)]
  directory_size = (3 * rows + table_size) / page_size + 2
  gap_size = max(table_size + directory_size - 12 + rng.below(30), 1)
  var map = tight_map(base, rows, area(base + size - gap_size, base + size), edit rng)
  boundaries = random_boundaries(area(base + size - gap_size, base + size), page_size, edit rng)
  var model = Model.new(memory, base, map, page_size, boundaries)
  boot = model.boot() catch problem {
    expect problem == :no_room_for_table
    model.expect_no_room_to_boot()
    return
  }

  model.run(boot, rng.below(30), edit rng)
}

test "so does a boot whose tables compete for a few gaps" (seed: u32) {
  var rng = random.new(seed)
  (size, page_size) = (4000 + rng.below(4000), 16)
  (base, memory) = (random_base(size, edit rng), rng.bytes(size))
  has_holes = rng.chance(0.2)
  kind = if has_holes { Kind.temporary } else { :reserved }
  var map = every_other_byte(12 + rng.below(6), base, kind)

  // Each gap is near what the table needs, or a directory of every page, or both.
  gaps = 1 + rng.below(3)
  rows = 2 * (map.size + gaps)
  needs = [(rows + 6) * 8, size / page_size, (rows + 6) * 8 + size / page_size]
  var end = base
  for n in 0..gaps {
    start = base + 100 + 1200 * n + rng.below(8)
    if not has_holes { map.push(entry(end, start, :temporary)) }
    end = start + needs[rng.below(3)] - 2 + rng.below(16)
    map.push(entry(start, end, :usable))
  }

  if not has_holes { map.push(entry(end, base + size, :temporary)) }
  boundaries = random_boundaries(area(base, base + size), page_size, edit rng)
  var model = Model.new(memory, base, map, page_size, boundaries)
  var boot = model.boot() catch :no_room_for_table {
    model.expect_no_room_to_boot()
    return
  }

  // Each area to reserve starts and ends near an edge of the directory.
  for _ in 0..5 {
    usages = model.compare(boot)
    start = base + (usages.find(:directory) else panic("there's always a directory"))
    edges = [start, start + model.directory_size]
    (a, b) = (edges[rng.below(2)] - 4 + rng.below(9), edges[rng.below(2)] - 4 + rng.below(9))
    model.reserve(edit boot, usages, area(min(a, b), max(a, b)))
  }

  for _ in 0..rng.below(4) {
    model.allocate_on_tables(edit boot, model.compare(boot), edit rng)
  }

  model.finish(boot, edit rng)
}

test "so does a boot with a call that leaves the tables barely enough" (seed: u32) {
  var rng = random.new(seed)
  (size, page_size) = (2500 + rng.below(1500), 16)
  (base, memory) = (random_base(size, edit rng), rng.bytes(size))

  // The table starts in the region, and then moves down, which leaves a gap above it.
  var map = every_other_byte(16 + rng.below(3), base, :temporary)
  map.push(entry(base + 40, base + size, :usable))
  boundaries = random_boundaries(area(base, base + size), page_size, edit rng)
  var model = Model.new(memory, base, map, page_size, boundaries), boot = model.boot()
  top = base + size - 100 - rng.below(250)
  model.reserve(edit boot, model.compare(boot), area(top, base + size))

  // Each call leaves a little more than the one before, from about what both tables need.
  needed = (spans(boot).size + 6) * 8 + model.directory_size
  var end = top - needed + rng.below(20)
  start = base + 40 + [0, 0, rng.below(400)][rng.below(3)]
  if rng.chance(0.5) { end -= rng.below(needed) }
  for _ in 0..4 {
    (usages, wanted) = (model.compare(boot), area(start, max(start + 1, end)))
    if rng.chance(0.7) {
      model.reserve(edit boot, usages, wanted)
    } else {
      model.allocate(edit boot, usages, max(wanted.size() - rng.below(20), 1), wanted, edit rng)
    }

    end -= rng.below(10)
  }

  model.finish(boot, edit rng)
}

test "the directory can move down into free bytes, however full the table is" {
  // The table and then the directory fill the gap at 400.
  memory = List.filled(6192, u8(0))
  var map = every_other_byte(17, kind: :temporary)
  map.extend([entry(400, 1014, :usable), entry(2000, 2120, :usable), entry(3000, 6192, :temporary)])
  var model = Model.new(memory, 0, map, 16), boot = BootAllocator.new(memory, 0, edit map, 16)
  expect spans(boot).has(Span { area: area(760, 1010), usage: :directory })

  // The table shrinks, moves to the gap at 2000, and gains up to 7 rows, which fills it.
  var areas: List<Area> = [area(0, 100), area(400, 401)]
  for n in 0..each(2, 3) { areas.push(area(3001 + 2 * n, 3002 + 2 * n)) }
  areas.push(area(each(6191, 6192), 6192))
  areas.push(area(each(759..=761), each(1009..=1011)))
  for wanted in areas { model.reserve(edit boot, model.compare(boot), wanted) }
  _ = model.compare(boot)
}
