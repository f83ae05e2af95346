// Runs whole boots beside a model that has an owner and a value for each byte.
import bootmem { Area, Block, BootAllocator, Entry, Kind, Lifetime, PageAllocator, Usage }
import random { Rng }
import ./helpers { area, spans }

// The model doesn't say where the allocator's tables go, only that they take bytes that are free.
type Model { base: Int, page_size: Int, owners: List<Usage>, contents: List<u8> }

fn Model.new(memory: [u8], base: Int, map: [Entry], page_size: Int) -> Model {
  var owners = List.filled(memory.size, Usage.reserved)
  for (kind, usage) in [
    (Kind.usable, Usage.free),
    (:temporary, :temporary),
    (:reserved, :reserved),
  ] {
    for entry in map.filter(entry => entry.kind == kind) {
      for address in Int(entry.start)..Int(entry.start + entry.size) {
        if edit owners.get(address - base) is some(owner) { owner = usage }
      }
    }
  }

  Model { base, page_size, owners, contents: copy memory }
}

fn Model.area(self) -> Area { area(@base, @base + @owners.size) }

fn Model.offsets(self, part: Area) -> List<Int> {
  List.filled_by(part.size(), i => part.start + i - @base).filter(at => 0 <= at < @owners.size)
}

// Lists the pages whose every byte is inside the region and passes the test.
fn Model.pages(self, usages: [Usage], passes: fn(Usage) -> Bool) -> List<Int> {
  var found = List<Int>()
  for at in 0..usages.size - @page_size + 1 {
    if (@base + at) % @page_size == 0 and usages[at..at + @page_size].all(passes) {
      found.push(@base + at)
    }
  }

  found
}

// Checks that each byte of those usages still holds what it should.
fn Model.expect_contents(self, memory: [u8], kept: [Usage]) {
  for at, owner in @owners {
    if memory[at] != @contents[at] { expect not kept.has(owner) }
  }
}

// Checks the allocator against the model, and returns its usage of each byte.
fn Model.compare(self, boot: BootAllocator) -> List<Usage> {
  all = spans(boot)
  var usages = List<Usage>()
  for span in all { usages.grow_by(span.area.size(), span.usage) }
  expect usages.map(usage => if usage is :span_table | :directory { :free } else { usage })
    == @owners

  // There's one copy of the table at most, and it has a row of 8 bytes for each span.
  homes = all.filter(span => span.usage is :span_table)
  expect homes.size <= 1 and all.size * 8 <= (homes.first()?.area.size() else 256)
  expect usages.count(usage => usage is :directory)
    == (@area().end - 1) / @page_size - @base / @page_size + 1

  @expect_contents(boot.peek(@area()), [:reserved, :temporary, :permanent, :startup])
  usages
}

// Lists each address in `within` at which `size` free bytes start.
fn Model.places(self, usages: [Usage], size: Int, align: Int, within: Area) -> List<Int> {
  var found = List<Int>(), free_run = 0
  for at, usage in usages {
    free_run = if usage is :free and within.start <= @base + at < within.end {
      free_run + 1
    } else {
      0
    }

    start = @base + at + 1 - size
    if free_run >= size and start % align == 0 { found.push(start) }
  }

  found
}

// A table may be refused room only if memory really is short: there's no gap on either side of the
// area that would hold both it and the directory.
fn Model.expect_no_room(self, usages: [Usage], rows: Int, avoid: Area) {
  size = 2 * (rows + 6) * 8 + usages.count(usage => usage is :directory)
  for side in [area(0, avoid.start), area(avoid.end, 1 << 56)] {
    expect @places(usages, size, 8, side).is_empty()
  }
}

fn Model.allocate(edit self, edit boot: BootAllocator, usages: [Usage], edit rng: Rng) {
  size = 1 + rng.below(if rng.below(12) == 0 { 600 } else { 20 })
  align = 1 << rng.below(7)
  lifetime = Lifetime.all[rng.below(2)]
  within = if rng.below(4) == 0 { @random_area(edit rng, 2000) } else { area(0, 1 << 56) }
  places = @places(usages, size, align, within)
  expected = if lifetime is :permanent { places.first() } else { places.last() }

  block = boot.allocate(size, lifetime, align, within) catch problem {
    expect problem == if expected is none { :out_of_memory } else { :no_room_for_table }
    if expected is some(start) {
      @expect_no_room(usages, spans(boot).size, area(start, start + size))
    }

    return
  }

  expect expected == block.area.start and block.area.size() == size
  boot.bytes(block).copy_from(rng.bytes(size))
  for at in @offsets(block.area) {
    @owners[at] = if lifetime is :permanent { :permanent } else { :startup }
    @contents[at] = boot.bytes(block)[@base + at - block.area.start]
  }
}

fn Model.reserve(edit self, edit boot: BootAllocator, usages: [Usage], edit rng: Rng) {
  wanted = @random_area(edit rng, if rng.below(8) == 0 { 1000 } else { 10 })
  is_in_use = @offsets(wanted).any(at => @owners[at] is :permanent | :startup)
  before = copy boot.peek(@area())

  boot.reserve(wanted) catch problem {
    expect problem == if is_in_use { :in_use } else { :no_room_for_table }
    if not is_in_use { @expect_no_room(usages, spans(boot).size, wanted) }
    return
  }

  expect not is_in_use
  for at in @offsets(wanted) { (@owners[at], @contents[at]) = (:reserved, before[at]) }
}

fn Model.random_area(self, edit rng: Rng, max_size: Int) -> Area {
  start = max(@base - 20 + rng.below(@owners.size + 40), 0)
  area(start, start + rng.below(max_size))
}

// Takes runs until none is left, scribbles on them, and lists their pages.
fn Model.take_all(
  self,
  edit pages: PageAllocator,
  edit taken: List<Block>,
  edit rng: Rng,
) -> List<Int> {
  var found = List<Int>()
  while pages.free_pages() > 0 {
    order = rng.below(3)
    block = pages.allocate(order) catch :out_of_memory { pages.allocate() }
    expect block.area.start % block.area.size() == 0
    pages.bytes(block).copy_from(rng.bytes(block.area.size()))
    for address in block.area.start..block.area.end by @page_size { found.push(address) }
    taken.push(block)
  }

  expect pages.allocate() fails :out_of_memory
  found.sorted()
}

fn Model.finish(self, take boot: BootAllocator, edit rng: Rng) {
  usages = @compare(boot)
  var pages = boot.hand_over(), taken = List<Block>()
  expect @take_all(edit pages, edit taken, edit rng) == @pages(usages, usage => usage is :free)

  // Some pages are still taken when startup memory is reclaimed, and some have been freed.
  rng.shuffle(edit taken)
  for block in taken.split_off(rng.below(taken.size + 1)) { pages.free(block.area.start) }
  @expect_contents(pages.peek(@area()), [:reserved, :temporary, :permanent, :startup])
  held = taken.map(block => copy pages.bytes(block))
  gained = pages.reclaim()
  for i, block in taken {
    expect pages.bytes(block) == held[i]
    pages.free(block.area.start)
  }

  expected = @pages(usages, usage => usage is not (:reserved | :permanent | :directory))
  expect gained == expected.size - @pages(usages, usage => usage is :free).size
  expect @take_all(edit pages, edit taken, edit rng) == expected
  @expect_contents(pages.peek(@area()), [:reserved, :permanent])
}

// The first entry leaves room for the tables, and the rest lie anywhere outside that room.
fn random_map(base: Int, size: Int, edit rng: Rng) -> List<Entry> {
  room = area(base + size / 2, base + size / 2 + 1200)
  var map: List<Entry> = [Entry { start: u64(room.start), size: u64(room.size()), kind: :usable }]
  if rng.below(4) > 0 {
    map.push(Entry { start: 0, size: u64(base + size + 9), kind: :usable })
  }

  for _ in 0..rng.below(40) {
    start = max(base - 50 + rng.below(size + 100), 0)
    part = area(start, start + rng.below(if rng.below(6) == 0 { 1500 } else { 40 }))
    if not part.overlaps(room) {
      map.push(Entry {
        start: u64(part.start),
        size: u64(part.size()),
        kind: Kind.all[rng.below(3)],
      })
    }
  }

  rng.shuffle(edit map)
  map
}

test "a whole boot agrees with a model of every byte" (seed: u32) {
  var rng = random.new(seed)
  (base, size, page_size) = (rng.below(300), 2400 + rng.below(4000), 16 << rng.below(4))
  memory = rng.bytes(size)
  var map = random_map(base, size, edit rng)
  var model = Model.new(memory, base, map, page_size)
  var boot = BootAllocator.new(memory, base, edit map, page_size)

  for _ in 0..rng.below(150) {
    usages = model.compare(boot)
    if rng.below(3) == 0 {
      model.reserve(edit boot, usages, edit rng)
    } else {
      model.allocate(edit boot, usages, edit rng)
    }
  }

  model.finish(boot, edit rng)
}
