// The model, which has an owner and a value for each byte. It's written from the rules alone, and
// shares no code with the allocator.
import bootmem { Area, Entry, Kind, Span, Usage }
import ../helpers { area }

// It doesn't say where the allocator's tables go, only that they take bytes that are free.
pub data Model {
  base: Int,
  map: List<Entry>,
  page_size: Int,
  boundaries: List<Int>,
  directory_size: Int,
  owners: List<Usage>,
  contents: List<u8>,
}

pub fn Model.new(
  memory: [u8],
  base: Int,
  map: [Entry],
  page_size: Int,
  boundaries: [Int] = [],
) -> Model {
  var owners = List.filled(memory.size, Usage.reserved)
  for (kind, usage) in [
    (Kind.usable, Usage.free),
    (:temporary, :temporary),
    (:reserved, :reserved),
  ] {
    for entry in map.filter(entry => entry.kind == kind) {
      end = min(Int(entry.start + entry.size), base + memory.size)
      for address in max(Int(entry.start), base)..end { owners[address - base] = usage }
    }
  }

  directory_size = count_directory_bytes(owners, base, page_size)
  Model { base, map, page_size, boundaries, directory_size, owners, contents: copy memory }
}

// There's one for each page of a bank, and of a hole that isn't among the seven widest.
fn count_directory_bytes(owners: [Usage], base: Int, page_size: Int) -> Int {
  var pages = List<Int>(), holes = List<Int>()
  for at, owner in owners {
    if owner is not :reserved { pages.push((base + at) / page_size) }
  }

  pages.dedup()
  for i in 1..pages.size { holes.push(pages[i] - pages[i - 1] - 1) }
  pages.size + holes.sum() - holes.sorted().last_items(7).sum()
}

pub fn Model.area(self) -> Area { area(@base, @base + @owners.size) }

pub fn Model.offsets(self, part: Area) -> List<Int> {
  List.filled_by(part.size(), i => part.start + i - @base).filter(at => 0 <= at < @owners.size)
}

pub fn Model.painted(self, usages: [Usage], span: Span) -> List<Usage> {
  var after = copy usages
  for at in @offsets(span.area) { after[at] = span.usage }
  after
}

pub fn Model.zone_of(self, address: Int) -> Int {
  @boundaries.count(boundary => boundary <= address)
}

// Lists each address in `within` at which `size` free bytes start.
pub fn Model.places(self, usages: [Usage], size: Int, align: Int, within: Area) -> List<Int> {
  var found = List<Int>(), free_run = 0
  for at, usage in usages {
    free_run = if usage is :free and within.start <= @base + at < within.end {
      free_run + 1
    } else {
      0
    }

    start = @base + at + 1 - size
    if free_run >= size and start % align == 0 { found.push(start) }
  }

  found
}

// Of the places that start in the highest zone, returns the lowest.
pub fn Model.permanent_place(self, places: [Int]) -> Int? {
  places.min_by(start => (-@zone_of(start), start))
}

// Lists the pages whose every byte is inside the region and passes the test.
pub fn Model.pages(self, usages: [Usage], passes: fn(Usage) -> Bool) -> List<Int> {
  var found = List<Int>()
  for at in 0..usages.size - @page_size + 1 {
    if (@base + at) % @page_size == 0 and usages[at..at + @page_size].all(passes) {
      found.push(@base + at)
    }
  }

  found
}

// Checks that each byte of those usages still holds what it should.
pub fn Model.expect_contents(self, memory: [u8], kept: [Usage]) {
  for at, owner in @owners {
    if memory[at] != @contents[at] { expect not kept.has(owner) }
  }
}

// Returns an area, without whatever part of it is outside the address space.
pub fn clipped(start: Int, size: Int) -> Area {
  area(start.clamp(0, 1 << 56), (start + size).clamp(0, 1 << 56))
}
