// Turns the firmware's untidy map into spans that are in order and don't overlap.
import sorted
import ./area { Address, Area }
import ./span { Span, Usage }

// These go from the least restrictive to the most.
pub table Kind | usage: Usage {
  usable       | :free
  temporary    | :temporary
  reserved     | :reserved
}

// A line of the firmware's map. It may be empty, or run past the end of the address space.
pub data Entry { start: u64, size: u64, kind: Kind }

// Sorts the map where it is, since there's nowhere yet to put a copy.
pub fn sort(edit map: [Entry]) { sorted.sort_unstable(edit map, (a, b) => a.start < b.start) }

// Returns the spans that a sorted map describes. They cover the bounds exactly, and no two
// neighbors have the same usage.
pub fn resolve(map: [Entry], bounds: Area) -> Spans {
  var spans = Spans { map, at: bounds.start, end: bounds.end }
  spans.move_to(bounds.start)
  spans
}

// A sweep up through memory. It remembers only how far each kind reaches, so it needs no storage
// however deeply the entries overlap.
pub type Spans {
  map: [Entry],
  at: Address,
  end: Address,
  passed: Size = 0,              // How many entries start at or before `at`.
  reach: [Address; 3] = [0; 3],  // For each kind, the furthest end of those entries.
}

pub Spans is Iterator {
  fn next(edit self) -> Span? {
    if @at == @end { return none }
    start = @at
    kind = @kind_here()
    while @at < @end and @kind_here() == kind { @move_to(@next_edge()) }
    Span { area: Area { start, end: @at }, usage: kind.usage }
  }
}

fn Spans.kind_here(self) -> Kind {
  for kind in reverse Kind.all {
    if @reach[Int(kind)] > @at { return kind }
  }

  :reserved  // Memory that the map doesn't mention may be a hole or a device.
}

// Returns the next address at which an entry starts or a kind stops.
fn Spans.next_edge(self) -> Address {
  var edge = @end
  if @map.get(@passed) is some(entry) and entry.start < u64(edge) { edge = Int(entry.start) }
  for reach in @reach {
    if @at < reach < edge { edge = reach }
  }

  edge
}

fn Spans.move_to(edit self, address: Address) {
  @at = address
  while @map.get(@passed) is some(entry) and entry.start <= u64(address) {
    // What an entry says of addresses past the region's end doesn't matter.
    entry_end = min(entry.start.saturating_add(entry.size), u64(@end))
    @reach[Int(entry.kind)] = max(@reach[Int(entry.kind)], Int(entry_end))
    @passed += 1
  }
}
