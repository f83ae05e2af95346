// Turns the firmware's untidy map into spans that are in order and don't overlap.
import ./area { Address, Area }
import ./sorting { is_in_order }
import ./span { Span, Usage }

// These go from the least restrictive to the most.
pub table Kind | usage: Usage {
  usable       | :free
  temporary    | :temporary
  reserved     | :reserved
}

// A line of the firmware's map. It may be empty, or run past the end of the address space.
pub data Entry { start: u64, size: u64, kind: Kind }

// Returns the spans that a sorted map describes. They cover the bounds exactly, and no two
// neighbors have the same usage.
pub fn resolve(map: [Entry], bounds: Area) -> Spans {
  claim result.map == map and result.at == bounds.start and result.end == bounds.end
  claim if is_in_order(map) { result.is_valid() }

  var spans = Spans { map, at: bounds.start, end: bounds.end }
  spans.move_to(bounds.start)
  spans
}

// A sweep up through memory. It remembers only how far each kind reaches, so it needs no storage
// however deeply the entries overlap.
pub type Spans {
  pub readonly map: [Entry],
  pub readonly at: Address,
  pub readonly end: Address,
  passed: Size = 0,              // How many entries start at or before `at`.
  reach: [Address; 3] = [0; 3],  // For each kind, the furthest end of those entries.
}

pub Spans is Iterator {
  fn next(edit self) -> Span? {
    claim @map == old @map and @end == old @end
    claim (result is none) == (old @at == @end)
    claim if (old self).is_valid() {
      @is_valid()
        and if result is some(span) {
          span.area.start == old @at
            and span.area.end == @at
            and not span.area.is_empty()
            and (@at == @end or strictest(@map, @at) != span.usage)
            and every address in span.area.start..span.area.end {
              span.usage == strictest(@map, address)
            }
        }
    }

    if @at == @end { return none }
    start = @at
    kind = @kind_here()
    while @at < @end and @kind_here() == kind {
      // Every address that has been swept since `start` is of this one kind.
      invariant if (old self).is_valid() {
        @is_valid()
          and start <= @at
          and (start < @at or @kind_here() == kind)
          and every address in start..@at { strictest(@map, address) == kind.usage }
      }

      @move_to(@next_edge())
    }

    Span { area: Area { start, end: @at }, usage: kind.usage }
  }
}

fn Spans.kind_here(self) -> Kind {
  claim if @is_valid() and @at < @end { result.usage == strictest(@map, @at) }

  for kind in reverse Kind.all {
    if @reach[Int(kind)] > @at { return kind }
  }

  :reserved  // Memory that the map doesn't mention may be a hole or a device.
}

// Returns the next address at which an entry starts or a kind stops.
fn Spans.next_edge(self) -> Address {
  claim if @is_valid() and @at < @end {
    @at < result <= @end
      and every address in @at..result { strictest(@map, address) == @kind_here().usage }
  }

  var edge = @end
  if @map.get(@passed) is some(entry) and entry.start < u64(edge) { edge = Int(entry.start) }
  for reach in @reach {
    if @at < reach < edge { edge = reach }
  }

  edge
}

fn Spans.move_to(edit self, address: Address) {
  claim @map == old @map and @end == old @end and @at == address
  claim if (old self).knows_passed() and old @at <= address <= @end { @is_valid() }

  @at = address
  while @map.get(@passed) is some(entry) and entry.start <= u64(address) {
    // What an entry says of addresses past the region's end doesn't matter.
    entry_end = min(entry.start.saturating_add(entry.size), u64(@end))
    @reach[Int(entry.kind)] = max(@reach[Int(entry.kind)], Int(entry_end))
    @passed += 1
  }
}

// The rule for conflicts, and what the sweep's proof rests on.

pub spec fn strictest(map: [Entry], address: Int) -> Usage {
  if is_listed(map, address, :reserved) { return :reserved }
  if is_listed(map, address, :temporary) { return :temporary }
  if is_listed(map, address, :usable) { :free } else { :reserved }
}

spec fn is_listed(map: [Entry], address: Int, kind: Kind) -> Bool {
  any entry in map {
    entry.kind == kind and entry.start <= address < entry.start + entry.size
  }
}

pub proof fn order_is_ignored(a: [Entry], b: [Entry]) {
  require is_permutation(a, b)
  claim every address: Int { strictest(a, address) == strictest(b, address) }
}

// The addresses that are still to be swept.
pub spec fn Spans.rest(self) -> Area { Area { start: min(@at, @end), end: @end } }

pub spec fn Spans.is_free(self, area: Area) -> Bool {
  @rest().contains(area)
    and every address in area.start..area.end { strictest(@map, address) is :free }
}

pub spec fn Spans.is_valid(self) -> Bool {
  @knows_passed() and every i in @passed..@map.size { @map[i].start > @at }
}

// Each reach is far enough for every entry that has been passed, and no further than one of them.
spec fn Spans.knows_passed(self) -> Bool {
  is_in_order(@map)
    and @at <= @end
    and @passed <= @map.size
    and (every i in 0..@passed {
      @map[i].start <= @at and min(@map[i].start + @map[i].size, @end) <= @reach[Int(@map[i].kind)]
    })
    and every kind: Kind {
      @reach[Int(kind)] == 0 or any i in 0..@passed {
        @map[i].kind == kind and @reach[Int(kind)] <= @map[i].start + @map[i].size
      }
    }
}
