// The ranges of addresses that the kernel's boundaries cut memory into, numbered from the bottom.
import ./area { Address, Area, Request, Side, address_limit }
import ./free_lists { PageSize }
import ./proofs/alignment { is_aligned }

pub const max_zones = 4

pub type Zone = Int where 0 <= it < max_zones

pub type Zones {
  // Zone n runs from edge n to the next. Those past the top one are empty, at the address limit.
  edges: [Address; max_zones + 1],
  pub readonly top: Zone,
}
  claim @edges[0] == 0 and @edges[max_zones] == address_limit
  claim every zone: Zone {
    if zone <= @top { @edges[zone] < @edges[zone + 1] } else { @edges[zone] == address_limit }
  }

pub fn Zones.new(boundaries: [Int], page_size: PageSize) -> Zones {
  require boundaries.size < max_zones
  require boundaries.all(boundary => 0 < boundary < address_limit and boundary % page_size == 0)
  require every i in 1..boundaries.size { boundaries[i - 1] < boundaries[i] }
  claim result.are_cut_at(boundaries) and result.are_whole_pages(page_size)

  var edges: [Address; max_zones + 1] = [address_limit; max_zones + 1]
  edges[0] = 0
  for i, boundary in boundaries { edges[i + 1] = boundary }
  Zones { edges, top: boundaries.size }
}

pub fn Zones.area(self, zone: Zone) -> Area { Area { start: @edges[zone], end: @edges[zone + 1] } }

// Returns the zone that has an address.
pub fn Zones.at(self, address: Int) -> Zone {
  claim result == @zone_of(address)

  @edges[1..max_zones].count(boundary => boundary <= address)
}

// Returns the best place for a request, given a search that knows nothing of zones. From the
// bottom, that's the lowest of those that start in the highest zone. From the top, it's still the
// highest.
pub fn Zones.search(self, request: Request, find: fn(Request) -> Area?) -> Area? {
  if request.side is :bottom {
    for zone in reverse 1..@top + 1 {
      if find(request.starting_from(@edges[zone])) is some(place) { return place }
    }
  }

  find(request)
}

// The claims above are written in terms of these, which are never compiled.

// What `at` returns.
pub spec fn Zones.zone_of(self, address: Int) -> Zone {
  opaque

  claim if 0 <= address < address_limit {
    result <= @top and every zone: Zone { @has(zone, address) == (zone == result) }
  }

  if address < @edges[1] {
    0
  } else if address < @edges[2] {
    1
  } else if address < @edges[3] {
    2
  } else {
    3
  }
}

pub spec fn Zones.has(self, zone: Zone, address: Int) -> Bool {
  @edges[zone] <= address < @edges[zone + 1]
}

// Whether a request from this side is at least as well placed at `start` as at `other`.
pub spec fn Zones.prefers(self, side: Side, start: Int, other: Int) -> Bool {
  if side is :top { return start >= other }
  @zone_of(start) > @zone_of(other) or (@zone_of(start) == @zone_of(other) and start <= other)
}

// Whether there's one zone more than there are boundaries, with each boundary between two of them.
pub spec fn Zones.are_cut_at(self, boundaries: [Int]) -> Bool {
  @top == boundaries.size
    and @area(0).start == 0
    and @area(@top).end == address_limit
    and every zone in 0..@top {
      @area(zone).end == boundaries[zone] and @area(zone + 1).start == boundaries[zone]
    }
}

pub spec fn Zones.are_whole_pages(self, page_size: PageSize) -> Bool {
  opaque

  every zone: Zone { is_aligned(@area(zone).end, page_size) }
}
