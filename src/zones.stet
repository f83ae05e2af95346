// The ranges of addresses that the kernel's boundaries cut memory into, numbered from the bottom.
import ./area { Address, Area, address_limit }
import ./free_lists { PageSize }

pub const max_zones = 4

pub type Zone = Int where 0 <= it < max_zones

pub type Zones {
  // Zone n runs from edge n to the next. Those past the top one are empty, at the address limit.
  edges: [Address; max_zones + 1],
  pub readonly top: Zone,
}
  claim @edges[0] == 0 and @edges[max_zones] == address_limit
  claim every zone: Zone {
    if zone <= @top { @edges[zone] < @edges[zone + 1] } else { @edges[zone] == address_limit }
  }

pub fn Zones.new(boundaries: [Int], page_size: PageSize) -> Zones {
  require boundaries.size < max_zones
  require boundaries.all(boundary => 0 < boundary < address_limit and boundary % page_size == 0)
  require every i in 1..boundaries.size { boundaries[i - 1] < boundaries[i] }
  claim result.are_cut_at(boundaries)

  var edges: [Address; max_zones + 1] = [address_limit; max_zones + 1]
  edges[0] = 0
  for i, boundary in boundaries { edges[i + 1] = boundary }
  Zones { edges, top: boundaries.size }
}

pub fn Zones.area(self, zone: Zone) -> Area { Area { start: @edges[zone], end: @edges[zone + 1] } }

// Returns the zone that has an address.
pub fn Zones.at(self, address: Int) -> Zone {
  claim if 0 <= address < address_limit {
    result <= @top and every zone: Zone { @area(zone).has(address) == (zone == result) }
  }

  @edges[1..max_zones].count(boundary => boundary <= address)
}

// Whether there's one zone more than there are boundaries, with each boundary between two of them.
pub spec fn Zones.are_cut_at(self, boundaries: [Int]) -> Bool {
  @top == boundaries.size and every zone in 0..@top {
    @area(zone).end == boundaries[zone] and @area(zone + 1).start == boundaries[zone]
  }
}
