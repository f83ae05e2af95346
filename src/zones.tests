test "with no boundaries, one zone has every address" {
  zones = Zones.new([], 4096)
  expect zones.top == 0 and zones.area(0) == area.anywhere
  expect zones.at(each(0, address_limit - 1)) == 0
}

test "a boundary's own address is in the zone above it" {
  boundaries = [16, 32, address_limit - 16]
  zones = Zones.new(boundaries, 16)
  for below, boundary in boundaries {
    expect zones.at(boundary - 1) == below and zones.at(boundary) == below + 1
    expect zones.area(below).end == boundary and zones.area(below + 1).start == boundary
  }

  expect zones.top == 3 and zones.area(3).end == address_limit
}
