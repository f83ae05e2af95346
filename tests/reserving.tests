import bootmem { Lifetime, Span }
import ./helpers { area, entry, find, is_untouched, spans, start, untouched }

test "blocks go around a reserved area" {
  var boot = start(4096)
  boot.reserve(area(0, 1001))
  boot.reserve(area(4000, 1 << 56))
  expect boot.allocate(8, :permanent).area.start == 1024  // After the directory's 16 bytes.
  expect boot.allocate(8, :startup).area.end == 4000
}

test "reserving wins over temporary, and may be repeated" {
  var boot = start(4096, [entry(1000, 2000, :temporary)])
  for _ in 0..2 { boot.reserve(area(1500, 2500)) }
  expect find(boot, :temporary) == area(1000, 1500)
  expect find(boot, :reserved) == area(1500, 2500)
}

test "an area that's empty or outside the region changes nothing" {
  var boot = start(4096)
  before = spans(boot)
  boot.reserve(each(area(50, 50), area(4096, 5000)))
  expect spans(boot) == before
}

test "an area that shares one byte with a block is refused" {
  var boot = start(4096)
  _ = boot.allocate(8, each(Lifetime.all), within: area(1000, 1008))
  before = spans(boot)
  expect boot.reserve(each(area(900, 1001), area(1007, 1100), area(0, 4096))) fails :in_use
  expect spans(boot) == before

  boot.reserve(area(900, 1000))
  boot.reserve(area(1008, 1100))
}

test "the reservation that fills the table isn't where the table goes" {
  var boot = start(8192)
  for n in 0..each(0..20) { boot.reserve(area(100 + 2 * n, 101 + 2 * n)) }
  was_built_in = find(boot, :span_table) is none
  top = area(6000, 8191)
  before = copy boot.peek(top)

  boot.reserve(top)
  expect boot.peek(top) == before
  if was_built_in { expect is_untouched(before) }
  expect spans(boot).has(Span { area: top, usage: :reserved })
}

test "the table moves out of an area that's reserved under it" {
  var boot = start(8192)
  for n in 0..20 { boot.reserve(area(100 + 2 * n, 101 + 2 * n)) }
  home = find(boot, :span_table) else panic("the table has grown")
  wanted = area(home.start + 3, home.start + 4)
  before = copy boot.peek(home)

  boot.reserve(wanted)
  expect boot.peek(home) == before
  expect spans(boot).has(Span { area: area(home.start, wanted.start), usage: :free })
  expect spans(boot).has(Span { area: wanted, usage: :reserved })
  expect spans(boot).has(Span { area: area(wanted.end, home.end), usage: :free })
}

test "the directory moves out of an area that's reserved under it" {
  var boot = start(4096)
  expect find(boot, :directory) == area(0, 16)
  boot.reserve(area(0, 1))
  expect find(boot, :directory) == area(1, 17)
  expect boot.hand_over().peek(area(0, 1)) == [untouched]
}

test "a reservation that leaves no room for the directory is refused" {
  var boot = start(4096)
  before = spans(boot)
  expect boot.reserve(area(15, 4096)) fails :no_room_for_table
  expect spans(boot) == before
  boot.reserve(area(0, 4080))
}
