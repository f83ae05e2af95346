// A block opens only bytes that this allocator has given out, and only while they are.
import bootmem { Area, Block, Lifetime, Problem }
import ./helpers { area, entry, every_other_byte, page, panics, start, untouched }

// Carves exactly this area, which has to be above 0, from another allocator.
fn foreign(place: Area, lifetime: Lifetime = :permanent) -> Block {
  var map = [entry(0, place.end, :usable)]
  var other = bootmem.BootAllocator.new(List.filled(place.end, u8(0)), 0, edit map, 1 << 20)
  other.allocate(place.size(), lifetime, align: 1, within: place)
}

test "another allocator's block can't be used to write reserved bytes" {
  block = foreign(area(16, 20), each(Lifetime.all))
  expect panics(() => {
    var boot = start(0x10000, [entry(0, 0x8000, :reserved)])
    boot.bytes(block).fill(0)
  })
}

test "another allocator's block can't write reserved bytes after the handover or reclaiming" {
  block = foreign(area(16, 20), each(Lifetime.all))
  is_reclaimed = each(false, true)
  expect panics(() => {
    var pages = start(0x10000, [entry(0, 0x8000, :reserved)]).hand_over()
    if is_reclaimed { _ = pages.reclaim() }
    pages.bytes(block).fill(0)
  })
}

test "a block is refused if it strays by one byte onto anything that matters" {
  var boot = start(4 * page)
  low = boot.allocate(96, :permanent, align: 1)  // It follows the directory's 4 bytes.
  boot.reserve(area(100, 101))
  high = boot.allocate(page - 101, :permanent, align: 1)
  last = boot.allocate(8, :permanent, within: area(4 * page - 8, 4 * page))
  stray = foreign(
    each(
      area(3, 100),
      area(4, 101),
      area(100, page),
      area(101, page + 1),
      area(101, 4 * page),
      area(4 * page - 8, 4 * page + 1),
    )
  )

  expect [low, high, last].all(block => boot.is_live(block)) and not boot.is_live(stray)
  var pages = boot.hand_over()
  for _ in 0..2 {
    expect [low, high, last].all(block => pages.is_live(block)) and not pages.is_live(stray)
    _ = pages.reclaim()
  }
}

test "no part of a hole is in a live block, even between permanent ones" {
  var boot =
    start(8 * page, [entry(2 * page, 5 * page, :reserved), entry(6 * page, 8 * page, :reserved)])
  below = boot.allocate(page, :permanent, align: page)
  above = boot.allocate(page, :permanent, align: page)
  stray = foreign(
    each(
      area(page, 6 * page),
      area(page, 2 * page + 1),
      area(3 * page, 4 * page),
      area(5 * page - 1, 6 * page),
      area(5 * page, 6 * page + 1),
    )
  )

  expect not boot.is_live(stray)
  var pages = boot.hand_over()
  for _ in 0..2 {
    expect pages.is_live(below) and pages.is_live(above) and not pages.is_live(stray)
    _ = pages.reclaim()
  }
}

test "among any number of reserved areas, just the permanent blocks stay live" {
  count = each(1, 32, 33, 100)
  var boot = start(16 * page), blocks = List<Block>()
  scratch = boot.allocate(1, :startup)
  for n in 0..count {
    blocks.push(boot.allocate(1, :permanent, align: 1))
    boot.reserve(area(17 + 2 * n, 18 + 2 * n))
  }

  var pages = boot.hand_over()
  _ = pages.reclaim()
  while pages.free_pages() > 0 {
    taken = pages.allocate()
    pages.bytes(taken).fill(0)
  }

  expect blocks.all(block => pages.is_live(block)) and not pages.is_live(scratch)
  for n in 0..count {
    expect not pages.is_live(foreign(area(17 + 2 * n, 18 + 2 * n)))
  }
}

test "another allocator's block can't write the 33rd reserved area in a permanent block's page" {
  block = foreign(area(164, 165))
  expect panics(() => {
    var boot = start(16 * page, every_other_byte(33, from: 100))
    _ = boot.allocate(8, :permanent)
    var pages = boot.hand_over()
    _ = pages.reclaim()
    pages.bytes(block).fill(0)
  })
}

test "reserved areas in other pages don't use up the fences" {
  var boot = start(16 * page, every_other_byte(40, from: 100))
  cell = area(2 * page + 8, 2 * page + 9)
  block = boot.allocate(8, :permanent, within: area(2 * page, cell.start))
  boot.reserve(cell)
  var pages = boot.hand_over()
  _ = pages.reclaim()
  expect pages.is_live(block) and not pages.is_live(foreign(cell))
}

test "a boot allocator refuses a block of pages" {
  var pages = start(2 * page).hand_over(), boot = start(2 * page)
  expect boot.allocate(page, :startup).area == area(page, 2 * page)
  expect not boot.is_live(pages.allocate())
}

test "a block can be written until it's reclaimed or freed, and no longer" {
  (is_carved, is_gone) = (each(false, true), each(false, true))
  expect is_gone == panics(() => {
    var boot = start(8 * page)
    scratch = boot.allocate(page, :startup)
    var pages = boot.hand_over()
    block = if is_carved { scratch } else { pages.allocate() }
    if is_gone {
      if is_carved { _ = pages.reclaim() } else { pages.free(block.area.start) }
    }

    pages.bytes(block).fill(0)
  })
}

test "edit_bytes changes just its block, and passes on a result or a failure" {
  var boot = start(4 * page)
  early = boot.allocate(3, each(Lifetime.all))
  expect boot.edit_bytes(early, (edit bytes) => replace(edit bytes[1], 7)) == untouched
  expect boot.bytes(early) == [untouched, 7, untouched]

  var pages = boot.hand_over()
  taken = pages.allocate()
  expect pages.edit_bytes(early, (edit bytes) => replace(edit bytes[1], 8)) == 7
  expect pages.edit_bytes(taken, (edit bytes) => {
    bytes.fill(9)
    if bytes.size == page { fail Problem.in_use }
  }) fails :in_use

  expect pages.bytes(early) == [untouched, 8, untouched]
  expect pages.peek(taken.area).all(byte => byte == 9)
}

test "edit_bytes panics on a block that isn't live" {
  block = foreign(area(16, 20))
  expect panics(() => {
    var boot = start(4 * page)
    boot.edit_bytes(block, (edit bytes) => bytes.fill(0))
  })

  expect panics(() => {
    var pages = start(4 * page).hand_over()
    freed = pages.allocate()
    pages.free(freed.area.start)
    pages.edit_bytes(freed, (edit bytes) => bytes.fill(0))
  })
}
