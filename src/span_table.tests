import /tests/helpers { entry, every_other_byte }

// The region doesn't start at 0, so that mistaking an offset for an address shows.
const base = 1000

fn past_base(start: Int, end: Int) -> Area { Area { start: base + start, end: base + end } }

fn all_free(size: Size) -> (SpanTable, Region) {
  var region = Region.new(List.filled(size, u8(0)), base)
  map = [entry(base, base + size, :usable)]
  table = SpanTable.of_map(edit region, firmware.resolve(map, region.area()), home: none)
  (table, region)
}

// Lists the usage of each byte, and checks that the rows are as few as they can be.
fn usages(table: SpanTable, region: Region) -> List<Usage> {
  var bytes = List<Usage>()
  for row in 0..table.count {
    span = table.span(region, row)
    expect span.area.start == base + bytes.size and not span.area.is_empty()
    expect bytes.last() != span.usage
    bytes.grow_by(span.area.size(), span.usage)
  }

  bytes
}

type Offset = Int where 0 <= it < 24

test "painting the table is like painting each byte" (strokes: List<(Offset, Offset, Usage)>) {
  var (table, region) = all_free(24)
  var model = List.filled(24, Usage.free)
  for (a, b, usage) in strokes {
    (start, end) = (min(a, b), max(a, b) + 1)
    table.paint(edit region, Span { area: past_base(start, end), usage })
    model[start..end].fill(usage)
    expect usages(table, region) == model
  }
}

test "a search takes the first gap that fits, from either side" {
  var (table, region) = all_free(100)
  table.paint(edit region, Span { area: past_base(5, 40), usage: :reserved })
  table.paint(edit region, Span { area: past_base(60, 95), usage: :temporary })

  low = Request { size: 6, align: 1, side: :bottom }
  expect table.find_room(region, low) == past_base(40, 46)
  expect table.find_room(region, Request { ..low, side: :top }) == past_base(54, 60)
  expect table.find_room(region, Request { ..low, size: 5 }) == past_base(0, 5)
  expect table.find_room(region, Request { ..low, size: 21 }) is none
  expect table.find_room(region, low, avoid: past_base(45, 50)) == past_base(50, 56)
}

// Reserves single bytes at the bottom, until one more would move the table.
fn fill_up(edit table: SpanTable, edit region: Region) {
  while table.unused_rows(region) >= rows_per_paint {
    table.paint(edit region, Span {
      area: past_base(table.count, table.count + 1),
      usage: :reserved,
    })
  }
}

fn expect_only_home_is_listed(table: SpanTable, region: Region) {
  home = table.home else panic("the table has moved")
  for offset, usage in usages(table, region) {
    expect (usage is :span_table) == home.has(base + offset)
  }
}

test "a full table moves into the region, and each move frees the home before" {
  var (table, region) = all_free(20_000)
  for _ in 0..4 {
    fill_up(edit table, edit region)
    before = usages(table, region)
    old_home = table.home
    table.make_room(edit region, rows_per_paint, avoid: nowhere)
    expect table.home != old_home
    expect_only_home_is_listed(table, region)
    expect usages(table, region)[..1000] == before[..1000]
  }
}

test "a growing table stays off the area that's being reserved" {
  var (table, region) = all_free(4000)
  fill_up(edit table, edit region)
  wanted = past_base(each(3000, 3500, 3990), 3999)  // The table would have gone to the top.
  table.mark(edit region, Span { area: wanted, usage: :reserved })
  expect region.slice(wanted).all(byte => byte == 0)
  expect_only_home_is_listed(table, region)
}

test "a table settles for less than double, and changes nothing if even that won't fit" {
  var (table, region) = all_free(4000)
  fill_up(edit table, edit region)
  before = usages(table, region)
  needed = (table.count + spare_rows) * row_size

  too_much = Span { area: past_base(100, 4000 - needed + 1), usage: :reserved }
  expect table.mark(edit region, too_much) fails :no_room_for_table
  expect usages(table, region) == before and table.home is none

  table.mark(edit region, Span { area: past_base(100, 4000 - needed), usage: :reserved })
  expect table.home == past_base(4000 - needed, 4000)
}

test "a long map's first home avoids an area that only its last entry reserves" {
  var region = Region.new(List.filled(4000, u8(0)), base)
  var map = every_other_byte(40, base, :temporary)
  map.insert(0, entry(base, base + 4000, :usable))
  map.push(entry(base + 3000, base + 4000, :reserved))

  spans = firmware.resolve(map, region.area())
  table = SpanTable.new(edit region, spans, directory_size: 16, zones: Zones.new([], 256))
  expect table.home?.end == base + 3000
  expect region.slice(past_base(3000, 4000)).all(byte => byte == 0)
  expect_only_home_is_listed(table, region)
}
