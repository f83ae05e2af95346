import ./firmware { Entry }

const base = 1000

fn area(start: Int, end: Int) -> Area { Area { start: base + start, end: base + end } }

fn all_free(size: Size) -> (SpanTable, Region) {
  var region = Region.new(List.filled(size, u8(0)), base)
  map = [Entry { start: base, size: u64(size), kind: :usable }]
  table = SpanTable.new(edit region, firmware.resolve(map, region.area()))
  (table, region)
}

// Lists the usage of each byte, and checks that the rows are as few as they can be.
fn usages(table: SpanTable, region: Region) -> List<Usage> {
  var bytes = List<Usage>()
  for row in 0..table.count {
    span = table.span(region, row)
    expect span.area.start == base + bytes.size and not span.area.is_empty()
    expect bytes.last() != span.usage
    bytes.grow_by(span.area.size(), span.usage)
  }

  bytes
}

type Offset = Int where 0 <= it < 24

test "painting the table is like painting each byte" (strokes: List<(Offset, Offset, Usage)>) {
  var (table, region) = all_free(24)
  var model = List.filled(24, Usage.free)
  for (a, b, usage) in strokes {
    (start, end) = (min(a, b), max(a, b) + 1)
    table.paint(edit region, Span { area: area(start, end), usage })
    model[start..end].fill(usage)
    expect usages(table, region) == model
  }
}

test "a search takes the first gap that fits, from either side" {
  var (table, region) = all_free(100)
  table.paint(edit region, Span { area: area(5, 40), usage: :reserved })
  table.paint(edit region, Span { area: area(60, 95), usage: :temporary })

  low = Request { size: 6, align: 1, side: :bottom }
  expect table.find_room(region, low) == area(40, 46)
  expect table.find_room(region, Request { ..low, side: :top }) == area(54, 60)
  expect table.find_room(region, Request { ..low, size: 5 }) == area(0, 5)
  expect table.find_room(region, Request { ..low, size: 21 }) is none
  expect table.find_room(region, low, avoid: area(45, 50)) == area(50, 56)
}
