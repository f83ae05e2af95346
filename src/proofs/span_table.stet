// What a valid table is, and why a splice keeps it valid.
part of span_table

spec data Row { start: Int, usage: Usage }

spec fn decode(word: u64) -> Row {
  Row { start: word / 8, usage: Usage.all.get(word % 8) else :reserved }
}

spec fn row_at(bytes: [u8], row: Int) -> Row {
  opaque

  at = row * row_size
  decode(if 0 <= at and at + row_size <= bytes.size { bytes.load_le64(at) } else { 0 })
}

// The rows that are stored in some bytes.
spec fn decoded(bytes: [u8], count: Int) -> [Row] {
  opaque

  require count >= 0
  claim result.size == count
  claim every row in 0..count { result[row] == row_at(bytes, row) }

  range_list(0, count).map(row => row_at(bytes, row))
}

spec fn SpanTable.storage(self, region: Region) -> [u8] {
  if @home is some(home) { region.contents(home) } else { @built_in[..] }
}

spec fn SpanTable.stored(self, region: Region) -> [Row] { decoded(@storage(region), @count) }

spec fn row_end(rows: [Row], row: Int, end: Int) -> Int {
  if 0 <= row + 1 < rows.size { rows[row + 1].start } else { end }
}

// Whether these are the fewest rows that give each address in start..end its usage.
spec fn describes(rows: [Row], start: Int, end: Int, usages: ByteMap<Usage>) -> Bool {
  opaque

  rows.size > 0
    and rows[0].start == start
    and (every j in 0..rows.size {
      every i in 0..j { rows[i].start < rows[j].start }
    })
    and (every i in 0..rows.size { start <= rows[i].start < end })
    and (every i in 1..rows.size { rows[i - 1].usage != rows[i].usage })
    and every i in 0..rows.size {
      every address in rows[i].start..row_end(rows, i, end) { usages.at(address) == rows[i].usage }
    }
}

// Whether `after` is what a splice makes of `before`.
spec fn Splice.turns(self, before: [Row], after: [Row]) -> Bool {
  @from <= @to <= before.size
    and @count <= 2
    and after.size == before.size + @count - (@to - @from)
    and every i in 0..after.size {
      after[i]
        == if i < @from {
          before[i]
        } else if i < @from + @count {
          decode(@rows[i - @from])
        } else {
          before[i - @from - @count + @to]
        }
    }
}

// Whether a splice takes out the rows that start in a span or at its end, and puts one back at
// either edge where the usage changes.
spec fn Splice.paints(self, rows: [Row], end: Int, span: Span) -> Bool {
  opaque

  if not (@from <= @to and 1 <= @to <= rows.size) { return false }
  opens = @from == 0 or rows[@from - 1].usage != span.usage
  closes = span.area.end < end and rows[@to - 1].usage != span.usage
  (@from == 0 or rows[@from - 1].start < span.area.start)
    and (@from == rows.size or rows[@from].start >= span.area.start)
    and rows[@to - 1].start <= span.area.end
    and (@to == rows.size or rows[@to].start > span.area.end)
    and @count == (if opens { 1 } else { 0 }) + (if closes { 1 } else { 0 })
    and (if opens {
      decode(@rows[0]) == Row { start: span.area.start, usage: span.usage }
    })
    and if closes {
      decode(@rows[@count - 1]) == Row { start: span.area.end, usage: rows[@to - 1].usage }
    }
}

proof fn splice_paints(
  before: [Row],
  after: [Row],
  bounds: Area,
  usages: ByteMap<Usage>,
  splice: Splice,
  span: Span,
) {
  require describes(before, bounds.start, bounds.end, usages)
  require bounds.contains(span.area), not span.area.is_empty()
  require splice.paints(before, bounds.end, span), splice.turns(before, after)

  spec painted = usages.painted(span.area.start, span.area.end, span.usage)
  claim describes(after, bounds.start, bounds.end, painted)

  prove after.size > 0 and after[0].start == bounds.start
}

proof fn same_rows(a: [u8], b: [u8], count: Int) {
  require 0 <= count, count * row_size <= a.size, count * row_size <= b.size
  require every i in 0..count * row_size { a[i] == b[i] }
  claim decoded(a, count) == decoded(b, count)
}

// Whether the usages are the map's up to `end`, and as they were `before` elsewhere.
spec fn SpanTable.has_read(self, spans: Spans, end: Int, before: ByteMap<Usage>) -> Bool {
  every address: Int {
    @usages.at(address)
      == if spans.at <= address < end { strictest(spans.map, address) } else { before.at(address) }
  }
}

proof fn splice_appends(
  before: [Row],
  after: [Row],
  start: Int,
  usages: ByteMap<Usage>,
  splice: Splice,
  span: Span,
) {
  require if before.size == 0 {
    span.area.start == start
  } else {
    describes(before, start, span.area.start, usages)
      and usages.at(span.area.start - 1) != span.usage
  }

  require not span.area.is_empty(), splice.turns(before, after)
  require splice.from == before.size, splice.to == before.size, splice.count == 1
  require decode(splice.rows[0]) == Row { start: span.area.start, usage: span.usage }

  spec painted = usages.painted(span.area.start, span.area.end, span.usage)
  claim describes(after, start, span.area.end, painted)
}

// Neighbors never have the same usage, so free bytes that start in a row all lie in it.
proof fn room_is_in_one_row(
  table: SpanTable,
  region: Region,
  request: Request,
  avoid: Area,
  row: Int,
) {
  require table.is_stored_in(region), 0 <= row < table.count

  spec end = table.edge(region, row + 1)
  claim every start: Address {
    if table.has_room_at(region, request, avoid, start) and table.edge(region, row) <= start < end {
      table.stored(region)[row].usage is :free and start + request.size <= end
    }
  }

  prove end == region.area().end or table.usages.at(end) != table.stored(region)[row].usage
}

// A search for the smallest home would find any place that the table could move to.
proof fn homes_are_room(table: SpanTable, region: Region, avoid: Area) {
  require table.is_valid(region)

  spec size = table.least_home_size()
  claim every home: Address {
    if table.could_move_to(home, avoid) {
      region.area().start <= home
        and home + size <= region.area().end
        and (avoid.is_empty() or avoid.end <= home or home + size <= avoid.start)
    }
  } by {
    shared = max(home, avoid.start)
    prove if shared < home + size { table.usages.at(shared) is :free and not avoid.has(shared) }
  }
}

// This names the place that `has_place_for_directory` says there is.
proof fn room_is_place(table: SpanTable, size: Size, avoid: Area, start: Address) {
  require every address in start..start + size {
    table.usages.at(address) is :free | :directory and not avoid.has(address)
  }

  claim table.has_place_for_directory(size, avoid)
}

// Once the table has moved, its old home is free for the directory.
proof fn moving_leaves_place(
  before: SpanTable,
  was: Region,
  after: SpanTable,
  directory: Request,
  avoid: Area,
) {
  require before.leaves_room(was, directory, avoid, after.home else nowhere)
  require every address: Int {
    after.usage_under(address) == before.usage_under(address)
      and (after.usages.at(address) is :span_table) == (after.home else nowhere).has(address)
  }

  claim after.has_place_for_directory(directory.size, avoid)
}
