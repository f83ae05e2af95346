// The table that says what every byte of the region is used for.
//
// Each row holds the address at which a span starts and the span's usage, and the next row says
// where it ends. So no byte can be left out or listed twice. The rows are in order of address, and
// neighbors never have the same usage.
import ./area { Address, Area, Request, nowhere }
import ./firmware { Spans }
import ./region { Region }
import ./span { Span, Usage }

const row_size = 8
const usage_bits = 3

// The first rows are in the record itself, so a simple map costs no write to the region.
const built_in_rows = 32

pub type SpanTable {
  built_in: [u8; built_in_rows * row_size] = [0; built_in_rows * row_size],
  pub readonly count: Size = 0,
}

pub fn SpanTable.new(edit region: Region, spans: Spans) -> SpanTable {
  var table = SpanTable {}
  for span in spans {
    var splice = Splice { from: table.count, to: table.count }
    splice.add_row(span.area.start, span.usage)
    table.apply(edit region, splice)
  }

  table
}

pub fn SpanTable.span(self, region: Region, row: Size) -> Span {
  require row < @count

  rows = @rows(region)
  end = if row + 1 < @count { start_of(rows, row + 1) } else { region.area().end }
  Span { area: Area { start: start_of(rows, row), end }, usage: usage_of(rows, row) }
}

// Returns the free place that's nearest to the request's side and shares no byte with `avoid`.
pub fn SpanTable.find_room(self, region: Region, request: Request, avoid: Area = nowhere) -> Area? {
  rows = @rows(region)
  for step in 0..@count {
    row = if request.side is :bottom { step } else { @count - 1 - step }
    if usage_of(rows, row) is not :free { continue }
    if request.fit_around(@span(region, row).area, avoid) is some(place) { return place }
  }

  none
}

// Gives an area a new usage, whatever it had before. The table has to have room for the rows.
pub fn SpanTable.paint(edit self, edit region: Region, span: Span) {
  @apply(edit region, @plan(region, span))
}

// A change to the table: the rows in from..to give way to the first `count` of `rows`.
type Splice { from: Size, to: Size, rows: [u64; 2] = [0; 2], count: Size = 0 }

fn Splice.add_row(edit self, start: Address, usage: Usage) {
  @rows[@count] = (u64(start) << usage_bits) | u64(Int(usage))
  @count += 1
}

fn Splice.added_rows(self) -> Int { @count - (@to - @from) }

fn SpanTable.plan(self, region: Region, span: Span) -> Splice {
  require region.area().contains(span.area), not span.area.is_empty()

  rows = @rows(region)
  Span { area, usage } = span
  from = @count.partition_point(row => start_of(rows, row) < area.start)
  to = @count.partition_point(row => start_of(rows, row) <= area.end)
  usage_after = usage_of(rows, to - 1)

  var splice = Splice { from, to }
  if from == 0 or usage_of(rows, from - 1) != usage { splice.add_row(area.start, usage) }
  if area.end < region.area().end and usage_after != usage { splice.add_row(area.end, usage_after) }
  splice
}

fn SpanTable.apply(edit self, edit _region: Region, splice: Splice) {
  edit rows = @built_in[..]
  rows.copy_items(
    splice.to * row_size,
    (splice.from + splice.count) * row_size,
    (@count - splice.to) * row_size,
  )

  for i in 0..splice.count {
    rows.store_le64((splice.from + i) * row_size, splice.rows[i])
  }

  @count += splice.added_rows()
}

fn SpanTable.rows(self, _region: Region) -> [u8] { @built_in[..] }

fn start_of(rows: [u8], row: Int) -> Address { Int(rows.load_le64(row * row_size) >> usage_bits) }

fn usage_of(rows: [u8], row: Int) -> Usage {
  Usage.all[rows[row * row_size] & ((1 << usage_bits) - 1)]
}
