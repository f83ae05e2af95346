// The table that says what every byte of the region is used for.
//
// Each row holds the address at which a span starts and the span's usage, and the next row says
// where it ends. So no byte can be left out or listed twice. The rows are in order of address, and
// neighbors never have the same usage. Once it outgrows its built-in rows, the table lives in the
// region, and has a row for itself. span_table/placement.stet decides where.
part span_table/placement, proofs/span_table

import ./area { Address, Area, BlockSize, Request, anywhere, nowhere }
import ./byte_map { ByteMap }
import ./firmware { Spans, strictest }
import ./problem { Problem }
import ./region { Region, same_contents }
import ./span { Span, Usage }
import ./zones { Zones }

const row_size = 8
const usage_bits = 3

// The first rows are in the record itself, so a simple map costs no write to the region.
const built_in_rows = 32

pub unique type SpanTable {
  built_in: [u8; built_in_rows * row_size] = [0; built_in_rows * row_size],
  pub readonly home: Area? = none,  // Where the rows are, if they're in the region.
  pub readonly count: Size = 0,
  // This is only for proofs, which show that the rows agree with it.
  pub readonly usages: ProofOnly<ByteMap<Usage>> = proof_only(byte_map.filled(Usage.reserved)),
}

// Returns a table of a map's spans. Its rows are in `home`, or with none in the record itself.
fn SpanTable.of_map(edit region: Region, spans: Spans, home: Area?) -> SpanTable {
  spec is_whole = covers_region(spans, old region)
  claim region.is_same_outside(old region, home else nowhere)
  claim if is_whole and (home is none or spans.is_free(home else nowhere)) {
    result.is_table_of(spans, old region, region)
  }

  var table = SpanTable { home }
  table.fill(edit region, spans)
  if home is some(area) { table.paint(edit region, Span { area, usage: :span_table }) }
  table
}

// Gives an empty table a row for each span.
fn SpanTable.fill(edit self, edit region: Region, spans: Spans) {
  spec is_whole = old @count == 0 and covers_region(spans, old region)
  claim @home == old @home and region.is_same_outside(old region, @home else nowhere)
  claim if is_whole {
    @is_stored_in(region) and @has_read(spans, spans.end, old @usages)
  }

  for span in spans {
    invariant if is_whole {
      _rest.is_valid() and spans.at <= _rest.at and (@count == 0) == (_rest.at == spans.at)
    }

    invariant if is_whole { @has_read(spans, _rest.at, old @usages) }
    invariant if is_whole and @count > 0 {
      @count * row_size <= @storage(region).size
        and describes(@stored(region), spans.at, _rest.at, @usages)
        and (_rest.at == spans.end or strictest(spans.map, _rest.at) != @usages.at(_rest.at - 1))
    }

    spec before = @stored(region)
    var splice = Splice { from: @count, to: @count }
    splice.add_row(span.area.start, span.usage)
    @apply(edit region, splice)
    proof if is_whole {
      splice_appends(before, @stored(region), spans.at, @usages, splice, span)
    }

    @usages = proof_only(@usages.painted(span.area.start, span.area.end, span.usage))
  }
}

pub fn SpanTable.span(self, region: Region, row: Size) -> Span {
  require row < @count
  claim result.area.start == @edge(region, row) and result.area.end == @edge(region, row + 1)
  claim if @is_stored_in(region) { @has_span(region.area(), result) }
  claim if @is_stored_in(region) and row == 0 { result.area.start == region.area().start }

  rows = @rows(region)
  Span { area: area_of(rows, row, @count, region), usage: usage_of(rows, row) }
}

// Whether any byte of an area has a usage that passes the test.
pub fn SpanTable.any_in(self, region: Region, area: Area, passes: fn(Usage) -> Bool) -> Bool {
  require region.area().contains(area), not area.is_empty()
  claim if @is_stored_in(region) {
    result == any address in area.start..area.end { passes(@usages.at(address)) }
  }

  rows = @rows(region)
  first = @count.partition_point(row => start_of(rows, row) <= area.start) - 1
  for row in first..@count {
    invariant if @is_stored_in(region) {
      every address in area.start..min(@edge(region, row), area.end) {
        not passes(@usages.at(address))
      }
    }

    if start_of(rows, row) >= area.end { break }
    spec shared = max(area.start, @edge(region, row))
    prove if @is_stored_in(region) { @usages.at(shared) == @stored(region)[row].usage }
    if passes(usage_of(rows, row)) { return true }
  }

  false
}

// Whether an area is a part of the region whose every byte has this usage.
pub fn SpanTable.is_all(self, region: Region, area: Area, usage: Usage) -> Bool {
  claim if @is_valid(region) and usage is not :reserved {
    result == (not area.is_empty() and @gives(area, usage))
  }

  region.area().contains(area)
    and not area.is_empty()
    and not @any_in(region, area, other => other != usage)
}

// Returns a span's area, together with any free span on either side of it.
fn SpanTable.with_free_neighbors(self, region: Region, area: Area) -> Area {
  claim if @is_stored_in(region) and @has_span(region.area(), Span { area, usage: :directory }) {
    every address in result.start..result.end { @usages.at(address) is :free | :directory }
  }

  rows = @rows(region)
  row = @count.partition_point(other => start_of(rows, other) < area.start)
  first = if row > 0 and usage_of(rows, row - 1) is :free { row - 1 } else { row }
  last = if row + 1 < @count and usage_of(rows, row + 1) is :free { row + 1 } else { row }
  Area { start: start_of(rows, first), end: area_of(rows, last, @count, region).end }
}

// Returns the free place that's nearest to the request's side and shares no byte with `avoid`.
fn SpanTable.find_room(self, region: Region, request: Request, avoid: Area = nowhere) -> Area? {
  claim if result is some(place) {
    place.size() == request.size
      and place.start % request.align == 0
      and request.bounds.contains(place)
      and not place.overlaps(avoid)
  }

  claim if @is_stored_in(region) and result is some(place) {
    region.area().contains(place) and @gives(place, :free)
  }

  claim every start: Address {
    if @is_stored_in(region) and @has_room_at(region, request, avoid, start) {
      result is some(place)
        and if request.side is :bottom { place.start <= start } else { place.start >= start }
    }
  }

  rows = @rows(region)
  for step in 0..@count {
    invariant every start: Address {
      if @is_stored_in(region) and @has_room_at(region, request, avoid, start) {
        if request.side is :bottom {
          start >= @edge(region, step)
        } else {
          start < @edge(region, @count - step)
        }
      }
    }

    row = if request.side is :bottom { step } else { @count - 1 - step }
    proof if @is_stored_in(region) { room_is_in_one_row(self, region, request, avoid, row) }
    if usage_of(rows, row) is not :free { continue }

    // Most gaps are slivers of padding, which aren't worth trying to align a block in.
    gap = area_of(rows, row, @count, region)
    if gap.size() < request.size { continue }
    if request.fit_around(gap, avoid) is some(place) { return place }
  }

  none
}

// Does the same as `find_room`, but as if the bytes under this table and the directory were free.
fn SpanTable.find_room_without_tables(
  self,
  region: Region,
  request: Request,
  avoid: Area = nowhere,
) -> Area? {
  proved require @is_valid(region)
  claim if result is some(place) {
    place.size() == request.size and @could_make_room_at(region, request, avoid, place.start)
  }

  claim every start: Address {
    if @could_make_room_at(region, request, avoid, start) {
      result is some(place)
        and if request.side is :bottom { place.start <= start } else { place.start >= start }
    }
  }

  // A gap may be made of several spans, so it's tried again each time that it grows by one.
  var gap_start = region.area().start, found: Area? = none
  for row in 0..@count {
    spec edge = @edge(region, row)

    invariant region.area().start <= gap_start <= edge and not @could_free(gap_start - 1)
    invariant every address in gap_start..edge { @could_free(address) }
    invariant if found is some(place) {
      request.side is :top
        and place.size() == request.size
        and place.end <= edge
        and @could_make_room_at(region, request, avoid, place.start)
    }

    invariant every start: Address {
      if @could_make_room_at(region, request, avoid, start) and start + request.size <= edge {
        found is some(place) and place.start >= start
      }
    }

    span = @span(region, row)
    if span.usage is not (:free | :span_table | :directory) {
      gap_start = span.area.end
    } else if request.fit_around(Area { start: gap_start, end: span.area.end }, avoid)
        is some(place) {
      if request.side is :bottom { return place }
      found = place
    }
  }

  found
}

// Does the same as `find_room`, but returns the place that the zones prefer.
pub fn SpanTable.find_best_room(
  self,
  region: Region,
  zones: Zones,
  request: Request,
  avoid: Area = nowhere,
) -> Area? {
  proved require @is_stored_in(region)
  claim if result is some(place) {
    place.size() == request.size and @has_room_at(region, request, avoid, place.start)
  }

  claim every start: Address {
    if @has_room_at(region, request, avoid, start) {
      result is some(place) and zones.prefers(request.side, place.start, start)
    }
  }

  zones.search(request, part => @find_room(region, part, avoid))
}

// And the same for `find_room_without_tables`.
pub fn SpanTable.find_best_room_without_tables(
  self,
  region: Region,
  zones: Zones,
  request: Request,
) -> Area? {
  proved require @is_valid(region)
  claim if result is some(place) {
    place.size() == request.size and @could_make_room_at(region, request, nowhere, place.start)
  }

  claim every start: Address {
    if @could_make_room_at(region, request, nowhere, start) {
      result is some(place) and zones.prefers(request.side, place.start, start)
    }
  }

  zones.search(request, part => @find_room_without_tables(region, part))
}

// The rows are copied before either home is painted, because only the new one has room for that.
fn SpanTable.move_to(edit self, edit region: Region, new_home: Area) {
  require @count * row_size <= new_home.size()
  claim @home == new_home and region.is_same_outside(old region, new_home)
  claim if (old self).is_valid(old region) and (old self).gives(new_home, :free) {
    @is_valid(region)
      and every address: Int { @usage_under(address) == (old self).usage_under(address) }
  }

  old_home = replace(edit @home, new_home)
  size = @count * row_size
  if old_home is some(home) {
    region.copy_bytes(Area.at(home.start, size), to: new_home.start)
  } else {
    region.slice(new_home)[..size].copy_from(@built_in[..size])
  }

  proof if (old self).is_valid(old region) and (old self).gives(new_home, :free) {
    same_rows(@storage(region), (old self).storage(old region), @count)
  }

  @paint(edit region, Span { area: new_home, usage: :span_table })
  if old_home is some(home) { @paint(edit region, Span { area: home, usage: :free }) }
}

// Gives an area a new usage. The caller has to have made room for the rows that this adds.
pub fn SpanTable.paint(edit self, edit region: Region, span: Span) {
  claim @home == old @home and region.is_same_outside(old region, @home else nowhere)
  claim identical(@usages, (old @usages).painted(span.area.start, span.area.end, span.usage))
  claim if (old self).is_stored_in(old region) { @is_stored_in(region) }

  spec before = @stored(region)
  splice = @plan(region, span)
  @apply(edit region, splice)
  proof if (old self).is_stored_in(old region) {
    splice_paints(before, @stored(region), region.area(), @usages, splice, span)
  }

  @usages = proof_only(@usages.painted(span.area.start, span.area.end, span.usage))
}

// A change to the table: the rows in from..to give way to the first `count` of `rows`.
type Splice { from: Size, to: Size, rows: [u64; 2] = [0; 2], count: Size = 0 }

fn Splice.add_row(edit self, start: Address, usage: Usage) {
  @rows[@count] = encode(start, usage)
  @count += 1
}

fn encode(start: Address, usage: Usage) -> u64 {
  claim decode(result) == Row { start, usage }

  (u64(start) << usage_bits) | u64(Int(usage))
}

fn Splice.added_rows(self) -> Int { @count - (@to - @from) }

fn SpanTable.plan(self, region: Region, span: Span) -> Splice {
  require region.area().contains(span.area), not span.area.is_empty()
  claim if @is_stored_in(region) {
    result.from <= result.to and result.paints(@stored(region), region.area().end, span)
  }

  rows = @rows(region)
  Span { area, usage } = span
  from = @count.partition_point(row => start_of(rows, row) < area.start)
  to = @count.partition_point(row => start_of(rows, row) <= area.end)
  usage_after = usage_of(rows, to - 1)

  var splice = Splice { from, to }
  if from == 0 or usage_of(rows, from - 1) != usage { splice.add_row(area.start, usage) }
  if area.end < region.area().end and usage_after != usage { splice.add_row(area.end, usage_after) }
  splice
}

fn SpanTable.apply(edit self, edit region: Region, splice: Splice) {
  claim @home == old @home and region.is_same_outside(old region, @home else nowhere)
  claim @count * row_size <= @storage(region).size and identical(@usages, old @usages)
  claim if splice.from <= splice.to { splice.turns((old self).stored(old region), @stored(region)) }

  edit rows = if @home is some(home) { region.slice(home) } else { @built_in[..] }
  splice.write_to(edit rows, @count)
  @count += splice.added_rows()
}

fn Splice.write_to(self, edit rows: [u8], count: Size) {
  spec new_count = count + @count - (@to - @from)
  claim 0 <= new_count and new_count * row_size <= rows.size
  claim if @from <= @to { @turns(decoded(old rows, count), decoded(rows, new_count)) }

  rows.copy_items(@to * row_size, (@from + @count) * row_size, (count - @to) * row_size)
  spec shifted = rows
  prove every row in 0..@from { row_at(rows, row) == row_at(old rows, row) }

  prove every row in @from + @count..new_count {
    row_at(rows, row) == row_at(old rows, row - @from - @count + @to)
  }

  for i in 0..@count {
    invariant i <= 2
    invariant every row in 0..new_count {
      row_at(rows, row)
        == if @from <= row < @from + i { decode(@rows[row - @from]) } else { row_at(shifted, row) }
    }

    store_row(edit rows, @from + i, @rows[i])
  }
}

fn store_row(edit rows: [u8], row: Int, word: u64) {
  claim row_at(rows, row) == decode(word)
  claim every other in 0..rows.size / row_size {
    other == row or row_at(rows, other) == row_at(old rows, other)
  }

  rows.store_le64(row * row_size, word)
}

// How many more rows fit where the table is now.
fn SpanTable.unused_rows(self, region: Region) -> Int { @rows(region).size / row_size - @count }

fn SpanTable.rows(self, region: Region) -> [u8] {
  if @home is some(home) { region.slice(home) } else { @built_in[..] }
}

fn start_of(rows: [u8], row: Int) -> Address {
  claim result == row_at(rows, row).start

  Int(rows.load_le64(row * row_size) >> usage_bits)
}

inline fn area_of(rows: [u8], row: Int, count: Size, region: Region) -> Area {
  end = if row + 1 < count { start_of(rows, row + 1) } else { region.area().end }
  Area { start: start_of(rows, row), end }
}

fn usage_of(rows: [u8], row: Int) -> Usage {
  claim if (row + 1) * row_size <= rows.size { result == row_at(rows, row).usage }

  Usage.all[rows[row * row_size] & ((1 << usage_bits) - 1)]
}

// The claims above are written in terms of these, which are never compiled.

// Whether the stored rows say just what `usages` does, of every byte in the region.
pub spec fn SpanTable.is_stored_in(self, region: Region) -> Bool {
  @count * row_size <= @storage(region).size
    and describes(@stored(region), region.area().start, region.area().end, @usages)
}

// Whether the rows are stored, and list just their own home as the table's.
pub spec fn SpanTable.is_valid(self, region: Region) -> Bool {
  @is_stored_in(region) and every address: Int {
    (@usages.at(address) is :span_table) == (@home else nowhere).has(address)
      and (region.area().has(address) or @usages.at(address) is :reserved)
  }
}

// Whether a sweep of a map has all of the region ahead of it.
pub spec fn covers_region(spans: Spans, region: Region) -> Bool {
  spans.is_valid() and spans.rest() == region.area() and spans.at < spans.end
}

// Whether a new table says what a map does, and wrote only bytes that the map leaves free.
pub spec fn SpanTable.is_table_of(self, spans: Spans, before: Region, after: Region) -> Bool {
  @is_valid(after) and @allows(before, after) and every address in spans.at..spans.end {
    @usage_under(address) == strictest(spans.map, address)
  }
}

// A byte's usage, apart from whether the table happens to lie on it.
pub spec fn SpanTable.usage_under(self, address: Int) -> Usage {
  if @usages.at(address) is :span_table { :free } else { @usages.at(address) }
}

// Whether `after` differs from `before` only in bytes that are free or the table's own.
pub spec fn SpanTable.allows(self, before: Region, after: Region) -> Bool {
  after.area() == before.area() and every address: Int {
    @usage_under(address) is :free or after.at(address) == before.at(address)
  }
}

// Whether any move took only free bytes, lost no row, and left the old home free.
pub spec fn SpanTable.has_only_moved(self, region: Region, before: SpanTable, was: Region) -> Bool {
  @is_valid(region)
    and (@home == before.home or before.gives(@home else nowhere, :free))
    and before.allows(was, region)
    and every address: Int { @usage_under(address) == before.usage_under(address) }
}

// Where a row's span starts. The row after the last starts at the region's end.
pub spec fn SpanTable.edge(self, region: Region, row: Int) -> Int {
  row_end(@stored(region), row - 1, region.area().end)
}

// Whether every byte of a span has its usage, and the bytes on either side don't.
pub spec fn SpanTable.has_span(self, bounds: Area, span: Span) -> Bool {
  Span { area, usage } = span
  bounds.contains(area)
    and not area.is_empty()
    and @gives(area, usage)
    and (area.start == bounds.start or @usages.at(area.start - 1) != usage)
    and (area.end == bounds.end or @usages.at(area.end) != usage)
}

// Whether every byte of an area has this usage.
pub spec fn SpanTable.gives(self, area: Area, usage: Usage) -> Bool {
  every address in area.start..area.end { @usages.at(address) == usage }
}

// Whether a request could be met at this address.
pub spec fn SpanTable.has_room_at(
  self,
  region: Region,
  request: Request,
  avoid: Area,
  start: Address,
) -> Bool {
  request.can_start_at(start, region.area())
    and not Area.at(start, request.size).overlaps(avoid)
    and every address in start..start + request.size { @usages.at(address) is :free }
}

// Whether it could be, with this table and the directory gone.
pub spec fn SpanTable.could_make_room_at(
  self,
  region: Region,
  request: Request,
  avoid: Area,
  start: Address,
) -> Bool {
  request.can_start_at(start, region.area())
    and not Area.at(start, request.size).overlaps(avoid)
    and every address in start..start + request.size { @could_free(address) }
}

spec fn SpanTable.could_free(self, address: Int) -> Bool {
  @usages.at(address) is :free | :span_table | :directory
}

pub spec fn SpanTable.is_outside(self, area: Area) -> Bool {
  not (@home else nowhere).overlaps(area)
}

// Every byte outside the region is reserved, so a stretch that has no reserved byte is inside it.
pub proof fn room_is_in_region(table: SpanTable, region: Region, size: Size) {
  require table.is_valid(region), size > 0
  claim every start: Address {
    if every address in start..start + size { table.usages.at(address) is not :reserved } {
      region.area().start <= start and start + size <= region.area().end
    }
  }
}

// If all that's free or the directory's was free for a search, that could have found any such
// place.
pub proof fn search_saw_all(
  searched: SpanTable,
  region: Region,
  request: Request,
  avoid: Area,
  usages: ByteMap<Usage>,
) {
  require searched.is_valid(region), request.align == 1, request.bounds == anywhere
  require every address: Int {
    if usages.at(address) is :free | :directory {
      searched.usages.at(address) is :free and not avoid.has(address)
    }
  }

  claim every start: Address {
    if every address in start..start + request.size { usages.at(address) is :free | :directory } {
      searched.has_room_at(region, request, avoid, start)
    }
  } by {
    room_is_in_region(searched, region, request.size)
  }
}

// A table depends on no part of the region but its home.
pub proof fn only_home_matters(table: SpanTable, before: Region, after: Region) {
  require after.is_same_in(before, table.home else nowhere)

  claim table.is_valid(after) == table.is_valid(before)
  claim every row: Int { table.edge(after, row) == table.edge(before, row) }

  same_contents(after, before, table.home else nowhere)
}
