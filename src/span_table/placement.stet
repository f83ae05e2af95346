// Where the table and the page directory go.
//
// The directory goes where a permanent block aligned to 1 would. The table stays where it is until
// it's full or in the way, and then moves to a new home. If both need a place, the table gets its
// own first, since it needs the rows to record the directory's.
part of span_table

// Painting an area adds a row at its start and one at its end, at most.
const rows_per_paint = 2

// A new home has room to record itself, and then for the largest change, which paints two areas.
const spare_rows = 3 * rows_per_paint

pub fn directory_request(size: BlockSize) -> Request { Request { size, align: 1, side: :bottom } }

// Returns a table of a map's spans that has rows left for the directory, and leaves it a place too
// if it can. No byte is written until the whole map has been read, since any entry may rule a home
// out.
pub fn SpanTable.new(
  edit region: Region,
  spans: Spans,
  directory_size: BlockSize,
  zones: Zones,
) -> SpanTable fails Problem {
  claim region.area() == (old region).area()
  claim if covers_region(spans, old region) and succeeds {
    result.is_table_of(spans, old region, region)
  }

  var count = 0
  for _ in spans { count += 1 }
  request = directory_request(directory_size)
  if count < built_in_rows {
    table = SpanTable.of_map(edit region, spans, home: none)
    if table.has_rows_for_directory(region, DirectorySearch { request, zones }) { return table }
  }

  home = first_home(spans, count, request) else fail :no_room_for_table
  SpanTable.of_map(edit region, spans, home)
}

// Gives an area a new usage, whatever it had before, and first moves the table if it has to.
pub fn SpanTable.mark(edit self, edit region: Region, span: Span) fails Problem {
  claim region.is_same_in(old region, span.area)
  claim if succeeds { @is_outside(span.area) } else { fails :no_room_for_table }
  claim if fails { identical(self, old self) and identical(region, old region) }
  claim if fails and @is_valid(region) {
    every home: Address { not @could_move_to(home, span.area) }
  }

  claim if (old self).is_valid(old region) and span.usage is not :span_table {
    @is_valid(region) and (old self).allows(old region, region) and every address: Int {
      @usage_under(address)
        == if succeeds and span.area.has(address) {
          span.usage
        } else {
          (old self).usage_under(address)
        }
    }
  }

  @make_room(edit region, @plan(region, span).added_rows(), avoid: span.area)
  @paint(edit region, span)
}

// Moves the table to its usual home, if it lies in `avoid` or can't take `new_rows` more rows.
// `avoid` is the area that's about to be painted, which the table may still list as free.
fn SpanTable.make_room(
  edit self,
  edit region: Region,
  new_rows: Int,
  avoid: Area,
  directory_place: Area = nowhere,
) fails Problem {
  require new_rows <= spare_rows - rows_per_paint
  claim region.is_same_in(old region, avoid)
  claim if succeeds { @is_outside(avoid) } else { fails :no_room_for_table }
  claim if fails { identical(self, old self) and identical(region, old region) }
  claim if (old self).is_valid(old region) { @has_only_moved(region, old self, old region) }
  claim if fails and @is_valid(region) {
    every home: Address { not @could_move_to(home, avoid) }
  }

  if new_rows <= @unused_rows(region) and not @lies_in(avoid) { return }
  home = @next_home(region, avoid, directory_place) else fail :no_room_for_table
  @move_to(edit region, home)
}

// Does the same for a span that's about to push the directory out. Then the table also needs rows
// for the directory's new place, and has to move if the directory fits nowhere without its bytes.
pub fn SpanTable.make_room_for_directory(
  edit self,
  edit region: Region,
  span: Span,
  directory: Area,
  zones: Zones,
) fails Problem {
  proved require @is_valid(region), directory.overlaps(span.area)
  proved require every address: Int {
    (@usages.at(address) is :directory) == directory.has(address)
  }

  claim region.is_same_in(old region, span.area) and @has_only_moved(region, old self, old region)
  claim if succeeds { @is_outside(span.area) } else { fails :no_room_for_table }
  claim if fails { identical(self, old self) and identical(region, old region) }
  claim (succeeds and @has_place_for_directory(directory.size(), span.area))
    or (old self).every_home_crowds_out(old region, directory_request(directory.size()), span.area)

  (request, avoid) = (directory_request(directory.size()), span.area)
  prove @usages.at(directory.start) is :directory and @usages.at(directory.end - 1) is :directory
  old_gap = @with_free_neighbors(region, directory)
  search = DirectorySearch { request, zones, old_gap, avoid }
  span_rows = @span_rows(region, span, directory, old_gap)

  // This isn't always the directory's best place, but it's quick to find.
  some_place = request.fit_around(old_gap, avoid) else @find_room(region, request, avoid)
  if some_place is some(place)
      and not @lies_in(avoid)
      and @has_rows_for_directory(region, search, span_rows) {
    proof room_is_place(self, request.size, avoid, place.start)
    return
  }

  directory_place = some_place else nowhere
  if @home_leaving_room(region, request, avoid, directory_place) is some(home) {
    @move_to(edit region, home)
    proof moving_leaves_place(old self, old region, self, request, avoid)
    return
  }

  // No new home would leave the directory a place, so the span can be marked only if the table
  // stays, and for that it needs just the rows that will be used. If it has to move after all, the
  // caller finds no place for the directory.
  @make_room(edit region, span_rows + @directory_rows(region, search), avoid, directory_place)
}

fn SpanTable.lies_in(self, area: Area) -> Bool { (@home else nowhere).overlaps(area) }

// Counting rows.

// A search for the directory's place. It holds nothing until the handover, so a new place may
// overlap its old one.
data DirectorySearch {
  request: Request,
  zones: Zones,
  old_gap: Area = nowhere,  // Its old place, with any free span on either side.
  avoid: Area = nowhere,    // The area that's pushing it out.
}

// Whether the table can take the directory's rows, as well as `other_rows`. The directory counts as
// needing at least one. It never needs more than two, which usually saves the search.
fn SpanTable.has_rows_for_directory(
  self,
  region: Region,
  search: DirectorySearch,
  other_rows: Int = 0,
) -> Bool {
  rows_left = @unused_rows(region) - other_rows
  rows_left >= 2 or (rows_left == 1 and @directory_rows(region, search) <= 1)
}

// How many rows the directory adds in its best place, which is one for each side of it that's left
// with a free byte. That's usually one, none if it fills its gap, and two if it starts at a zone's
// boundary in the middle of a gap. With no place at all, it counts as the usual one.
fn SpanTable.directory_rows(self, region: Region, search: DirectorySearch) -> Int {
  DirectorySearch { request, zones, old_gap, avoid } = search
  best = zones.search(request, part => {
    lower(part.fit_around(old_gap, avoid), @find_room(region, part, avoid))
  })

  place = best else return 1
  [place.start - 1, place.end].count(address => {
    region.area().has(address)
      and not avoid.has(address)
      and @any_in(region, Area.at(address, 1), usage => usage is :free | :directory)
  })
}

fn lower(a: Area?, b: Area?) -> Area? {
  if a is some(first) and b is some(second) and second.start < first.start { b } else { a else b }
}

// How many rows a span adds by pushing the directory out. Whatever it leaves of the directory's old
// place is freed, and gives a row back if it joins a free span.
fn SpanTable.span_rows(self, region: Region, span: Span, directory: Area, old_gap: Area) -> Int {
  joins_below = old_gap.start < directory.start < span.area.start
  joins_above = span.area.end < directory.end < old_gap.end
  @plan(region, span).added_rows() - [joins_below, joins_above].count(joins => joins)
}

// Choosing a home. In these, `count` is how many rows the table has now, and `find` searches the
// free bytes that it may take.

// Returns the largest home that stays off a place that the directory could have. As a last resort
// the table takes the bottom of a gap, in case the directory fits after it or in another one.
fn usual_home(count: Size, directory_place: Area, find: fn(Request) -> Area?) -> Area? {
  largest_home(count, above: directory_place, below: directory_place, find: find)
    else find(Request { ..smallest_home(count), side: :bottom })
}

// Returns the usual home for a map's first table. There are no rows to search yet, so each search
// is a sweep of the map.
fn first_home(spans: Spans, count: Size, directory: Request) -> Area? {
  claim if spans.is_valid() and result is some(home) { spans.is_free(home) }

  usual_home(count, last_fit(spans, directory) else nowhere, request => last_fit(spans, request))
}

// Returns the usual home outside `avoid`, for a table that's moving.
fn SpanTable.next_home(self, region: Region, avoid: Area, directory_place: Area) -> Area? {
  claim if result is some(home) { not home.overlaps(avoid) }
  claim if @is_valid(region) {
    if result is some(home) {
      @gives(home, :free)
    } else {
      every home: Address { not @could_move_to(home, avoid) }
    }
  }

  proof if @is_valid(region) { homes_are_room(self, region, avoid) }
  usual_home(@count, directory_place, request => @find_room(region, request, avoid))
}

// Returns a home outside `avoid` that leaves the directory a place outside it too, which may be the
// table's old home. That's the usual home, unless that one would crowd the directory out.
fn SpanTable.home_leaving_room(
  self,
  region: Region,
  directory: Request,
  avoid: Area,
  directory_place: Area,
) -> Area? {
  proved require @is_valid(region), directory.side is :bottom
  claim if result is some(home) {
    @gives(home, :free)
      and not home.overlaps(avoid)
      and @leaves_room(region, directory, avoid, home)
  } else {
    @every_home_crowds_out(region, directory, avoid)
  }

  // A home leaves the directory a place just if it's above the lowest one, or below the highest.
  lowest = try @find_room_without_tables(region, directory, avoid)
  highest = try @find_room_without_tables(region, Request { ..directory, side: :top }, avoid)
  usual = try @next_home(region, avoid, directory_place)
  if lowest.end <= usual.start or usual.end <= highest.start { return usual }
  proof homes_are_room(self, region, avoid)  // So if this finds none, there's none.
  largest_home(@count, lowest, highest, request => @find_room(region, request, avoid))
}

// Returns a home that lies wholly above one area, or else wholly below another. It asks for twice
// what's needed, so that moves are rare, and settles for less if memory is short.
fn largest_home(count: Size, above: Area, below: Area, find: fn(Request) -> Area?) -> Area? {
  var extra = count + spare_rows
  loop {
    request = Request { ..smallest_home(count), size: (count + spare_rows + extra) * row_size }
    high = Request { ..request, bounds: Area { ..anywhere, start: above.end } }
    low = Request { ..request, bounds: Area { ..anywhere, end: below.start } }
    if (find(high) else find(low)) is some(home) { return home }
    if extra == 0 { return none }
    extra /= 2
  }
}

fn smallest_home(count: Size) -> Request {
  Request { size: (count + spare_rows) * row_size, align: row_size, side: :top }
}

// Returns a request's place in the last of a map's gaps that holds it.
fn last_fit(spans: Spans, request: Request) -> Area? {
  claim if spans.is_valid() and result is some(place) {
    place.size() == request.size and spans.is_free(place)
  }

  var last: Area? = none
  for span in spans {
    invariant if spans.is_valid() { _rest.is_valid() and spans.at <= _rest.at }

    if span.usage is :free { last = request.fit(span.area) else last }
  }

  last
}

// The claims above are written in terms of these, which are never compiled.

pub spec fn SpanTable.least_home_size(self) -> Int { (@count + spare_rows) * row_size }

// Whether the smallest new home could start at this address.
pub spec fn SpanTable.could_move_to(self, home: Int, avoid: Area) -> Bool {
  home % row_size == 0 and every address in home..home + @least_home_size() {
    @usages.at(address) is :free and not avoid.has(address)
  }
}

// Whether the directory could be outside `avoid` and a new home, with both tables gone from where
// they are.
pub spec fn SpanTable.leaves_room(
  self,
  region: Region,
  directory: Request,
  avoid: Area,
  home: Area,
) -> Bool {
  any start: Address {
    @could_make_room_at(region, directory, avoid, start)
      and (home.end <= start or start + directory.size <= home.start)
  }
}

// Whether even the smallest new home would overlap each of those places.
pub spec fn SpanTable.every_home_crowds_out(
  self,
  region: Region,
  directory: Request,
  avoid: Area,
) -> Bool {
  every home: Address {
    every start: Address {
      if @could_move_to(home, avoid) and @could_make_room_at(region, directory, avoid, start) {
        start < home + @least_home_size() and home < start + directory.size
      }
    }
  }
}

// Whether the directory has a place outside `avoid`, with the table where it is.
pub spec fn SpanTable.has_place_for_directory(self, size: Size, avoid: Area) -> Bool {
  any start: Address {
    every address in start..start + size {
      @usages.at(address) is :free | :directory and not avoid.has(address)
    }
  }
}
