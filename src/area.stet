// Ranges of physical addresses, and the arithmetic of fitting a block into one.

// No 64-bit processor has more than 56 bits of physical address.
pub const address_limit = 1 << 56

pub type Address = Int where 0 <= it <= address_limit
pub type BlockSize = Int where 1 <= it <= address_limit
pub type Alignment = BlockSize where it.is_power_of_two()

// The addresses from start up to, but not including, end.
pub data Area { start: Address, end: Address } where start <= end

pub const nowhere = Area { start: 0, end: 0 }
pub const anywhere = Area { start: 0, end: address_limit }

pub fn Area.at(start: Address, size: Size) -> Area {
  require start + size <= address_limit

  Area { start, end: start + size }
}

// Returns the page that has an address. At the address limit itself, that's empty.
pub fn Area.page_around(address: Address, page_size: Alignment) -> Area {
  start = align_down(address, page_size)
  Area { start, end: min(start + page_size, address_limit) }
}

pub fn Area.size(self) -> Size { @end - @start }

pub fn Area.is_empty(self) -> Bool { @start == @end }

pub fn Area.has(self, address: Int) -> Bool { @start <= address < @end }

pub fn Area.contains(self, other: Area) -> Bool { @start <= other.start and other.end <= @end }

pub fn Area.overlaps(self, other: Area) -> Bool {
  claim result == any address in @start..@end { other.has(address) }

  max(@start, other.start) < min(@end, other.end)
}

// Returns the part of this area that's also in the other, which may be empty.
pub fn Area.intersection(self, other: Area) -> Area {
  claim every address: Address {
    result.has(address) == (@has(address) and other.has(address))
  }

  start = max(@start, other.start)
  Area { start, end: max(start, min(@end, other.end)) }
}

// Returns the pages that lie wholly inside this area, or none if there aren't any.
pub fn Area.whole_pages(self, page_size: Alignment) -> Area? {
  claim if result is some(pages) {
    @contains(pages)
      and not pages.is_empty()
      and pages.start % page_size == 0
      and pages.end % page_size == 0
  }

  claim every page: Address {
    if page % page_size == 0 and @start <= page and page + page_size <= @end {
      result is some(pages) and pages.has(page)
    }
  }

  start = align_up(@start, page_size)
  end = align_down(@end, page_size)
  if start < end { Area { start, end } } else { none }
}

// The end of memory that a search for room starts from.
pub type Side = bottom | top

// What a block needs of its place.
pub data Request { size: BlockSize, align: Alignment, side: Side, bounds: Area = anywhere }

// Returns the same request, but for a place that starts no lower than an address.
pub fn Request.starting_from(self, start: Address) -> Request {
  Request { ..self, bounds: @bounds.intersection(Area { ..anywhere, start }) }
}

// Returns the place in a gap that's nearest to the request's side, or none if it doesn't fit.
pub fn Request.fit(self, gap: Area) -> Area? {
  claim if result is some(place) { place.size() == @size and @can_start_at(place.start, gap) }

  claim every start: Address {
    if @can_start_at(start, gap) {
      result is some(place)
        and if @side is :bottom { place.start <= start } else { place.start >= start }
    }
  }

  room = gap.intersection(@bounds)
  if room.size() < @size { return none }

  start = match @side {
    :bottom => align_up(room.start, @align)
    :top => align_down(room.end - @size, @align)
  }

  if room.start <= start <= room.end - @size { Area.at(start, @size) } else { none }
}

// Does the same as `fit`, but with a place that shares no byte with `avoid`.
pub fn Request.fit_around(self, gap: Area, avoid: Area) -> Area? {
  claim if result is some(place) {
    place.size() == @size and @can_start_at(place.start, gap) and not place.overlaps(avoid)
  }

  claim every start: Address {
    if @can_start_at(start, gap) and not Area.at(start, @size).overlaps(avoid) {
      result is some(place)
        and if @side is :bottom { place.start <= start } else { place.start >= start }
    }
  }

  if not gap.overlaps(avoid) { return @fit(gap) }
  below = @fit(gap.intersection(Area { start: 0, end: avoid.start }))
  above = @fit(gap.intersection(Area { start: avoid.end, end: address_limit }))
  if @side is :bottom { below else above } else { above else below }
}

pub spec fn Request.can_start_at(self, start: Int, gap: Area) -> Bool {
  start % @align == 0
    and gap.start <= start
    and start + @size <= gap.end
    and @bounds.start <= start
    and start + @size <= @bounds.end
}

// These two mask where std's rounding would divide, since a search calls them for every gap.
pub fn align_down(address: Size, align: Alignment) -> Size { address & ~(align - 1) }

fn align_up(address: Address, align: Alignment) -> Int { (address + align - 1) & ~(align - 1) }
