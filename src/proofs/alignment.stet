// The arithmetic of pages and runs, so that other proofs need only add and compare.
import ../area { Address, Area, address_limit, align_down }
import ../free_lists { Order, PageSize }

pub spec fn is_aligned(address: Int, size: Int) -> Bool {
  opaque

  size > 0 and address >= 0 and address % size == 0
}

// The size of a run, in bytes.
pub spec fn bytes_in(page_size: PageSize, order: Order) -> Int {
  opaque

  claim result >= page_size and (order > 0 or result == page_size)

  page_size << order
}

pub proof fn pages_in_run(page_size: PageSize, order: Order) {
  claim (1 << order) * page_size == bytes_in(page_size, order)
}

proof fn aligned_to_factor(address: Int, size: Int, factor: Int) {
  require size > 0, factor > 0, is_aligned(address, size * factor)
  claim is_aligned(address, size)
}

// A run starts and ends at a page's edge.
pub proof fn run_is_whole_pages(run: Int, page_size: PageSize, order: Order) {
  require is_aligned(run, bytes_in(page_size, order))
  claim is_aligned(run, page_size) and is_aligned(run + bytes_in(page_size, order), page_size)
}

pub proof fn run_has_halves(run: Int, page_size: PageSize, half: Order, whole: Order) {
  require whole == half + 1

  spec size = bytes_in(page_size, half)
  claim bytes_in(page_size, whole) == 2 * size
  claim if is_aligned(run, 2 * size) { is_aligned(run, size) and is_aligned(run + size, size) }
}

// A run's first part is a run too.
pub proof fn starts_smaller_run(page_size: PageSize, run: Int, order: Order, smaller: Order) {
  require smaller <= order, is_aligned(run, bytes_in(page_size, order))
  decreases order
  claim is_aligned(run, bytes_in(page_size, smaller))
  claim bytes_in(page_size, smaller) <= bytes_in(page_size, order)

  if smaller < order { starts_smaller_run(page_size, run, order - 1, smaller) }
}

// Of two runs side by side, only one can be the lower half of a larger one.
pub proof fn one_is_lower_half(run: Int, size: Int) {
  require is_aligned(run, 2 * size)
  claim not is_aligned(run + size, 2 * size) and not is_aligned(run - size, 2 * size)
}

// A run that shares a byte with one that's at least as large lies inside it.
pub proof fn runs_nest(
  page_size: PageSize,
  part: Int,
  part_order: Order,
  whole: Int,
  whole_order: Order,
) {
  spec part_end = part + bytes_in(page_size, part_order)
  spec whole_end = whole + bytes_in(page_size, whole_order)

  require part_order <= whole_order, part < whole_end, whole < part_end
  require is_aligned(part, bytes_in(page_size, part_order)),
    is_aligned(whole, bytes_in(page_size, whole_order))
  decreases whole_order

  claim whole <= part and part_end <= whole_end

  if part_order < whole_order {
    half = whole_order - 1
    upper = whole + bytes_in(page_size, half)
    runs_nest(page_size, part, part_order, if part < upper { whole } else { upper }, half)
  }
}

pub proof fn page_size_is_shift(page_size: PageSize) {
  claim 4 <= page_size.trailing_zeros() <= 56 and page_size == 1 << page_size.trailing_zeros()
}

proof fn flipping_a_bit(run: Address, bit: Int) {
  require 0 <= bit <= 56, run % (1 << bit) == 0

  spec buddy = run ^ (1 << bit)
  claim buddy == run + (1 << bit) or buddy == run - (1 << bit) by bits
  claim min(run, buddy) % (1 << (bit + 1)) == 0 by bits
}

// A run and its buddy are the two halves of a run of the next order.
pub proof fn buddies_join(run: Address, page_size: PageSize, order: Order, size: Size) {
  require size == bytes_in(page_size, order), is_aligned(run, size)

  spec buddy = run ^ size
  claim (buddy == run + size or buddy == run - size) and is_aligned(min(run, buddy), 2 * size)
  claim is_aligned(buddy, page_size) and (order < 52 or size == 1 << 56)

  page_size_is_shift(page_size)
  bit = page_size.trailing_zeros() + order
  prove size == 1 << bit
  flipping_a_bit(run, bit)
  aligned_to_factor(min(run, buddy), size, 2)
}

pub spec fn page_number(address: Int, page_size: PageSize) -> Int {
  opaque

  claim if address >= 0 { 0 <= result <= address }

  address / page_size
}

pub proof fn pages_are_in_order(area: Area, page_size: PageSize) {
  require not area.is_empty()

  spec first = page_number(area.start, page_size)
  spec last = page_number(area.end - 1, page_size)
  claim first <= last <= page_number(area.end, page_size)
  claim every address in area.start..area.end { first <= page_number(address, page_size) <= last }
}

// Where the page that has an address starts.
pub spec fn page_start(address: Int, page_size: PageSize) -> Int {
  opaque

  claim if address >= 0 { is_aligned(result, page_size) }
  claim result <= address < result + page_size

  if address < 0 { address } else { address / page_size * page_size }
}

pub proof fn same_page(address: Int, other: Int, page_size: PageSize) {
  spec page = page_start(address, page_size)

  require address >= 0, page <= other < page + page_size

  claim page_number(other, page_size) == page_number(address, page_size)
  claim page_start(other, page_size) == page
}

// Where an address lies, compared with the page that's `count` pages above `start`.
pub proof fn nth_page(start: Int, count: Int, address: Int, page_size: PageSize) {
  require is_aligned(start, page_size), count >= 0, address >= 0

  spec page = start + count * page_size
  spec number = page_number(start, page_size) + count
  claim page >= start and is_aligned(page, page_size)
  claim (address < page) == (page_number(address, page_size) < number)
  claim (address < page + page_size) == (page_number(address, page_size) <= number)
}

pub proof fn rounds_to_page(address: Address, page_size: PageSize) {
  claim align_down(address, page_size) == page_start(address, page_size)
}

// Whether all of the page that has an address lies in start..end.
pub spec fn page_is_in(address: Int, page_size: PageSize, start: Int, end: Int) -> Bool {
  start <= page_start(address, page_size) <= end - page_size
}

// Rounding an area to pages keeps just the addresses whose whole page is in it.
pub proof fn whole_pages_are(area: Area, page_size: PageSize, pages: Area?) {
  require pages == area.whole_pages(page_size)
  claim if pages is some(found) {
    is_aligned(found.start, page_size) and is_aligned(found.end, page_size)
  }

  claim every address: Int {
    page_is_in(address, page_size, area.start, area.end)
      == (pages is some(found) and found.has(address))
  }

  prove every address: Int {
    page_is_in(address, page_size, area.start, area.end)
      == (pages is some(found) and found.has(address))
  }
}

pub proof fn order_of_size(size: Size, page_size: PageSize, order: Order) {
  require size.is_power_of_two(), order == size.trailing_zeros() - page_size.trailing_zeros()
  claim size == bytes_in(page_size, order)

  page_size_is_shift(page_size)
}

// Whether the page that has an address shares a byte with an area, which isn't empty.
pub spec fn page_touches(address: Int, page_size: PageSize, area: Area) -> Bool {
  address >= 0 and area.start - page_size < page_start(address, page_size) < area.end
}

pub proof fn touched_pages_are(address: Int, page_size: PageSize, area: Area) {
  require not area.is_empty()

  spec touches = page_touches(address, page_size, area)
  spec first = page_start(area.start, page_size)
  spec last = page_start(area.end - 1, page_size)
  claim touches == (first <= address < last + page_size)
  claim if address >= 0 {
    touches
      == (page_number(area.start, page_size)
        <= page_number(address, page_size)
        <= page_number(area.end - 1, page_size))
  }
}

// The first address of an area that's in the page with this number.
pub spec fn first_in_page(area: Area, number: Int, page_size: PageSize) -> Int {
  opaque

  claim if not area.is_empty()
      and page_number(area.start, page_size) <= number <= page_number(area.end - 1, page_size) {
    area.start <= result < area.end and page_number(result, page_size) == number
  }

  if number == page_number(area.start, page_size) { area.start } else { number * page_size }
}
