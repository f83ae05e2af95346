// Which pages have a byte in the directory, and which byte that is.
//
// It lists the pages of every bank, and leaves out the widest holes between them. Pages go by their
// numbers here, and not by their addresses.
part proofs/page_index

import ./area { Address, Area, address_limit }
import ./firmware { Spans, strictest }
import ./free_lists { PageSize }
import ./proofs/alignment { page_number, pages_are_in_order }

// They're in the allocator's record, so that they cost nothing in the region.
const max_sections = 8

pub fn page_of(address: Address, page_size: PageSize) -> Size {
  claim result == page_number(address, page_size)

  address >> page_size.trailing_zeros()
}

// A run of listed pages: one bank, or several and the narrow holes between them.
data Section { start: Size, end: Size } where start <= end

pub type PageIndex {
  // These are in order, with a hole after each. The spare one is used only during `add`.
  sections: [Section; max_sections + 1] = [Section { start: 0, end: 0 }; max_sections + 1],
  count: Size = 0,
}
  claim @count <= max_sections and are_in_order(@sections, @count)

// Lists every page in which the map leaves a usable or a temporary byte.
pub fn PageIndex.new(spans: Spans, page_size: PageSize) -> PageIndex {
  proved require spans.is_valid()
  claim result.has_banks(spans, spans.end, page_size)

  var index = PageIndex {}
  for span in spans {
    invariant _rest.is_valid() and index.has_banks(spans, _rest.at, page_size)
    invariant index.count == 0
      or index.sections[index.count - 1].end <= page_number(_rest.at, page_size) + 1

    Area { start, end } = span.area
    proof pages_are_in_order(span.area, page_size)
    if span.usage is :reserved { continue }
    index.add(Section { start: page_of(start, page_size), end: page_of(end - 1, page_size) + 1 })
  }

  index
}

// Lists some more pages, which start no lower than the last one that's listed.
fn PageIndex.add(edit self, pages: Section) {
  proved require pages.start < pages.end,
    @count == 0 or @sections[@count - 1].end <= pages.start + 1
  claim @count > 0 and @sections[@count - 1].end == pages.end
  claim every page: Int {
    if (old self).lists(page) or pages.start <= page < pages.end { @lists(page) }
  }

  if @count > 0 and pages.start <= @sections[@count - 1].end {
    @sections[@count - 1].end = pages.end
    return
  }

  @sections[@count] = pages
  if @count < max_sections {
    @count += 1
    return
  }

  // There's one hole too many, so the sections on either side of the narrowest are joined.
  var narrowest = 0
  for i in 1..max_sections {
    if hole_after(@sections, i) < hole_after(@sections, narrowest) { narrowest = i }
  }

  @sections[narrowest].end = @sections[narrowest + 1].end
  @sections.copy_items(narrowest + 2, narrowest + 1, max_sections - narrowest - 1)
}

fn hole_after(sections: [Section], i: Int) -> Int { sections[i + 1].start - sections[i].end }

// A whole section, as a lookup returns it. A run of pages never leaves its section, however it's
// split or joined, so one lookup serves for all of a call's steps.
pub data Window { start: Size, end: Size, first_place: Size }

pub fn Window.has(self, page: Size) -> Bool { @start <= page < @end }

pub fn Window.place_of(self, page: Size) -> Int { @first_place + (page - @start) }

// Returns the section that has a page, or none if the page isn't listed.
pub fn PageIndex.find(self, page: Size) -> Window? {
  claim (result is not none) == @lists(page)
  claim if result is some(window) { window.has(page) and @has_window(window) }

  var first_place = 0
  for i, section in @sections[..@count] {
    // A section's places follow those of all the sections before it.
    invariant first_place == size_of_first(@sections, i)

    proof section_is_window(self, i)
    window = Window { start: section.start, end: section.end, first_place }
    if window.has(page) { return window }
    first_place += section.end - section.start
  }

  none
}

// How many listed pages are below this one. If it's listed too, that's its place in the directory.
pub fn PageIndex.count_below(self, page: Size) -> Size {
  claim result == @rank(page)

  var total = 0
  for section in @sections[..@count] {
    total += page.clamp(section.start, section.end) - section.start
  }

  total
}

// How many pages are listed, which is the directory's size in bytes.
pub fn PageIndex.size(self) -> Size { @count_below(address_limit) }

// The claims above are written in terms of these, which are never compiled.

pub spec fn PageIndex.lists(self, page: Int) -> Bool {
  opaque

  is_among(@sections, @count, page)
}

// What `count_below` returns.
pub spec fn PageIndex.rank(self, page: Int) -> Int {
  opaque

  claim result >= 0

  rank_among(@sections, @count, page)
}

// Whether a window has the right place for each of its pages, and has a hole on either side.
pub spec fn PageIndex.has_window(self, window: Window) -> Bool {
  not @lists(window.start - 1)
    and not @lists(window.end)
    and every page in window.start..window.end {
      @lists(page) and @rank(page) == window.first_place + page - window.start
    }
}

// Whether it lists the page of every byte below `end` that the map doesn't reserve.
pub spec fn PageIndex.has_banks(self, spans: Spans, end: Int, page_size: PageSize) -> Bool {
  every address in spans.at..end {
    strictest(spans.map, address) is :reserved or @lists(page_number(address, page_size))
  }
}

// Each listed page has a place of its own, and no other page takes one up.
pub proof fn ranks_grow(index: PageIndex, from: Int, to: Int) {
  decreases max(to - from, 0)

  spec gain = index.rank(to) - index.rank(from)
  claim if from <= to { 0 <= gain <= to - from }
  claim if from < to and index.lists(from) { gain > 0 }
  claim if from <= to {
    (gain == to - from) == every page in from..to { index.lists(page) }
  }

  if from < to {
    ranks_grow(index, from, to - 1)
    next_rank(index, to - 1)
  }
}

// The page in from..to that has this place in the directory.
pub spec fn PageIndex.page_at(self, rank: Int, from: Int, to: Int) -> Int {
  opaque

  decreases max(to - from, 0)
  claim if from <= to and @rank(from) <= rank < @rank(to) {
    from <= result < to and @lists(result) and @rank(result) == rank
  }

  if to <= from { return from }
  proof next_rank(self, to - 1)
  if @rank(to - 1) <= rank { to - 1 } else { @page_at(rank, from, to - 1) }
}
