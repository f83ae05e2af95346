// Which pages have a byte in the directory, and which byte that is.
//
// It lists the pages of every bank, and leaves out the widest holes between them. Pages go by their
// numbers here, and not by their addresses.
import hint
import ./area { Alignment }
import ./firmware { Spans }

// They're in the allocator's record, so that they cost nothing in the region.
const max_sections = 8

// A run of listed pages: one bank, or several and the narrow holes between them.
data Section { start: Size, end: Size } where start <= end

fn Section.has(self, page: Size) -> Bool { @start <= page < @end }

fn Section.count_below(self, page: Size) -> Size { page.clamp(@start, @end) - @start }

pub type PageIndex {
  // These are in order, with a hole after each. The spare one is used only during `add`.
  sections: [Section; max_sections + 1] = [Section { start: 0, end: 0 }; max_sections + 1],
  count: Size = 0,
}

// Lists every page in which the map leaves a usable or a temporary byte.
pub fn PageIndex.new(spans: Spans, page_size: Alignment) -> PageIndex {
  page_bits = page_size.trailing_zeros()
  var index = PageIndex {}
  for span in spans {
    if span.usage is :reserved { continue }
    index.add(Section {
      start: span.area.start >> page_bits,
      end: ((span.area.end - 1) >> page_bits) + 1,
    })
  }

  index
}

// Lists some more pages, which start no lower than the last one that's listed.
fn PageIndex.add(edit self, pages: Section) {
  if @count > 0 and pages.start <= @sections[@count - 1].end {
    @sections[@count - 1].end = pages.end
    return
  }

  @sections[@count] = pages
  if @count < max_sections {
    @count += 1
    return
  }

  // There's one hole too many, so the sections on either side of the narrowest are joined.
  var narrowest = 0
  for i in 1..max_sections {
    if hole_after(@sections, i) < hole_after(@sections, narrowest) { narrowest = i }
  }

  @sections[narrowest].end = @sections[narrowest + 1].end
  @sections.copy_items(narrowest + 2, narrowest + 1, max_sections - narrowest - 1)
}

fn hole_after(sections: [Section], i: Int) -> Int { sections[i + 1].start - sections[i].end }

// This and `count_below` run at each step of taking or freeing pages, so they try the first section
// before they start a loop.
pub inline fn PageIndex.has(self, page: Size) -> Bool {
  if @sections[0].has(page) { return true }
  hint.cold_path()
  @sections[..@count].any(section => section.has(page))
}

// How many listed pages are below this one. If it's listed too, that's its place in the directory.
pub inline fn PageIndex.count_below(self, page: Size) -> Size {
  if @sections[0].has(page) { return page - @sections[0].start }
  hint.cold_path()
  @add_up_below(page)
}

fn PageIndex.add_up_below(self, page: Size) -> Size {
  hint.no_inline()
  var total = 0
  for section in @sections[..@count] { total += section.count_below(page) }
  total
}

// How many pages are listed, which is the directory's size in bytes.
pub fn PageIndex.size(self) -> Size { @count_below(area.address_limit) }
