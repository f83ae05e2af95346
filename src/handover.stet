// Moves pages from the boot table to the free lists, in two rounds that share no page.
part proofs/handover

import ./area { Address, Area, nowhere }
import ./byte_map { ByteMap }
import ./fences { Fences }
import ./free_lists { FreeLists, PageSize }
import ./proofs/alignment { page_is_in, page_start, page_touches, same_page }
import ./region { Region }
import ./span { Span, Usage }
import ./span_table { SpanTable, only_home_matters }

// The first round: the pages that lie wholly inside a free span.
pub fn add_free_pages(table: SpanTable, edit region: Region, edit lists: FreeLists) {
  spec page_size = (old lists).page_size
  proved require are_valid(table, lists, region),
    every address: Int { lists.state(address) is :withheld }
  claim are_valid(table, lists, region) and lists.wrote_only_own(region, old lists, old region)
  claim every address: Int {
    lists.state(address)
      == if is_in_free_page(table.usages, page_size, address) { :free } else { :withheld }
  }

  for row in 0..table.count {
    // The links go only in free pages, so the table's later rows can still be read.
    invariant are_valid(table, lists, region)
      and lists.wrote_only_own(region, old lists, old region)
    invariant every address: Int {
      is_added =
        address < table.edge(old region, row) and is_in_free_page(table.usages, page_size, address)
      lists.state(address) == if is_added { :free } else { :withheld }
    }

    proof only_home_matters(table, old region, region)
    span = table.span(region, row)
    proof free_pages_of_span(table, region.area(), span, page_size)
    if span.usage is :free { lists.add(edit region, span.area) }
    proof only_home_matters(table, old region, region)
  }
}

// Notes where the permanent blocks are, so that one can be recognized when the table is gone.
pub fn keep_permanent_pages(table: SpanTable, edit region: Region, edit lists: FreeLists) {
  spec page_size = (old lists).page_size
  proved require are_valid(table, lists, region), has_first_round(lists, table.usages)
  proved require every address: Int {
    if is_in_permanent_page(table.usages, page_size, address) {
      lists.state(address) is not :set_aside
    }
  }

  claim are_valid(table, lists, region) and has_first_round(lists, table.usages)
  claim lists.has_same_runs(old lists) and region.is_same_outside(old region, lists.directory)
  claim every address: Int {
    if table.usages.at(address) is :permanent { lists.state(address) is :kept }
  }

  for row in 0..table.count {
    invariant are_valid(table, lists, region) and has_first_round(lists, table.usages)
    invariant region.is_same_outside(old region, lists.directory)  // So the table isn't written.
    invariant every address: Int {
      if address < table.edge(old region, row) and table.usages.at(address) is :permanent {
        lists.state(address) is :kept
      }
    }

    // The rows are as they were. Without this, a caller's release may not find the proof.
    proof only_home_matters(table, old region, region)
    span = table.span(region, row)
    if span.usage is not :permanent { continue }
    prove every address: Int {
      if page_touches(address, page_size, span.area) {
        is_in_permanent_page(table.usages, page_size, address) and lists.covers(address)
      }
    } by {
      page_is_kept(table.usages, page_size, span.area, address)
      page_is_covered(lists, span.area, address)
    }

    lists.keep(edit region, span.area)
    proof only_home_matters(table, old region, region)
  }
}

// Returns the reserved areas that touch a page which has been kept.
pub fn find_fences(table: SpanTable, region: Region, lists: FreeLists) -> Fences {
  spec start = region.area().start
  proved require are_valid(table, lists, region), has_first_round(lists, table.usages)
  claim are_fenced(result, table.usages, lists, start, region.area().end)
  claim result.count <= crowding(table.usages, lists.page_size, start, region.area().end)

  var fences = Fences.new()
  for row in 0..table.count {
    invariant are_fenced(fences, table.usages, lists, start, table.edge(region, row))
    invariant fences.count
      <= crowding(table.usages, lists.page_size, start, table.edge(region, row))

    span = table.span(region, row)
    proof crowding_grows(table.usages, lists.page_size, start, span.area.start, span.area.end)
    if span.usage is :reserved and lists.keeps_any(region, span.area) { fences.add(span.area) }
  }

  fences
}

// The second round: every other page that holds nothing that outlives startup. Such a page may be
// made of several spans, so this adds whole stretches between the areas that it has to leave alone.
// It either overwrites the table's home, or leaves that alone too and gives the table back.
pub fn add_startup_pages(
  take table: SpanTable,
  keeps_table: Bool,
  edit region: Region,
  edit lists: FreeLists,
) -> SpanTable? {
  spec page_size = (old lists).page_size
  spec usages = (old table).usages
  proved require are_valid(table, lists, region), has_first_round(lists, table.usages)
  claim lists.is_valid(region) and lists.wrote_only_own(region, old lists, old region)
  claim every address: Int {
    lists.state(address)
        == (if is_in_startup_page(usages, page_size, keeps_table, address) {
          (old lists).state(address).once_added()
        } else {
          (old lists).state(address)
        })
      and lists.taken_from(address) == (old lists).taken_from(address)
  }

  claim (result is not none) == keeps_table
  claim if result is some(kept) { kept.is_valid(region) and identical(kept.usages, usages) }

  home = table.home else nowhere
  var start = region.area().start, around_home = nowhere
  for row in 0..table.count {
    invariant are_valid(table, lists, region)
      and lists.wrote_only_own(region, old lists, old region)
    invariant every address in home.start..home.end { lists.state(address) is not :free }
    invariant region.area().start <= start
      and starts_stretch(usages, page_size, keeps_table, start, table.edge(old region, row))
    invariant has_reclaimed(old lists, lists, usages, keeps_table, start, around_home)
    invariant around_home == nowhere
      or (is_stretch(usages, page_size, keeps_table, around_home)
        and around_home.end < start
        and around_home.contains(home))

    proof only_home_matters(table, old region, region)
    span = table.span(region, row)
    proof free_pages_of_span(table, region.area(), span, page_size)
    left_alone = part_to_leave(span, lists.page_size, keeps_table) else continue

    // Adding pages writes links into them, so the table's own wait until its last row is read.
    stretch = Area { start, end: left_alone.start }

    prove is_stretch(usages, page_size, keeps_table, stretch)
    if stretch.overlaps(home) {
      around_home = stretch
    } else {
      add_stretch(stretch, table.usages, keeps_table, edit region, edit lists)
    }

    proof only_home_matters(table, old region, region)
    start = left_alone.end
  }

  add_stretch(
    Area { start, end: region.area().end },
    table.usages,
    keeps_table,
    edit region,
    edit lists,
  )
  add_stretch(around_home, table.usages, keeps_table, edit region, edit lists)
  if not keeps_table { return none }
  proof only_home_matters(table, old region, region)
  table
}

// Returns the part of a span that the second round has to leave alone.
fn part_to_leave(span: Span, page_size: PageSize, keeps_table: Bool) -> Area? {
  claim if not span.area.is_empty() and result is some(area) {
    span.area.contains(area) and not area.is_empty()
  }

  claim every address in span.area.start..span.area.end {
    (result is some(area) and area.has(address))
      == (stays(span.usage, keeps_table)
        or (span.usage is :free and page_is_in(address, page_size, span.area.start, span.area.end)))
  }

  if stays(span.usage, keeps_table) { return span.area }
  if span.usage is not :free { return none }
  pages = span.area.whole_pages(page_size)  // The first round had these.
  pages
}

fn stays(usage: Usage, keeps_table: Bool) -> Bool {
  usage.outlives_startup or (keeps_table and usage is :span_table)
}

fn add_stretch(
  area: Area,
  usages: ProofOnly<ByteMap<Usage>>,
  keeps_table: Bool,
  edit region: Region,
  edit lists: FreeLists,
) {
  spec page_size = (old lists).page_size
  proved require lists.is_valid(region), lists_directory(usages, lists)
  proved require is_reserved_outside(usages, region.area())
  proved require area.is_empty() or is_stretch(usages, page_size, keeps_table, area)
  proved require every address in area.start..area.end {
    if is_in_startup_page(usages, page_size, keeps_table, address) {
      lists.state(address) is :withheld | :set_aside
    }
  }

  claim lists.is_valid(region) and lists.wrote_only_own(region, old lists, old region)
  claim every address: Int {
    is_added = area.has(address) and is_in_startup_page(usages, page_size, keeps_table, address)
    was = (old lists).state(address)
    lists.state(address) == (if is_added { was.once_added() } else { was })
      and lists.taken_from(address) == (old lists).taken_from(address)
  }

  if area.is_empty() { return }
  prove every address: Int {
    page_is_in(address, page_size, area.start, area.end)
      == (area.has(address) and is_in_startup_page(usages, page_size, keeps_table, address))
  } by {
    page_of_stretch(usages, page_size, keeps_table, area, address)
  }

  lists.add(edit region, area)
}

// The claims above are written in terms of these.

// Whether every byte of the page that has this address is free.
pub spec fn is_in_free_page(usages: ByteMap<Usage>, page_size: PageSize, address: Int) -> Bool {
  opaque

  claim if result {
    usages.at(address) is :free
      and every keeps_table: Bool { is_in_spare_page(usages, page_size, keeps_table, address) }
  }

  page = page_start(address, page_size)
  address >= 0 and every other in page..page + page_size { usages.at(other) is :free }
}

// Whether that page holds part of a permanent block.
pub spec fn is_in_permanent_page(
  usages: ByteMap<Usage>,
  page_size: PageSize,
  address: Int,
) -> Bool {
  opaque

  page = page_start(address, page_size)
  any other in page..page + page_size { usages.at(other) is :permanent }
}

// Whether it has no reserved byte, no permanent block, and no part of the directory or a kept
// table.
pub spec fn is_in_spare_page(
  usages: ByteMap<Usage>,
  page_size: PageSize,
  keeps_table: Bool,
  address: Int,
) -> Bool {
  opaque

  claim if result {
    is_spare(usages.at(address), keeps_table)
      and not is_in_permanent_page(usages, page_size, address)
  }

  page = page_start(address, page_size)
  address >= 0 and every other in page..page + page_size { is_spare(usages.at(other), keeps_table) }
}

spec fn is_spare(usage: Usage, keeps_table: Bool) -> Bool {
  usage is :free | :temporary | :startup or (usage is :span_table and not keeps_table)
}

pub spec fn is_in_startup_page(
  usages: ByteMap<Usage>,
  page_size: PageSize,
  keeps_table: Bool,
  address: Int,
) -> Bool {
  is_in_spare_page(usages, page_size, keeps_table, address)
    and not is_in_free_page(usages, page_size, address)
}

// Whether the lists have just the first round's pages, apart from any that have been set aside, and
// can be given the second's.
pub spec fn has_first_round(lists: FreeLists, usages: ByteMap<Usage>) -> Bool {
  every address: Int {
    (lists.state(address) is :free | :taken)
        == (is_in_free_page(usages, lists.page_size, address)
          and lists.state(address) is not :set_aside)
      and if lists.state(address) is :kept {
        is_in_permanent_page(usages, lists.page_size, address)
      }
  }
}

// How many reserved areas start in start..end, and share a page with a permanent block.
pub spec fn crowding(usages: ByteMap<Usage>, page_size: PageSize, start: Int, end: Int) -> Int {
  opaque

  decreases max(end - start, 0)

  if end <= start { return 0 }
  crowding(usages, page_size, start, end - 1)
    + if starts_crowding_area(usages, page_size, start, end - 1) { 1 } else { 0 }
}

spec fn starts_crowding_area(
  usages: ByteMap<Usage>,
  page_size: PageSize,
  start: Int,
  at: Int,
) -> Bool {
  (at == start or usages.at(at - 1) is not :reserved) and any shared: Address {
    at <= shared
      and is_in_permanent_page(usages, page_size, shared)
      and every address in at..shared + 1 { usages.at(address) is :reserved }
  }
}

// Whether only reserved bytes are fenced, and unless there were too many, all of those that are in
// start..end and in a kept page.
pub spec fn are_fenced(
  fences: Fences,
  usages: ByteMap<Usage>,
  lists: FreeLists,
  start: Int,
  end: Int,
) -> Bool {
  every address: Int {
    needs_fence =
      start <= address < end and lists.state(address) is :kept and not fences.has_overflowed()
    if usages.at(address) is :reserved {
      fences.cover(address) or not needs_fence
    } else {
      not fences.cover(address)
    }
  }
}

pub spec fn is_reserved_outside(usages: ByteMap<Usage>, bounds: Area) -> Bool {
  every address: Int { bounds.has(address) or usages.at(address) is :reserved }
}

// Whether the directory is where the table says, and has a byte for every page that isn't wholly
// reserved.
pub spec fn lists_directory(usages: ByteMap<Usage>, lists: FreeLists) -> Bool {
  every address: Int {
    (usages.at(address) is :directory) == lists.directory.has(address)
      and (usages.at(address) is :reserved or lists.covers(address))
  }
}

spec fn are_valid(table: SpanTable, lists: FreeLists, region: Region) -> Bool {
  table.is_valid(region) and lists.is_valid(region) and lists_directory(table.usages, lists)
}
