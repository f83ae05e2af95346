// Moves pages from the boot table to the free lists, in two rounds that share no page.
import ./area { Area, nowhere }
import ./fences { Fences }
import ./free_lists { FreeLists }
import ./region { Region }
import ./span_table { SpanTable }

// The first round: the pages that lie wholly inside a free span.
pub fn add_free_pages(table: SpanTable, edit region: Region, edit lists: FreeLists) {
  for row in 0..table.count {
    span = table.span(region, row)
    if span.usage is :free { lists.add(edit region, span.area) }
  }
}

// Notes where the permanent blocks are, so that one can be recognized when the table is gone.
pub fn keep_permanent_pages(
  table: SpanTable,
  edit region: Region,
  edit lists: FreeLists,
) -> Fences {
  for row in 0..table.count {
    span = table.span(region, row)
    if span.usage is :permanent { lists.keep(edit region, span.area) }
  }

  var fences = Fences.new()
  for row in 0..table.count {
    span = table.span(region, row)
    if span.usage is :reserved and lists.keeps_any(region, span.area) { fences.add(span.area) }
  }

  fences
}

// The second round: every other page that holds nothing that outlives startup. Such a page may be
// made of several spans, so this adds whole stretches between the areas that it has to leave alone.
// It overwrites the table's home, which is why it takes the table.
pub fn add_startup_pages(take table: SpanTable, edit region: Region, edit lists: FreeLists) {
  home = table.home else nowhere
  var start = region.area().start, around_home = nowhere
  for row in 0..table.count {
    span = table.span(region, row)
    left_alone = match span.usage {
      :free => span.area.whole_pages(lists.page_size) else continue  // The first round had these.
      else => if span.usage.outlives_startup { span.area } else { continue }
    }

    // Adding pages writes links into them, so the table's own wait until its last row is read.
    stretch = Area { start, end: left_alone.start }
    if stretch.overlaps(home) { around_home = stretch } else { lists.add(edit region, stretch) }
    start = left_alone.end
  }

  lists.add(edit region, Area { start, end: region.area().end })
  lists.add(edit region, around_home)
}
