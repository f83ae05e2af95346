// The directory's bytes, or tags, which say what state each page is in.
part of free_lists

type Tag = Int where 0 <= it <= 0xff

const kept_tag = 1
const set_aside_tag = 2
const free_tag = 0x40
const taken_tag = 0x80

// Only a run's first page is tagged as free or taken, along with the run's order. Its other pages
// have the same tag as one that's withheld.
table tag_for(state: State, order: Order) -> Tag {
  :withheld  | _ => 0
  :kept      | _ => kept_tag
  :set_aside | _ => set_aside_tag
  :free      | _ => free_tag + order
  :taken     | _ => taken_tag + order
}

// Only this ever decodes a tag. Other code compares one with `tag_for`, which is quicker.
fn order_if_taken(tag: Tag) -> Order? {
  if tag >= taken_tag { tag - taken_tag } else { none }
}

// Returns the tag of the page that has an address.
inline fn FreeLists.read_tag(self, region: Region, window: Window, address: Address) -> Tag {
  proved require @is_in_window(window, address), region.area().has(address)
  proved require @has_right_runs(region)
  claim result == @right_tag(address)
  claim if is_aligned(address, @page_size) {
    every order: Order {
      (result == tag_for(:free, order)) == @has_run(address, order, :free)
        and (result == tag_for(:taken, order)) == @has_run(address, order, :taken)
    }
  }

  proof if is_aligned(address, @page_size) { tag_tells(self, region, address) }
  Int(region.byte(@tag_address(window, address)))
}

// Records a run's new state in the directory.
fn FreeLists.set_run(
  edit self,
  edit region: Region,
  window: Window,
  run: Address,
  order: Order,
  state: State,
) {
  spec size = (old self).size_of(order)
  spec cell = Cell { state, start: run, end: run + size, order, age: (old @clock).now }
  proved require @is_in_window(window, run)
  proved require @has_right_runs(region), @can_set(region.area(), run, order), state is not :kept
  proved require if state is :free { not @has_free_buddy(run, order) }
  proved require if state is :set_aside { order == 0 }
  claim identical(self, FreeLists {
    ..old self,
    cells: proof_only((old @cells).painted(run, run + size, cell)),
  })

  claim @has_right_runs(region) and region.is_same_outside(old region, @directory)
  claim @gains(
    old self,
    @zones.zone_of(run),
    (if state is :free { size } else { 0 })
      - (if (old self).state(run) is :free { size } else { 0 }),
  )

  claim every at: Int {
    if at + 8 <= @directory.start or @directory.end <= at {
      region.word_at(at) == (old region).word_at(at)
    }
  }

  claim @has_same_other_runs(old self, run)

  proof painting_changes_free_bytes(self, cell, @state(run) is :free)
  region.byte(@tag_address(window, run)) = u8(tag_for(state, order))
  @cells = proof_only(@cells.painted(run, run + size, cell))
  proof runs_stay_sound(old self, self, region.area(), cell)
  proof runs_stay_joined(old self, self, cell)
  proof tags_stay_right(old self, old region, self, region, cell)
}

fn FreeLists.window_of(self, address: Address) -> Window? {
  claim (result is not none) == @covers(address)
  claim if result is some(window) { @is_in_window(window, address) }

  @index.find(page_of(address, @page_size))
}

fn FreeLists.tag_address(self, window: Window, page: Address) -> Int {
  proved require @is_in_window(window, page)
  claim result == @tag_place(page)

  @directory.start + window.place_of(page_of(page, @page_size))
}

// Returns the part of the directory that's about the pages which an area touches.
fn FreeLists.tags_of(self, region: Region, area: Area) -> Area {
  require region.area().contains(area), not area.is_empty()
  claim result.start == @tag_place(area.start) and result.end == @tags_end(area)

  start = @directory.start + @index.count_below(page_of(area.start, @page_size))
  end = @directory.start + @index.count_below(page_of(area.end - 1, @page_size) + 1)
  Area { start, end }
}

// Returns the state of the page that has an address.
pub fn FreeLists.state_of(self, region: Region, address: Address) -> State {
  proved require @is_valid(region), region.area().has(address)
  claim result == @state(address)

  window = @window_of(address) else return :withheld
  tag = @read_tag(region, window, address)
  if tag == kept_tag { return :kept }
  if tag == set_aside_tag { return :set_aside }
  @run_around(region, window, address)?.state else :withheld
}

// A run that's free or taken.
data Run { start: Address, order: Order, state: State }

// Returns the run that has an address. Only a run's first page is tagged, so this looks at where
// one of each order would start.
fn FreeLists.run_around(self, region: Region, window: Window, address: Address) -> Run? {
  proved require @is_in_window(window, address), @has_right_runs(region)
  claim (result is not none) == (@state(address) is :free | :taken)
  claim if result is some(run) {
    cell = @cells.at(address)
    run.start == cell.start and run.order == cell.order and run.state == cell.state
  }

  claim if result is some(run) { @is_in_window(window, run.start) }

  proof run_at(self, region.area(), address)
  for order in 0..max_order + 1 {
    invariant if @state(address) is :free | :taken { @cells.at(address).order >= order }

    size = @run_size(order)
    start = align_down(address, size)
    proof rounding_stays_in_run(self, region.area(), window, address, start, order)
    if not region.area().has(start) or not window.has(page_of(start, @page_size)) { break }
    proof run_is_whole_pages(start, @page_size, order)
    tag = @read_tag(region, window, start)
    if tag == tag_for(:free, order) { return Run { start, order, state: :free } }
    if tag == tag_for(:taken, order) { return Run { start, order, state: :taken } }
    if size >= region.area().size() { break }
  }

  none
}

// Returns the order of the taken run that starts at exactly this address, if there is one.
fn FreeLists.taken_order(self, region: Region, window: Window, address: Address) -> Order? {
  proved require @is_in_window(window, address)
  proved require @has_right_runs(region)
  claim (result is not none) == (@taken_from(address) == address)
  claim if result is some(order) { @has_run(address, order, :taken) }

  proof if @taken_from(address) == address {
    run_is_whole_pages(address, @page_size, @cells.at(address).order)
  }

  if not @starts_page(region, address) { return none }
  order_if_taken(@read_tag(region, window, address))
}

fn FreeLists.starts_page(self, region: Region, address: Address) -> Bool {
  region.area().has(address) and (address & (@page_size - 1)) == 0
}

// Returns the address of the first of these pages that's set aside.
fn FreeLists.first_set_aside(self, region: Region, pages: Area) -> Address? {
  proved require @is_valid(region), @are_listed_pages(region, pages), not pages.is_empty()
  claim every address in pages.start..(result else pages.end) { @state(address) is not :set_aside }
  claim if result is some(page) {
    pages.has(page)
      and is_aligned(page, @page_size)
      and every address in page..page + @page_size { @state(address) is :set_aside }
  }

  if not @has_set_aside { return none }
  pages_before = region.slice(@tags_of(region, pages)).find(set_aside_tag)
  spec count = pages_before else (@tags_end(pages) - @tag_place(pages.start))
  proof tags_show_set_aside(self, region, pages, count)
  pages.start + (try pages_before) * @page_size
}

// Notes that the pages which an area touches hold a permanent block. They're never to be added.
pub fn FreeLists.keep(edit self, edit region: Region, area: Area) {
  proved require @is_valid(region),
    every address: Int {
      if page_touches(address, @page_size, area) {
        @covers(address) and @state(address) is :withheld | :kept
      }
    }

  claim @is_valid(region)
    and @has_same_runs(old self)
    and region.is_same_outside(old region, @directory)
  claim every address: Int {
    @state(address)
      == if page_touches(address, @page_size, area) { :kept } else { (old self).state(address) }
  }

  region.fill(@tags_of(region, area), kept_tag)
  spec cell = kept_cell(area, @page_size)
  @cells = proof_only(@cells.painted(cell.start, cell.end, cell))
  proof keeping_is_valid(old self, old region, self, region, area)
}

// Whether an area is in the region, and touches only pages that are kept.
pub fn FreeLists.keeps_all(self, region: Region, area: Area) -> Bool {
  proved require @is_valid(region)
  claim result
    == (region.area().contains(area)
      and not area.is_empty()
      and every address in area.start..area.end { @state(address) is :kept })

  if not region.area().contains(area) or area.is_empty() { return false }
  tags = region.slice(@tags_of(region, area))

  // A page that has no tag is in a hole, so it isn't kept.
  if tags.size < page_of(area.end - 1, @page_size) + 1 - page_of(area.start, @page_size) {
    proof hole_is_withheld(self, region, area)
    return false
  }

  proof tags_show_kept(self, region, area)
  tags.all(tag => tag == kept_tag)
}

// Whether an area touches a page that's kept.
pub fn FreeLists.keeps_any(self, region: Region, area: Area) -> Bool {
  proved require @is_valid(region)
  claim result == any address in area.start..area.end { @state(address) is :kept }

  tags = region.slice(@tags_of(region, area))
  proof tags_show_kept(self, region, area)
  tags.any(tag => tag == kept_tag)
}
