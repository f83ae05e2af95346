// A buddy allocator whose lists are threaded through the free pages themselves.
//
// A run of order n is 2^n pages in one zone, at an address that's a multiple of its size. Each zone
// has a doubly linked list for each order of its free runs, with the links at the start of each
// run. A directory has one byte for each page that the index lists, which says whether a run starts
// there. It can't be in the pages, since what the kernel writes to one that it has taken could look
// like anything.
part proofs/links, proofs/runs, proofs/search

import ./area { Address, Alignment, Area, Request, address_limit, align_down, anywhere }
import ./byte_map { ByteMap }
import ./page_index { PageIndex, Window, page_of, ranks_grow }
import ./proofs/alignment {
  buddies_join, one_is_lower_half, runs_nest, starts_smaller_run, bytes_in, first_in_page,
  is_aligned, order_of_size, page_is_in, page_number, page_start, page_touches, pages_are_in_order,
  run_has_halves, run_is_whole_pages, touched_pages_are, whole_pages_are, nth_page, same_page,
}
import ./region { Region, same_word }
import ./zones { Zone, Zones, max_zones }

// A free page has to hold two links.
pub type PageSize = Alignment where it >= 16

// With the smallest pages, a run of this order is the whole address space.
const max_order = 52

pub type Order = Int where 0 <= it <= max_order

// Where a free run keeps its links, and the link that ends a list.
const next_link = 0
const previous_link = 8
const no_run = address_limit

data Links { next: Address, previous: Address }

// A directory's byte is 0, or one of these plus the order of the run that starts at its page.
const free_tag = 0x40
const taken_tag = 0x80

// Or it's one of these, if the page holds part of a permanent block or has been set aside.
const kept_tag = 1
const set_aside_tag = 2

pub type State =
  | withheld   // It hasn't been added, or its run is just being split or joined.
  | kept       // It holds part of a permanent block, so it's never added.
  | set_aside  // `reserve_page` has taken it out of use for good.
  | free
  | taken

pub type FreeLists {
  pub readonly page_size: PageSize,
  pub readonly directory: Area,
  pub readonly index: PageIndex,
  pub readonly zones: Zones,
  // Each of these has an item for each zone.
  pub readonly free_counts: [Size; max_zones] = [0; max_zones],
  heads: [[Address; max_order + 1]; max_zones] = [[no_run; max_order + 1]; max_zones],
  // These say which runs are last, for when a run's own links can't be trusted.
  tails: [[Address; max_order + 1]; max_zones] = [[no_run; max_order + 1]; max_zones],
  filled_orders: [u64; max_zones] = [0; max_zones],  // Bit n is set if a run of order n is free.
  has_set_aside: Bool = false,  // Until it has, adding pages needn't read their tags.
  // These are only for proofs: each byte's state and run, and how many runs have been linked.
  cells: ProofOnly<ByteMap<Cell>> = proof_only(byte_map.filled(Cell { state: :withheld })),
  clock: ProofOnly<Ticks> = proof_only(Ticks {}),
}

pub fn FreeLists.new(
  edit region: Region,
  directory: Area,
  index: PageIndex,
  zones: Zones,
  page_size: PageSize,
) -> FreeLists {
  proved require directory.size() == index.rank(address_limit)
  claim result.is_valid(region) and region.is_same_outside(old region, directory)
  claim result.directory == directory
    and identical(result.index, index)
    and identical(result.zones, zones)
    and result.page_size == page_size
  claim every address: Int { result.state(address) is :withheld }

  region.fill(directory, 0)
  lists = FreeLists { page_size, directory, index, zones }
  proof starts_valid(lists, region)
  lists
}

pub fn FreeLists.free_pages(self) -> Size { @free_counts.sum() }

// Adds the whole pages of an area that aren't set aside, each to its own zone. None of them may
// have been added before.
pub fn FreeLists.add(edit self, edit region: Region, area: Area) {
  proved require @is_valid(region), region.area().contains(area), not area.overlaps(@directory)
  proved require every address: Int {
    if page_is_in(address, @page_size, area.start, area.end) {
      @state(address) is :withheld | :set_aside
    }
  }

  proved require @covers_all(area.start, area.end)
  claim @is_valid(region) and @wrote_only_own(region, old self, old region)
  claim every address: Int {
    @state(address)
        == (if page_is_in(address, @page_size, area.start, area.end) {
          (old self).state(address).once_added()
        } else {
          (old self).state(address)
        })
      and @taken_from(address) == (old self).taken_from(address)
  }

  whole_pages = area.whole_pages(@page_size)
  proof whole_pages_are(area, @page_size, whole_pages)
  pages = whole_pages else return
  var at: Int = pages.start
  while at < pages.end {
    // Each pass adds the pages up to one that's set aside.
    invariant pages.start <= at and is_aligned(at, @page_size)

    // It leaves the lists valid.
    invariant @is_valid(region) and @wrote_only_own(region, old self, old region)
    invariant every address: Int {
      was = (old self).state(address)
      @state(address) == (if pages.has(address) and address < at { was.once_added() } else { was })
        and @taken_from(address) == (old self).taken_from(address)
    }

    end = @first_set_aside(region, Area { start: at, end: pages.end }) else pages.end
    @add_all(edit region, Area { start: at, end })
    at = end + @page_size
  }
}

// Returns the address of the first of these pages that's set aside.
fn FreeLists.first_set_aside(self, region: Region, pages: Area) -> Address? {
  proved require @is_valid(region), @are_listed_pages(region, pages), not pages.is_empty()
  claim every address in pages.start..(result else pages.end) { @state(address) is not :set_aside }
  claim if result is some(page) {
    pages.has(page)
      and is_aligned(page, @page_size)
      and every address in page..page + @page_size { @state(address) is :set_aside }
  }

  if not @has_set_aside { return none }
  pages_before = region.slice(@tags_of(region, pages)).find(set_aside_tag)
  spec count = pages_before else (@tags_end(pages) - @tag_place(pages.start))
  proof tags_show_set_aside(self, region, pages, count)
  pages.start + (try pages_before) * @page_size
}

fn FreeLists.add_all(edit self, edit region: Region, pages: Area) {
  proved require @is_valid(region), @are_listed_pages(region, pages)
  proved require @withholds(pages.start, pages.end), not pages.overlaps(@directory)
  claim @is_valid(region) and @wrote_only_own(region, old self, old region)
  claim @sets_just(old self, pages.start, pages.end, :free)

  var at = pages.start
  while at < pages.end {
    invariant pages.start <= at <= pages.end
    invariant @is_valid(region) and @wrote_only_own(region, old self, old region)
    invariant @sets_just(old self, pages.start, at, :free)

    size = largest_run(at, min(pages.end, @zones.area(@zones.at(at)).end))
    order = Order(size.trailing_zeros() - @page_bits())
    proof order_of_size(size, @page_size, order)
    proof tag_at(self, region, at)
    window = @window_of(at) else panic("only listed pages are added")
    @release(edit region, window, at, order)
    at += size
  }
}

// Returns the size of the largest aligned run that starts at `start` and doesn't pass `end`.
fn largest_run(start: Address, end: Address) -> Size {
  require start < end
  claim result.is_power_of_two() and start % result == 0 and start + result <= end

  1 << min(start.trailing_zeros(), (end - start).bit_width() - 1)
}

// Notes that the pages which an area touches hold a permanent block. They're never to be added.
pub fn FreeLists.keep(edit self, edit region: Region, area: Area) {
  proved require @is_valid(region),
    every address: Int {
      if page_touches(address, @page_size, area) {
        @covers(address) and @state(address) is :withheld | :kept
      }
    }

  claim @is_valid(region)
    and @has_same_runs(old self)
    and region.is_same_outside(old region, @directory)
  claim every address: Int {
    @state(address)
      == if page_touches(address, @page_size, area) { :kept } else { (old self).state(address) }
  }

  region.fill(@tags_of(region, area), kept_tag)
  spec cell = kept_cell(area, @page_size)
  @cells = proof_only(@cells.painted(cell.start, cell.end, cell))
  proof keeping_is_valid(old self, old region, self, region, area)
}

// Whether an area is in the region, and touches only pages that are kept.
pub fn FreeLists.keeps_all(self, region: Region, area: Area) -> Bool {
  proved require @is_valid(region)
  claim result
    == (region.area().contains(area)
      and not area.is_empty()
      and every address in area.start..area.end { @state(address) is :kept })

  region.area().contains(area)
    and not area.is_empty()
    and not @has_page(region, area, is_kept: false)
}

// Whether an area touches a page that's kept, or else one that isn't.
pub fn FreeLists.has_page(self, region: Region, area: Area, is_kept: Bool) -> Bool {
  proved require @is_valid(region)
  claim result == any address in area.start..area.end { (@state(address) is :kept) == is_kept }

  tags = region.slice(@tags_of(region, area))
  (first, end) = (page_of(area.start, @page_size), page_of(area.end - 1, @page_size) + 1)

  // A page that has no tag is in a hole, so it isn't kept.
  if not is_kept and tags.size < end - first {
    proof hole_is_withheld(self, region, area)
    return true
  }

  found = tags.find_where(tag => (tag == kept_tag) == is_kept)
  proof if found is some(i) {
    page = @index.page_at(@index.rank(first) + i, first, end)
    tag_at(self, region, first_in_page(area, page, @page_size))
  } else {
    ranks_grow(@index, first, end)
    prove every address in area.start..area.end { (@state(address) is :kept) != is_kept } by {
      touched_pages_are(address, @page_size, area)
      touched_tags_are(self, address, area)
      tag_at(self, region, address)
    }
  }

  found is not none
}

// Returns the state of the page that has an address.
pub fn FreeLists.state_of(self, region: Region, address: Address) -> State {
  proved require @is_valid(region), region.area().has(address)
  claim result == @state(address)

  window = @window_of(address) else return :withheld
  tag = region.byte(@tag_address(window, address))
  if tag == kept_tag { return :kept }
  if tag == set_aside_tag { return :set_aside }
  @run_around(region, window, address)?.state else :withheld
}

// A run that's free or taken.
data Run { start: Address, order: Order, state: State }

// Returns the run that has an address. Only a run's first page is tagged, so this looks at where
// one of each order would start.
fn FreeLists.run_around(self, region: Region, window: Window, address: Address) -> Run? {
  proved require @is_in_window(window, address), @has_right_runs(region)
  claim (result is not none) == (@state(address) is :free | :taken)
  claim if result is some(run) {
    cell = @cells.at(address)
    run.start == cell.start and run.order == cell.order and run.state == cell.state
  }

  claim if result is some(run) { @is_in_window(window, run.start) }

  proof run_at(self, region.area(), address)
  for order in 0..max_order + 1 {
    invariant if @state(address) is :free | :taken { @cells.at(address).order >= order }

    size = @run_size(order)
    start = align_down(address, size)
    proof rounding_stays_in_run(self, region.area(), window, address, start, order)
    if not region.area().has(start) or not window.has(page_of(start, @page_size)) { break }
    proof tag_tells(self, region, start)
    tag = region.byte(@tag_address(window, start))
    if tag == free_tag + order { return Run { start, order, state: :free } }
    if tag == taken_tag + order { return Run { start, order, state: :taken } }
    if size >= region.area().size() { break }
  }

  none
}

// Sets a page aside for good, without writing to it. If it's free, the rest of its run stays free.
// The page may hold anything. `sound` is what the region would be if none of its cells had failed.
pub fn FreeLists.set_aside(
  edit self,
  edit region: Region,
  page: Address,
  sound: ProofOnly<Region>,
) {
  spec end = page + old @page_size
  spec lost = if (old self).state(page) is :free { 1 } else { 0 }
  proved require @is_valid(sound), @can_set_aside(region.area(), page)
  proved require differ_only_in(region, sound, page, end)
  claim @is_valid(region) and @wrote_only_own(region, old self, old region)
  claim @sets_just(old self, page, end, :set_aside)
  claim @counts_more(old self, @zones.zone_of(page), -lost)
  claim every address in page..end { region.at(address) == (old region).at(address) }

  proof if @state(page) is not :free { only_own_bytes_matter(self, sound, region) }
  window = @window_of(page) else panic("only listed pages are set aside")
  if @run_around(region, window, page) is some(run) {
    zone = @zones.at(page)
    proof runs_nest(@page_size, page, 0, run.start, run.order)
    proof if run.start != page { links_precede_page(self, region, sound, page) }
    links = if run.start == page {
      @recover_links(region, zone, page, run.order, sound)
    } else {
      load_links(region, run.start)
    }

    source = Source { whole: run.start, whole_order: run.order, run: page }
    @split(edit region, window, zone, source, 0, links, sound)
    spec uncounted = self
    @free_counts[zone] -= 1
    proof count_is_ignored(uncounted, self, region, 0)
  }

  spec (split, was) = (self, region)
  @set_run(edit region, window, page, 0, :set_aside)
  proof only_tag_changed(split, was, self, region, page)
  spec tagged = self
  @has_set_aside = true
  proof count_is_ignored(tagged, self, region, 0)
  proof counts_stay_right(old self, self, @zones.zone_of(page), -lost, -lost * @page_size)
}

// Returns the links that a free run should have, whatever it holds.
fn FreeLists.recover_links(
  self,
  region: Region,
  zone: Zone,
  run: Address,
  order: Order,
  sound: ProofOnly<Region>,
) -> Links {
  proved require @is_sound_but_for(region, sound, run, order), @zones.zone_of(run) == zone
  claim result.are_of(sound, run)

  proof links_at(self, sound, run, zone, order)
  Links {
    next: @neighbor(region, run, order, next_link, @tails[zone][order], sound),
    previous: @neighbor(region, run, order, previous_link, @heads[zone][order], sound),
  }
}

// Returns where one of a run's links should lead. `list_end` is the list's last run that way.
fn FreeLists.neighbor(
  self,
  region: Region,
  run: Address,
  order: Order,
  link: Int,
  list_end: Address,
  sound: ProofOnly<Region>,
) -> Address {
  proved require @is_sound_but_for(region, sound, run, order),
    link == next_link or link == previous_link
  proved require list_end == no_run or @is_free_run(list_end)
  proved require if list_end == run { sound.word_at(run + link) == no_run }
  claim result == sound.word_at(run + link)

  if list_end == run { return no_run }
  proof other_runs_are_sound(self, region, sound, run, order)
  back_link = if link == next_link { previous_link } else { next_link }

  // The link is believed only if it leads to another free run, which links back.
  if region.try_load_address(run + link) is some(other)
      and other != run
      and @has_free_run(region, other, order)
      and region.load_address(other + back_link) == run {
    proof links_at(self, sound, other, 0, 0)
    return other
  }

  // Otherwise the list is walked from its end, and that stops just short of the run.
  var at = list_end
  loop {
    invariant at != run and (at == no_run or @is_free_run(at))

    proof links_at(self, sound, at, 0, 0)
    nearer = region.load_address(at + back_link)
    if nearer == run { return at }
    at = nearer
  }
}

// Whether the directory says that a free run of this order starts at an address.
fn FreeLists.has_free_run(self, region: Region, address: Address, order: Order) -> Bool {
  proved require @has_right_runs(region)
  claim if result { @has_run(address, order, :free) }

  if not region.area().has(address) or (address & (@page_size - 1)) != 0 { return false }
  window = @window_of(address) else return false
  proof tag_tells(self, region, address)
  region.byte(@tag_address(window, address)) == free_tag + order
}

// Takes a run from a zone, by splitting the smallest free one that has room for it inside the
// bounds.
pub fn FreeLists.take_run(
  edit self,
  edit region: Region,
  zone: Zone,
  order: Order,
  within: Area = anywhere,
) -> Area? {
  proved require @is_valid(region)
  claim @is_valid(region) and @wrote_only_own(region, old self, old region)
  claim if result is some(run) {
    @has_taken(run)
      and run.size() == @page_size << order
      and run.start % run.size() == 0
      and @zones.area(zone).contains(run)
      and within.contains(run)
  }

  claim every address: Int {
    if result is some(run) and run.has(address) {
      (old self).state(address) is :free and @taken_from(address) == run.start
    } else {
      @state(address) == (old self).state(address)
        and @taken_from(address) == (old self).taken_from(address)
    }
  }

  claim if result is none { identical(self, old self) and identical(region, old region) }
  claim if result is some(run) {
    (old self).has_room_at(run.start, zone, order, within)
      and @counts_more(old self, zone, -(1 << order))
  } else {
    every start: Address { not @has_room_at(start, zone, order, within) }
  }

  source = try @find_source(region, zone, order, within)
  Source { whole, run, .. } = source
  window = @window_of(whole) else panic("a free page is listed")
  @split(edit region, window, zone, source, order, load_links(region, whole), proof_only(region))

  spec (split, was) = (self, region)
  @set_run(edit region, window, run, order, :taken)
  proof only_tag_changed(split, was, self, region, run)
  spec tagged = self
  @free_counts[zone] -= 1 << order
  proof count_is_ignored(tagged, self, region, order)
  proof counts_stay_right(old self, self, zone, -(1 << order), -@size_of(order))
  Area.at(run, @run_size(order))
}

// A free run, and where the part that's to be taken from it starts.
data Source { whole: Address, whole_order: Order, run: Address }

// If the bounds take in the whole zone, any run that's large enough will do.
fn FreeLists.find_source(self, region: Region, zone: Zone, order: Order, within: Area) -> Source? {
  proved require @is_stored_in(region)
  claim @is_answer(result, zone, order, within)

  large_enough = @filled_orders[zone] >> order
  proof if large_enough == 0 {
    all_room_is_listed(self, region, zone, order, within)
    no_bit_above(@filled_orders[zone], order)
  }

  if large_enough == 0 { return none }
  if not within.contains(@zones.area(zone)) { return @search(region, zone, order, within) }

  whole_order = Order(order + large_enough.trailing_zeros())
  whole = @heads[zone][whole_order]
  proof {
    prove has_bit(@filled_orders[zone], whole_order)
    links_at(self, region, whole, zone, whole_order)
    run_at(self, region.area(), whole)
    starts_smaller_run(@page_size, whole, whole_order, order)
  }

  Source { whole, whole_order, run: whole }
}

// Walks a zone's lists, starting with the smallest runs that are large enough.
fn FreeLists.search(self, region: Region, zone: Zone, order: Order, within: Area) -> Source? {
  proved require @is_stored_in(region)
  claim @is_answer(result, zone, order, within)

  if not within.overlaps(@zones.area(zone)) { return none }

  size = @run_size(order)
  request = Request { size, align: size, side: :bottom, bounds: within }
  proof all_room_is_listed(self, region, zone, order, within)
  for whole_order in order..max_order + 1 {
    invariant every start: Address {
      if @has_room_at(start, zone, order, within) { @cells.at(start).order >= whole_order }
    }

    var whole = @heads[zone][whole_order]
    while whole != no_run {
      // Any run of this order that would do is still ahead.
      invariant whole == no_run or @belongs(whole, zone, whole_order)
      invariant every start: Address {
        if @has_room_at(start, zone, order, within) and @cells.at(start).order == whole_order {
          @leads_to(region, whole, @cells.at(start).start)
        }
      }

      proof links_at(self, region, whole, zone, whole_order)
      if request.fit(Area.at(whole, @run_size(whole_order))) is some(place) {
        return Source { whole, whole_order, run: place.start }
      }

      whole = region.load_address(whole + next_link)
    }
  }

  none
}

// Unlinks one part of a free run, and leaves the rest free. As a call, this made taking a page a
// third slower.
inline fn FreeLists.split(
  edit self,
  edit region: Region,
  window: Window,
  zone: Zone,
  source: Source,
  part_order: Order,
  links: Links,
  sound: ProofOnly<Region>,
) {
  proved require @is_in_window(window, source.whole),
    @can_supply(source, zone, part_order, anywhere)
  proved require @is_sound_but_for(region, sound, source.whole, source.whole_order),
    links.are_of(sound, source.whole)
  claim @is_stored_in(region) and @wrote_only_own(region, old self, old region)
  claim @has_split(old self, region.area(), zone, source.run, part_order)
  claim @is_in_window(window, source.run) and @wrote_only_free(region, old region)

  Source { whole, whole_order, run: part } = source
  proof run_at(self, region.area(), whole)
  @unlink(edit region, window, zone, whole, whole_order, links, sound)
  var run = whole
  for half in reverse part_order..whole_order {
    // What's withheld is one run, and on each pass the half that doesn't have the part goes back.
    invariant @has_split(old self, region.area(), zone, run, half) and @is_in_window(window, run)
    invariant @is_stored_in(region) and @wrote_only_own(region, old self, old region)
    invariant @wrote_only_free(region, old region)
    invariant run <= part and part + @size_of(part_order) <= run + @size_of(half)

    proof run_has_halves(run, @page_size, half, half + 1)
    proof stays_in_window(self, window, run, run + @size_of(half))
    upper = run + @run_size(half)
    (kept, spare) = if part < upper { (run, upper) } else { (upper, run) }
    proof runs_nest(@page_size, part, part_order, kept, half)
    proof one_is_lower_half(run, @size_of(half))
    @link(edit region, window, zone, spare, half)
    run = kept
  }
}

// Returns the run that was taken at exactly this address, unless it has been put back.
pub fn FreeLists.taken_run(self, region: Region, address: Address) -> Area? {
  proved require @is_valid(region)
  claim (result is not none) == (@taken_from(address) == address)
  claim if result is some(run) { run.start == address and @has_taken(run) }
  claim if result is some(run) {
    every other in run.start..run.end { @state(other) is :taken }
  }

  window = try @window_of(address)
  Area.at(address, @run_size(try @taken_order(region, window, address)))
}

// Returns false, and changes nothing, if no taken run starts at the address.
pub fn FreeLists.put_back(edit self, edit region: Region, address: Address) -> Bool {
  proved require @is_valid(region)
  claim @is_valid(region) and @wrote_only_own(region, old self, old region)
  claim result == ((old self).taken_from(address) == address)
  claim result or (identical(self, old self) and identical(region, old region))
  claim every other: Int {
    if (old self).taken_from(other) == address {
      result and @state(other) is :free
    } else {
      @state(other) == (old self).state(other)
        and @taken_from(other) == (old self).taken_from(other)
    }
  }

  proof run_at(self, region.area(), address)
  window = @window_of(address) else return false
  order = @taken_order(region, window, address) else return false
  @set_run(edit region, window, address, order, :withheld)
  proof only_tag_changed(old self, old region, self, region, address)
  @release(edit region, window, address, order)
  true
}

fn FreeLists.taken_order(self, region: Region, window: Window, address: Address) -> Order? {
  proved require @is_in_window(window, address)
  proved require @has_right_runs(region)
  claim (result is not none) == (@taken_from(address) == address)
  claim if result is some(order) { @has_run(address, order, :taken) }

  proof if @taken_from(address) == address {
    run_is_whole_pages(address, @page_size, @cells.at(address).order)
  }

  if not region.area().has(address) or (address & (@page_size - 1)) != 0 { return none }
  proof tag_tells(self, region, address)
  tag = Int(region.byte(@tag_address(window, address)))
  if tag >= taken_tag { tag - taken_tag } else { none }
}

// Frees a run, and joins it to its buddy for as long as that's free, whole and in the same zone.
fn FreeLists.release(
  edit self,
  edit region: Region,
  window: Window,
  start: Address,
  first_order: Order,
) {
  spec end = start + (old self).size_of(first_order)
  proved require @is_in_window(window, start)
  proved require @is_valid(region),
    @can_hold(region.area(), start, first_order),
    @withholds(start, end)
  claim @is_valid(region) and @wrote_only_own(region, old self, old region)
  claim @sets_just(old self, start, end, :free)

  zone = @zones.at(start)
  @free_counts[zone] += 1 << first_order
  proof count_is_ignored(old self, self, region, first_order)
  var run = start, order = first_order
  loop {
    decreases max_order - order
    invariant 0 <= order <= max_order and 0 <= run <= start and end <= run + @size_of(order)

    // The lists stay sound, and lack only the run that's growing.
    invariant @is_stored_in(region) and @wrote_only_own(region, old self, old region)
    invariant @sets_just(old self, run, run + @size_of(order), :withheld)
    invariant every address in run..run + @size_of(order) {
      start <= address < end or (old self).state(address) is :free
    }

    // The run stays in its zone, whose count already has the freed pages and still has the buddies.
    invariant @zones.zone_of(run) == zone and @counts_more(old self, zone, 1 << first_order)

    buddy = @free_buddy(region, window, zone, run, order) else break
    @unlink(edit region, window, zone, buddy, order, load_links(region, buddy), proof_only(region))
    run = min(run, buddy)
    order += 1
  }

  @link(edit region, window, zone, run, order)
  proof counts_stay_right(old self, self, zone, 1 << first_order, @size_of(first_order))
}

// Returns the free run that this one can join, if there is one.
fn FreeLists.free_buddy(
  self,
  region: Region,
  window: Window,
  zone: Zone,
  run: Address,
  order: Order,
) -> Address? {
  proved require @is_in_window(window, run), @zones.zone_of(run) == zone
  proved require @has_right_runs(region), @can_hold(region.area(), run, order)
  claim if result is some(buddy) {
    (buddy == run + @size_of(order) or buddy == run - @size_of(order))
      and @belongs(buddy, zone, order)
      and @is_in_window(window, buddy)
      and order < max_order
      and @size_of(order + 1) == 2 * @size_of(order)
      and @can_hold(region.area(), min(run, buddy), order + 1)
  } else {
    not @has_free_buddy(run, order)
  }

  size = @run_size(order)
  buddy = run ^ size
  proof {
    buddies_join(run, @page_size, order, size)
    one_is_lower_half(min(run, buddy), size)
    run_at(self, region.area(), buddy)
    prove @has_free_buddy(run, order) == @belongs(buddy, zone, order)
    if @belongs(buddy, zone, order) {
      stays_in_window(self, window, min(run, buddy), max(run, buddy))
    }
  }

  if not region.area().has(buddy) or not @zones.area(zone).has(buddy) { return none }
  if not window.has(page_of(buddy, @page_size)) { return none }
  proof tag_tells(self, region, buddy)
  if region.byte(@tag_address(window, buddy)) != free_tag + order { return none }
  proof run_has_halves(run, @page_size, order, order + 1)
  buddy
}

fn FreeLists.link(
  edit self,
  edit region: Region,
  window: Window,
  zone: Zone,
  run: Address,
  order: Order,
) {
  spec end = run + (old self).size_of(order)
  proved require @is_in_window(window, run), @zones.zone_of(run) == zone
  proved require @is_stored_in(region), @can_hold(region.area(), run, order), @withholds(run, end)
  proved require not @has_free_buddy(run, order)
  claim @is_stored_in(region) and @wrote_only_own(region, old self, old region)
  claim @changes_just(old self, run, end, :free)
  claim @gains(old self, zone, end - run) and @free_counts == old @free_counts

  proof links_at(self, region, run, zone, order)
  proof links_are_apart(self, region.area(), @heads[zone][order])
  next = @heads[zone][order]
  region.store_address(run + next_link, next)
  region.store_address(run + previous_link, no_run)
  if next == no_run {
    @tails[zone][order] = run
  } else {
    region.store_address(next + previous_link, run)
  }

  @set_head(zone, order, run)

  @set_run(edit region, window, run, order, :free)
  spec tagged = self
  @clock = proof_only(Ticks { now: @clock.now + 1 })
  proof {
    runs_unchanged(tagged, region, self, region)
    pushing_keeps_links(old self, old region, self, region, run, order)
  }
}

fn load_links(region: Region, run: Address) -> Links {
  claim result.are_of(region, run)

  Links {
    next: region.load_address(run + next_link),
    previous: region.load_address(run + previous_link),
  }
}

// Takes a run out of its list. It's given the run's links, and reads none of the run's own bytes.
fn FreeLists.unlink(
  edit self,
  edit region: Region,
  window: Window,
  zone: Zone,
  run: Address,
  order: Order,
  links: Links,
  sound: ProofOnly<Region>,
) {
  spec end = run + (old self).size_of(order)
  proved require @is_in_window(window, run), @zones.zone_of(run) == zone
  proved require @is_sound_but_for(region, sound, run, order), links.are_of(sound, run)
  claim @is_stored_in(region) and @wrote_only_own(region, old self, old region)
  claim @changes_just(old self, run, end, :withheld) and @wrote_only_free(region, old region)
  claim @gains(old self, zone, run - end) and @free_counts == old @free_counts

  Links { next, previous } = links
  proof {
    other_runs_are_sound(self, region, sound, run, order)
    links_at(self, sound, run, zone, order)
    run_at(self, region.area(), run)
    links_are_apart(self, region.area(), next)
    links_are_apart(self, region.area(), previous)
  }

  if next == no_run {
    @tails[zone][order] = previous
  } else {
    region.store_address(next + previous_link, previous)
  }

  if previous == no_run {
    @set_head(zone, order, next)
  } else {
    region.store_address(previous + next_link, next)
  }

  @set_run(edit region, window, run, order, :withheld)

  proof removing_keeps_links(old self, sound, self, region, run, order)
}

fn FreeLists.set_head(edit self, zone: Zone, order: Order, head: Address) {
  claim @has_new_head(old self, zone, order, head)
  claim identical(self, FreeLists { ..old self, heads: @heads, filled_orders: @filled_orders })

  @heads[zone][order] = head
  if head == no_run {
    @filled_orders[zone] &= ~(u64(1) << order)
  } else {
    @filled_orders[zone] |= u64(1) << order
  }
}

// Records a run's new state in the directory.
fn FreeLists.set_run(
  edit self,
  edit region: Region,
  window: Window,
  run: Address,
  order: Order,
  state: State,
) {
  spec size = (old self).size_of(order)
  spec cell = Cell { state, start: run, end: run + size, order, age: (old @clock).now }
  proved require @is_in_window(window, run)
  proved require @has_right_runs(region), @can_set(region.area(), run, order), state is not :kept
  proved require if state is :free { not @has_free_buddy(run, order) }
  proved require if state is :set_aside { order == 0 }
  claim identical(self, FreeLists {
    ..old self,
    cells: proof_only((old @cells).painted(run, run + size, cell)),
  })

  claim @has_right_runs(region) and region.is_same_outside(old region, @directory)
  claim @gains(
    old self,
    @zones.zone_of(run),
    (if state is :free { size } else { 0 })
      - (if (old self).state(run) is :free { size } else { 0 }),
  )

  claim every at: Int {
    if at + 8 <= @directory.start or @directory.end <= at {
      region.word_at(at) == (old region).word_at(at)
    }
  }

  claim @has_same_other_runs(old self, run)

  proof counts_change(self, cell, @state(run) is :free)
  region.byte(@tag_address(window, run)) = match state {
    :free => u8(free_tag + order)
    :taken => u8(taken_tag + order)
    :set_aside => set_aside_tag
    else => 0
  }

  @cells = proof_only(@cells.painted(run, run + size, cell))
  proof runs_stay_sound(old self, self, region.area(), cell)
  proof runs_stay_joined(old self, self, cell)
  proof tags_stay_right(old self, old region, self, region, cell)
}

fn FreeLists.window_of(self, address: Address) -> Window? {
  claim (result is not none) == @covers(address)
  claim if result is some(window) { @is_in_window(window, address) }

  @index.find(page_of(address, @page_size))
}

fn FreeLists.tag_address(self, window: Window, page: Address) -> Int {
  proved require @is_in_window(window, page)
  claim result == @tag_place(page)

  @directory.start + window.place_of(page_of(page, @page_size))
}

// Returns the part of the directory that's about the pages which an area touches.
fn FreeLists.tags_of(self, region: Region, area: Area) -> Area {
  require region.area().contains(area), not area.is_empty()
  claim result.start == @tag_place(area.start) and result.end == @tags_end(area)

  start = @directory.start + @index.count_below(page_of(area.start, @page_size))
  end = @directory.start + @index.count_below(page_of(area.end - 1, @page_size) + 1)
  Area { start, end }
}

fn FreeLists.page_bits(self) -> Int { @page_size.trailing_zeros() }

fn FreeLists.run_size(self, order: Order) -> Size {
  claim result == @size_of(order)

  @page_size << order
}

// The claims above are written in terms of these, which are never compiled.

pub spec fn FreeLists.state(self, address: Int) -> State { @cells.at(address).state }

// What `add` makes of a page.
pub spec fn State.once_added(self) -> State {
  if self is :set_aside { :set_aside } else { :free }
}

// Whether the page that has an address has a byte in the directory.
pub spec fn FreeLists.covers(self, address: Int) -> Bool {
  @index.lists(page_number(address, @page_size))
}

pub spec fn FreeLists.covers_all(self, start: Int, end: Int) -> Bool {
  every address in start..end { @covers(address) }
}

spec fn FreeLists.are_listed_pages(self, region: Region, area: Area) -> Bool {
  region.area().contains(area)
    and is_aligned(area.start, @page_size)
    and is_aligned(area.end, @page_size)
    and @covers_all(area.start, area.end)
}

pub spec fn FreeLists.can_set_aside(self, bounds: Area, page: Int) -> Bool {
  @can_hold(bounds, page, 0) and (@state(page) is :free or @withholds(page, page + @page_size))
}

spec fn FreeLists.is_in_window(self, window: Window, address: Int) -> Bool {
  @index.has_window(window) and window.start <= page_number(address, @page_size) < window.end
}

// Whether the directory and the links say just what `cells` does.
spec fn FreeLists.is_stored_in(self, region: Region) -> Bool {
  @has_right_runs(region) and @has_right_links(region)
}

// Whether they would in `sound`, from which the region differs only inside one free run.
spec fn FreeLists.is_sound_but_for(
  self,
  region: Region,
  sound: Region,
  run: Int,
  order: Order,
) -> Bool {
  @is_stored_in(sound)
    and @has_run(run, order, :free)
    and differ_only_in(region, sound, run, run + @size_of(order))
}

spec fn differ_only_in(region: Region, other: Region, start: Int, end: Int) -> Bool {
  region.area() == other.area() and every address: Address {
    start <= address < end or region.at(address) == other.at(address)
  }
}

pub spec fn FreeLists.is_valid(self, region: Region) -> Bool {
  @is_stored_in(region)
    and @has_right_counts()
    and (@has_set_aside or every address: Int { @state(address) is not :set_aside })
}

// Whether a zone has an aligned run of free pages here that's inside the bounds, however those
// pages are grouped in the lists.
pub spec fn FreeLists.has_room_at(
  self,
  start: Int,
  zone: Zone,
  order: Order,
  within: Area,
) -> Bool {
  end = start + @size_of(order)
  is_aligned(start, @size_of(order))
    and max(within.start, @zones.area(zone).start) <= start
    and end <= min(within.end, @zones.area(zone).end)
    and every address in start..end { @state(address) is :free }
}

// Whether an area is exactly one run that has been taken.
pub spec fn FreeLists.has_taken(self, area: Area) -> Bool {
  cell = @cells.at(area.start)
  cell.state is :taken and cell.start == area.start and cell.end == area.end
}

// Whether start..end has a new state, and nothing else has changed but how free pages are grouped.
spec fn FreeLists.sets_just(self, before: FreeLists, start: Int, end: Int, state: State) -> Bool {
  every address: Int {
    if start <= address < end {
      @state(address) == state
    } else {
      @state(address) == before.state(address)
        and (@state(address) is :free or @cells.at(address) == before.cells.at(address))
    }
  }
}

pub spec fn FreeLists.has_same_runs(self, before: FreeLists) -> Bool {
  @page_size == before.page_size
    and @directory == before.directory
    and identical(@index, before.index)
    and identical(@zones, before.zones)
    and @free_counts == before.free_counts
    and every address: Int {
      (@state(address) is :free) == (before.state(address) is :free)
        and (@state(address) is :set_aside) == (before.state(address) is :set_aside)
        and @taken_from(address) == before.taken_from(address)
    }
}

// Where the taken run that has an address starts.
pub spec fn FreeLists.taken_from(self, address: Int) -> Int? {
  if @state(address) is :taken { @cells.at(address).start } else { none }
}

// Whether a change wrote only the directory, and bytes that were free before it or are after it.
pub spec fn FreeLists.wrote_only_own(self, region: Region, before: FreeLists, was: Region) -> Bool {
  @page_size == before.page_size
    and @directory == before.directory
    and identical(@index, before.index)
    and identical(@zones, before.zones)
    and region.area() == was.area()
    and every address: Address {
      region.at(address) == was.at(address)
        or @directory.has(address)
        or @state(address) is :free
        or before.state(address) is :free
    }
}

// Whether it wrote only the directory, and bytes that are still free.
spec fn FreeLists.wrote_only_free(self, region: Region, was: Region) -> Bool {
  every address: Address {
    region.at(address) == was.at(address) or @directory.has(address) or @state(address) is :free
  }
}

// Whether start..end has a new state, and every other byte is in the run that it was in.
spec fn FreeLists.changes_just(
  self,
  before: FreeLists,
  start: Int,
  end: Int,
  state: State,
) -> Bool {
  every address: Int {
    if start <= address < end {
      @state(address) == state
    } else {
      @cells.at(address) == before.cells.at(address)
    }
  }
}

pub spec fn FreeLists.free_bytes(self) -> Int { free_below(@cells, address_limit) }

pub spec fn FreeLists.free_bytes_in(self, zone: Zone) -> Int {
  free_below(@cells, @zones.area(zone).end) - free_below(@cells, @zones.area(zone).start)
}

// A zone that has a free byte has room for a page, and counts at least one.
pub proof fn free_byte_is_room(lists: FreeLists, region: Region, address: Int) {
  require lists.is_valid(region), lists.state(address) is :free
  require Int.min_value() <= address <= Int.max_value()

  spec zone = lists.zones.zone_of(address)
  claim lists.free_counts[zone] > 0
  claim any start: Address { lists.has_room_at(start, zone, 0, anywhere) }

  cell = lists.cells.at(address)
  run_at(lists, region.area(), address)
  prove lists.has_room_at(cell.start, zone, 0, anywhere)
  free_byte_counts(lists.cells, address, lists.zones.area(zone).start, lists.zones.area(zone).end)
}

pub proof fn only_free_bytes_count(lists: FreeLists, region: Region) {
  require lists.is_valid(region)
  claim if every address: Int { lists.state(address) is not :free } {
    every zone: Zone { lists.free_counts[zone] == 0 }
  } by {
    prove every end: Address { free_below(lists.cells, end) == 0 }
  }
}

// A listed page lies in one zone, so only the region's edge or the directory can keep it from being
// a run.
pub proof fn page_is_listed(lists: FreeLists, region: Region, page: Address) {
  require lists.is_valid(region), lists.zones.are_whole_pages(lists.page_size)
  require is_aligned(page, lists.page_size), lists.covers(page), region.area().has(page)

  spec end = page + lists.page_size
  claim if end <= region.area().end
      and (every address in page..end { not lists.directory.has(address) }) {
    lists.can_hold(region.area(), page, 0)
  }

  tag_at(lists, region, page)
  prove is_aligned(lists.zones.area(lists.zones.zone_of(page)).end, lists.page_size)
}

// All of a page's bytes are in one state, and a page that's free or taken is wholly in the region.
pub proof fn page_has_one_state(lists: FreeLists, region: Region, address: Address) {
  require lists.is_valid(region), region.area().has(address)

  spec page = page_start(address, lists.page_size)
  spec cell = lists.cells.at(address)
  claim if cell.is_in_run() { lists.can_hold(region.area(), page, 0) }
  claim every other in page..page + lists.page_size {
    if region.area().has(other) { lists.state(other) == lists.state(address) }
  }

  page_is_in_run(lists, region.area(), address)
  prove every other in page..page + lists.page_size {
    if region.area().has(other) { lists.state(other) == lists.state(address) }
  } by {
    same_page(address, other, lists.page_size)
  }
}

// The lists depend on no part of the region but the directory and the free pages.
pub proof fn only_own_bytes_matter(lists: FreeLists, before: Region, after: Region) {
  require lists.is_valid(before), after.is_same_in(before, lists.directory)
  require every address: Address {
    if lists.state(address) is :free { after.at(address) == before.at(address) }
  }

  claim lists.is_valid(after)

  links_unchanged(lists, before, lists, after)
}
