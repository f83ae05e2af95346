// A buddy allocator whose lists are threaded through the free pages themselves.
//
// A run of order n is 2^n pages in one zone, at an address that's a multiple of its size. Each zone
// has a doubly linked list for each order of its free runs, with the links at the start of each
// run. A directory has one byte for each page that the index lists, which says whether a run starts
// there. It can't be in the pages, since what the kernel writes to one that it has taken could look
// like anything.

// This file has the calls that change which pages are free. These have the steps that they take.
part free_lists/tags, free_lists/lists, free_lists/buddies, free_lists/repair

// The terms that the claims are written in, and the lemmas that prove them.
part specs/free_lists, proofs/links, proofs/runs, proofs/search

import ./area { Address, Alignment, Area, Request, address_limit, align_down, anywhere }
import ./byte_map { ByteMap }
import ./page_index { PageIndex, Window, page_of, ranks_grow }
import ./proofs/alignment {
  buddies_join, one_is_lower_half, runs_nest, starts_smaller_run, bytes_in, first_in_page,
  is_aligned, order_of_size, page_is_in, page_number, page_start, page_touches, pages_are_in_order,
  run_has_halves, run_is_whole_pages, touched_pages_are, whole_pages_are, nth_page, same_page,
  pages_in_run,
}
import ./region { Region, same_word }
import ./zones { Zone, Zones, max_zones }

// A free page has to hold two links.
pub type PageSize = Alignment where it >= 16

// With the smallest pages, a run of this order is the whole address space.
const max_order = 52

pub type Order = Int where 0 <= it <= max_order

pub type State =
  | withheld   // It hasn't been added, or its run is just being split or joined.
  | kept       // It holds part of a permanent block, so it's never added.
  | set_aside  // `reserve_page` has taken it out of use for good.
  | free
  | taken

pub type FreeLists {
  pub readonly page_size: PageSize,
  pub readonly directory: Area,
  pub readonly index: PageIndex,
  pub readonly zones: Zones,
  // Each of these has an item for each zone.
  pub readonly free_counts: [Size; max_zones] = [0; max_zones],
  heads: [[Address; max_order + 1]; max_zones] = [[no_run; max_order + 1]; max_zones],
  // These say which runs are last, for when a run's own links can't be trusted.
  tails: [[Address; max_order + 1]; max_zones] = [[no_run; max_order + 1]; max_zones],
  filled_orders: [u64; max_zones] = [0; max_zones],  // Bit n is set if a run of order n is free.
  has_set_aside: Bool = false,  // Until it has, adding pages needn't read their tags.
  // These are only for proofs: each byte's state and run, and how many runs have been linked.
  cells: ProofOnly<ByteMap<Cell>> = proof_only(byte_map.filled(Cell { state: :withheld })),
  clock: ProofOnly<Ticks> = proof_only(Ticks {}),
}

pub fn FreeLists.new(
  edit region: Region,
  directory: Area,
  index: PageIndex,
  zones: Zones,
  page_size: PageSize,
) -> FreeLists {
  proved require directory.size() == index.rank(address_limit)
  claim result.is_valid(region) and region.is_same_outside(old region, directory)
  claim result.directory == directory
    and identical(result.index, index)
    and identical(result.zones, zones)
    and result.page_size == page_size
  claim every address: Int { result.state(address) is :withheld }

  region.fill(directory, 0)
  lists = FreeLists { page_size, directory, index, zones }
  proof starts_valid(lists, region)
  lists
}

pub fn FreeLists.free_pages(self) -> Size { @free_counts.sum() }

// Adds the whole pages of an area that aren't set aside, each to its own zone. None of them may
// have been added before.
pub fn FreeLists.add(edit self, edit region: Region, area: Area) {
  proved require @is_valid(region), region.area().contains(area), not area.overlaps(@directory)
  proved require every address: Int {
    if page_is_in(address, @page_size, area.start, area.end) {
      @state(address) is :withheld | :set_aside
    }
  }

  proved require @covers_all(area.start, area.end)
  claim @is_valid(region) and @wrote_only_own(region, old self, old region)
  claim every address: Int {
    @state(address)
        == (if page_is_in(address, @page_size, area.start, area.end) {
          (old self).state(address).once_added()
        } else {
          (old self).state(address)
        })
      and @taken_from(address) == (old self).taken_from(address)
  }

  whole_pages = area.whole_pages(@page_size)
  proof whole_pages_are(area, @page_size, whole_pages)
  pages = whole_pages else return
  var at: Int = pages.start
  while at < pages.end {
    // Each pass adds the pages up to one that's set aside.
    invariant pages.start <= at and is_aligned(at, @page_size)

    // It leaves the lists valid.
    invariant @is_valid(region) and @wrote_only_own(region, old self, old region)
    invariant every address: Int {
      was = (old self).state(address)
      @state(address) == (if pages.has(address) and address < at { was.once_added() } else { was })
        and @taken_from(address) == (old self).taken_from(address)
    }

    end = @first_set_aside(region, Area { start: at, end: pages.end }) else pages.end
    @add_all(edit region, Area { start: at, end })
    at = end + @page_size
  }
}

fn FreeLists.add_all(edit self, edit region: Region, pages: Area) {
  proved require @is_valid(region), @are_listed_pages(region, pages)
  proved require @withholds(pages.start, pages.end), not pages.overlaps(@directory)
  claim @is_valid(region) and @wrote_only_own(region, old self, old region)
  claim @sets_just(old self, pages.start, pages.end, :free)

  var at = pages.start
  while at < pages.end {
    invariant pages.start <= at <= pages.end
    invariant @is_valid(region) and @wrote_only_own(region, old self, old region)
    invariant @sets_just(old self, pages.start, at, :free)

    size = largest_run(at, min(pages.end, @zones.area(@zones.at(at)).end))
    order = Order(size.trailing_zeros() - @page_bits())
    proof order_of_size(size, @page_size, order)
    proof tag_at(self, region, at)
    window = @window_of(at) else panic("only listed pages are added")
    @release(edit region, window, at, order)
    at += size
  }
}

// Returns the size of the largest aligned run that starts at `start` and doesn't pass `end`.
fn largest_run(start: Address, end: Address) -> Size {
  require start < end
  claim result.is_power_of_two() and start % result == 0 and start + result <= end

  1 << min(start.trailing_zeros(), (end - start).bit_width() - 1)
}

// Takes a run from a zone, by splitting the smallest free one that has room for it inside the
// bounds.
pub fn FreeLists.take_run(
  edit self,
  edit region: Region,
  zone: Zone,
  order: Order,
  within: Area = anywhere,
) -> Area? {
  proved require @is_valid(region)
  claim @is_valid(region) and @wrote_only_own(region, old self, old region)
  claim if result is some(run) {
    @has_taken(run)
      and run.size() == @page_size << order
      and run.start % run.size() == 0
      and @zones.area(zone).contains(run)
      and within.contains(run)
  }

  claim every address: Int {
    if result is some(run) and run.has(address) {
      (old self).state(address) is :free and @taken_from(address) == run.start
    } else {
      @state(address) == (old self).state(address)
        and @taken_from(address) == (old self).taken_from(address)
    }
  }

  claim if result is none { identical(self, old self) and identical(region, old region) }
  claim if result is some(run) {
    (old self).has_room_at(run.start, zone, order, within)
      and @counts_more(old self, zone, -(1 << order))
  } else {
    every start: Address { not @has_room_at(start, zone, order, within) }
  }

  source = try @find_source(region, zone, order, within)
  Source { whole, whole_order, run } = source
  window = @window_of(whole) else panic("a free page is listed")
  proof run_at(self, region.area(), whole)
  @unlink(edit region, window, zone, whole, whole_order)
  @split(edit region, window, zone, source, order)

  spec (split, was) = (self, region)
  @set_run(edit region, window, run, order, :taken)
  proof only_tag_changed(split, was, self, region, run)
  spec tagged = self
  @free_counts[zone] -= 1 << order
  proof only_summaries_changed(tagged, self, region)
  proof pages_in_run(@page_size, order)
  proof counts_stay_right(old self, self, zone, -(1 << order), -@size_of(order))
  Area.at(run, @run_size(order))
}

// Returns the run that was taken at exactly this address, unless it has been put back.
pub fn FreeLists.taken_run(self, region: Region, address: Address) -> Area? {
  proved require @is_valid(region)
  claim (result is not none) == (@taken_from(address) == address)
  claim if result is some(run) { run.start == address and @has_taken(run) }
  claim if result is some(run) {
    every other in run.start..run.end { @state(other) is :taken }
  }

  window = try @window_of(address)
  Area.at(address, @run_size(try @taken_order(region, window, address)))
}

// Returns false, and changes nothing, if no taken run starts at the address.
pub fn FreeLists.put_back(edit self, edit region: Region, address: Address) -> Bool {
  proved require @is_valid(region)
  claim @is_valid(region) and @wrote_only_own(region, old self, old region)
  claim result == ((old self).taken_from(address) == address)
  claim result or (identical(self, old self) and identical(region, old region))
  claim every other: Int {
    if (old self).taken_from(other) == address {
      result and @state(other) is :free
    } else {
      @state(other) == (old self).state(other)
        and @taken_from(other) == (old self).taken_from(other)
    }
  }

  proof run_at(self, region.area(), address)
  window = @window_of(address) else return false
  order = @taken_order(region, window, address) else return false
  @set_run(edit region, window, address, order, :withheld)
  proof only_tag_changed(old self, old region, self, region, address)
  @release(edit region, window, address, order)
  true
}

// Sets a page aside for good, without writing to it. If it's free, the rest of its run stays free.
// The page may hold anything. `sound` is what the region would be if none of its cells had failed.
pub fn FreeLists.set_aside(
  edit self,
  edit region: Region,
  page: Address,
  sound: ProofOnly<Region>,
) {
  spec end = page + old @page_size
  spec lost = if (old self).state(page) is :free { 1 } else { 0 }
  proved require @is_valid(sound), @can_set_aside(region.area(), page)
  proved require differ_only_in(region, sound, page, end)
  claim @is_valid(region) and @wrote_only_own(region, old self, old region)
  claim @sets_just(old self, page, end, :set_aside)
  claim @counts_more(old self, @zones.zone_of(page), -lost)
  claim every address in page..end { region.at(address) == (old region).at(address) }

  proof if @state(page) is not :free { only_own_bytes_matter(self, sound, region) }
  window = @window_of(page) else panic("only listed pages are set aside")
  if @run_around(region, window, page) is some(run) {
    zone = @zones.at(page)
    proof run_at(self, region.area(), page)
    proof runs_nest(@page_size, page, 0, run.start, run.order)
    links = @recover_links(region, zone, run, page, sound)
    @unlink_given(edit region, window, zone, run.start, run.order, links, sound)
    source = Source { whole: run.start, whole_order: run.order, run: page }
    @split(edit region, window, zone, source, 0)
    spec uncounted = self
    @free_counts[zone] -= 1
    proof only_summaries_changed(uncounted, self, region)
  }

  spec (split, was) = (self, region)
  @set_run(edit region, window, page, 0, :set_aside)
  proof only_tag_changed(split, was, self, region, page)
  spec tagged = self
  @has_set_aside = true
  proof only_summaries_changed(tagged, self, region)
  proof counts_stay_right(old self, self, @zones.zone_of(page), -lost, -lost * @page_size)
}

fn FreeLists.page_bits(self) -> Int { @page_size.trailing_zeros() }

fn FreeLists.run_size(self, order: Order) -> Size {
  claim result == @size_of(order)

  @page_size << order
}
