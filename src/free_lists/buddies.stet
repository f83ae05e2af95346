// Splitting a run into halves, and joining it to its other half, which is called its buddy.
part of free_lists

// Frees all but one part of a run that has just been unlinked. As a call, this made taking a page a
// third slower.
inline fn FreeLists.split(
  edit self,
  edit region: Region,
  window: Window,
  zone: Zone,
  source: Source,
  part_order: Order,
) {
  proved require @is_stored_in(region), @is_in_window(window, source.whole)
  proved require @can_split(region.area(), zone, source, part_order)
  claim @is_stored_in(region) and @wrote_only_own(region, old self, old region)
  claim @has_freed_around(old self, region.area(), zone, source, source.run, part_order)
  claim @is_in_window(window, source.run) and @wrote_only_free(region, old region)

  Source { whole, whole_order, run: part } = source
  var run = whole
  for half in reverse part_order..whole_order {
    // What's withheld is one run, and on each pass the half that doesn't have the part goes back.
    invariant @has_freed_around(old self, region.area(), zone, source, run, half)
    invariant @is_stored_in(region) and @wrote_only_own(region, old self, old region)
    invariant @is_in_window(window, run) and @wrote_only_free(region, old region)
    invariant run <= part and part + @size_of(part_order) <= run + @size_of(half)

    proof run_has_halves(run, @page_size, half, half + 1)
    proof stays_in_window(self, window, run, run + @size_of(half))
    upper = run + @run_size(half)
    (kept, spare) = if part < upper { (run, upper) } else { (upper, run) }
    proof runs_nest(@page_size, part, part_order, kept, half)
    proof one_is_lower_half(run, @size_of(half))
    @link(edit region, window, zone, spare, half)
    run = kept
  }
}

// Frees a run, and joins it to its buddy for as long as that's free, whole and in the same zone.
fn FreeLists.release(
  edit self,
  edit region: Region,
  window: Window,
  start: Address,
  first_order: Order,
) {
  spec end = start + (old self).size_of(first_order)
  proved require @is_in_window(window, start)
  proved require @is_valid(region),
    @can_hold(region.area(), start, first_order),
    @withholds(start, end)
  claim @is_valid(region) and @wrote_only_own(region, old self, old region)
  claim @sets_just(old self, start, end, :free)

  zone = @zones.at(start)
  @free_counts[zone] += 1 << first_order

  // The count is ahead of the lists until the run is linked, and by just the run's own pages.
  proof {
    only_summaries_changed(old self, self, region)
    pages_in_run(@page_size, first_order)
  }

  var run = start, order = first_order
  loop {
    decreases max_order - order
    invariant 0 <= order <= max_order and 0 <= run <= start and end <= run + @size_of(order)

    // The lists stay sound, and lack only the run that's growing.
    invariant @is_stored_in(region) and @wrote_only_own(region, old self, old region)
    invariant @sets_just(old self, run, run + @size_of(order), :withheld)
    invariant every address in run..run + @size_of(order) {
      start <= address < end or (old self).state(address) is :free
    }

    // The run stays in its zone, whose count already has the freed pages and still has the buddies.
    invariant @zones.zone_of(run) == zone and @counts_more(old self, zone, 1 << first_order)

    buddy = @free_buddy(region, window, zone, run, order) else break
    @unlink(edit region, window, zone, buddy, order)
    run = min(run, buddy)
    order += 1
  }

  @link(edit region, window, zone, run, order)
  proof counts_stay_right(old self, self, zone, 1 << first_order, @size_of(first_order))
}

// Returns the free run that this one can join, if there is one.
fn FreeLists.free_buddy(
  self,
  region: Region,
  window: Window,
  zone: Zone,
  run: Address,
  order: Order,
) -> Address? {
  proved require @is_in_window(window, run), @zones.zone_of(run) == zone
  proved require @has_right_runs(region), @can_hold(region.area(), run, order)
  claim if result is some(buddy) {
    (buddy == run + @size_of(order) or buddy == run - @size_of(order))
      and @belongs(buddy, zone, order)
      and @is_in_window(window, buddy)
      and order < max_order
      and @size_of(order + 1) == 2 * @size_of(order)
      and @can_hold(region.area(), min(run, buddy), order + 1)
  } else {
    not @has_free_buddy(run, order)
  }

  size = @run_size(order)
  buddy = run ^ size
  proof {
    buddies_join(run, @page_size, order, size)
    one_is_lower_half(min(run, buddy), size)
    run_at(self, region.area(), buddy)
    prove @has_free_buddy(run, order) == @belongs(buddy, zone, order)
    if @belongs(buddy, zone, order) {
      stays_in_window(self, window, min(run, buddy), max(run, buddy))
    }
  }

  if not region.area().has(buddy) or not @zones.area(zone).has(buddy) { return none }
  if not window.has(page_of(buddy, @page_size)) { return none }
  if @read_tag(region, window, buddy) != tag_for(:free, order) { return none }
  proof run_has_halves(run, @page_size, order, order + 1)
  buddy
}
