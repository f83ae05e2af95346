// The lists of free runs: linking, unlinking and searching them.
part of free_lists

// Where a free run keeps its links, and the link that ends a list.
const next_link = 0
const previous_link = 8
const no_run = address_limit

data Links { next: Address, previous: Address }

fn FreeLists.link(
  edit self,
  edit region: Region,
  window: Window,
  zone: Zone,
  run: Address,
  order: Order,
) {
  spec end = run + (old self).size_of(order)
  proved require @is_in_window(window, run), @zones.zone_of(run) == zone
  proved require @is_stored_in(region), @can_hold(region.area(), run, order), @withholds(run, end)
  proved require not @has_free_buddy(run, order)
  claim @is_stored_in(region) and @wrote_only_own(region, old self, old region)
  claim @changes_just(old self, run, end, :free)
  claim @gains(old self, zone, end - run) and @free_counts == old @free_counts

  proof links_at(self, region, run, zone, order)
  proof links_are_apart(self, region.area(), @heads[zone][order])
  next = @heads[zone][order]
  region.store_address(run + next_link, next)
  region.store_address(run + previous_link, no_run)
  if next == no_run {
    @tails[zone][order] = run
  } else {
    region.store_address(next + previous_link, run)
  }

  @set_head(zone, order, run)

  @set_run(edit region, window, run, order, :free)
  spec tagged = self
  @clock = proof_only(Ticks { now: @clock.now + 1 })
  proof {
    runs_unchanged(tagged, region, self, region)
    pushing_keeps_links(old self, old region, self, region, run, order)
  }
}

fn load_links(region: Region, run: Address) -> Links {
  claim result.are_of(region, run)

  Links {
    next: region.load_address(run + next_link),
    previous: region.load_address(run + previous_link),
  }
}

// Takes a free run out of its list, and withholds it.
inline fn FreeLists.unlink(
  edit self,
  edit region: Region,
  window: Window,
  zone: Zone,
  run: Address,
  order: Order,
) {
  @unlink_given(edit region, window, zone, run, order, load_links(region, run), proof_only(region))
}

// Does the same, given the run's links. It reads none of the run's own bytes, so those may be
// damaged. repair.stet says what `sound` is.
fn FreeLists.unlink_given(
  edit self,
  edit region: Region,
  window: Window,
  zone: Zone,
  run: Address,
  order: Order,
  links: Links,
  sound: ProofOnly<Region>,
) {
  spec end = run + (old self).size_of(order)
  proved require @is_in_window(window, run), @zones.zone_of(run) == zone
  proved require @is_sound_but_for(region, sound, run, order), links.are_of(sound, run)
  claim @is_stored_in(region) and @wrote_only_own(region, old self, old region)
  claim @changes_just(old self, run, end, :withheld) and @wrote_only_free(region, old region)
  claim @gains(old self, zone, run - end) and @free_counts == old @free_counts

  Links { next, previous } = links
  proof {
    other_runs_are_sound(self, region, sound, run, order)
    links_at(self, sound, run, zone, order)
    run_at(self, region.area(), run)
    links_are_apart(self, region.area(), next)
    links_are_apart(self, region.area(), previous)
  }

  if next == no_run {
    @tails[zone][order] = previous
  } else {
    region.store_address(next + previous_link, previous)
  }

  if previous == no_run {
    @set_head(zone, order, next)
  } else {
    region.store_address(previous + next_link, next)
  }

  @set_run(edit region, window, run, order, :withheld)

  proof removing_keeps_links(old self, sound, self, region, run, order)
}

fn FreeLists.set_head(edit self, zone: Zone, order: Order, head: Address) {
  claim @has_new_head(old self, zone, order, head)
  claim identical(self, FreeLists { ..old self, heads: @heads, filled_orders: @filled_orders })

  @heads[zone][order] = head
  if head == no_run {
    @filled_orders[zone] &= ~(u64(1) << order)
  } else {
    @filled_orders[zone] |= u64(1) << order
  }
}

// A free run, and where the part that's to be taken from it starts.
data Source { whole: Address, whole_order: Order, run: Address }

// If the bounds take in the whole zone, any run that's large enough will do.
fn FreeLists.find_source(self, region: Region, zone: Zone, order: Order, within: Area) -> Source? {
  proved require @is_stored_in(region)
  claim @is_answer(result, zone, order, within)

  large_enough = @filled_orders[zone] >> order
  proof if large_enough == 0 {
    all_room_is_listed(self, region, zone, order, within)
    no_bit_above(@filled_orders[zone], order)
  }

  if large_enough == 0 { return none }
  if not within.contains(@zones.area(zone)) { return @search(region, zone, order, within) }

  whole_order = Order(order + large_enough.trailing_zeros())
  whole = @heads[zone][whole_order]
  proof {
    prove has_bit(@filled_orders[zone], whole_order)
    links_at(self, region, whole, zone, whole_order)
    run_at(self, region.area(), whole)
    starts_smaller_run(@page_size, whole, whole_order, order)
  }

  Source { whole, whole_order, run: whole }
}

// Walks a zone's lists, starting with the smallest runs that are large enough.
fn FreeLists.search(self, region: Region, zone: Zone, order: Order, within: Area) -> Source? {
  proved require @is_stored_in(region)
  claim @is_answer(result, zone, order, within)

  if not within.overlaps(@zones.area(zone)) { return none }

  size = @run_size(order)
  request = Request { size, align: size, side: :bottom, bounds: within }
  proof all_room_is_listed(self, region, zone, order, within)
  for whole_order in order..max_order + 1 {
    invariant every start: Address {
      if @has_room_at(start, zone, order, within) { @cells.at(start).order >= whole_order }
    }

    var whole = @heads[zone][whole_order]
    while whole != no_run {
      // Any run of this order that would do is still ahead.
      invariant whole == no_run or @belongs(whole, zone, whole_order)
      invariant every start: Address {
        if @has_room_at(start, zone, order, within) and @cells.at(start).order == whole_order {
          @leads_to(region, whole, @cells.at(start).start)
        }
      }

      proof links_at(self, region, whole, zone, whole_order)
      if request.fit(Area.at(whole, @run_size(whole_order))) is some(place) {
        return Source { whole, whole_order, run: place.start }
      }

      whole = region.load_address(whole + next_link)
    }
  }

  none
}
