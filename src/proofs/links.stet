// Why each list has all the free runs of its zone and order, and nothing else.
part of free_lists

spec fn next_of(region: Region, run: Int) -> Int { region.word_at(run + next_link) }

spec fn previous_of(region: Region, run: Int) -> Int { region.word_at(run + previous_link) }

spec fn Links.are_of(self, region: Region, run: Int) -> Bool {
  @next == next_of(region, run) and @previous == previous_of(region, run)
}

spec fn FreeLists.is_free_run(self, run: Int) -> Bool {
  @state(run) is :free and @cells.at(run).start == run
}

// Whether a free run starts here that belongs in the list of this zone and order.
spec fn FreeLists.belongs(self, run: Int, zone: Zone, order: Order) -> Bool {
  @has_run(run, order, :free) and @zones.zone_of(run) == zone
}

// A run's neighbors link back to it. Each list goes from newer runs to older, so it has no cycle.
spec fn FreeLists.is_linked(self, region: Region, run: Int) -> Bool {
  (cell, zone) = (@cells.at(run), @zones.zone_of(run))
  (next, previous) = (next_of(region, run), previous_of(region, run))
  cell.age < @clock.now
    and (if next == no_run {
      @tails[zone][cell.order] == run
    } else {
      @belongs(next, zone, cell.order)
        and previous_of(region, next) == run
        and @cells.at(next).age < cell.age
    })
    and if previous == no_run {
      @heads[zone][cell.order] == run
    } else {
      @belongs(previous, zone, cell.order) and next_of(region, previous) == run
    }
    and 0 <= next <= no_run
    and 0 <= previous <= no_run
}

spec fn FreeLists.has_right_head(self, region: Region, zone: Zone, order: Order) -> Bool {
  head = @heads[zone][order]
  has_bit(@filled_orders[zone], order) == (head != no_run)
    and (head == no_run or (@belongs(head, zone, order) and previous_of(region, head) == no_run))
}

spec fn FreeLists.has_right_tail(self, region: Region, zone: Zone, order: Order) -> Bool {
  tail = @tails[zone][order]
  (tail == no_run) == (@heads[zone][order] == no_run)
    and (tail == no_run or (@belongs(tail, zone, order) and next_of(region, tail) == no_run))
}

spec fn FreeLists.has_right_links(self, region: Region) -> Bool {
  opaque

  (every run: Address {
    if @is_free_run(run) { @is_linked(region, run) }
  })
    and every zone: Zone {
      every order: Order {
        @has_right_head(region, zone, order) and @has_right_tail(region, zone, order)
      }
    }
}

proof fn links_at(lists: FreeLists, region: Region, run: Address, zone: Zone, order: Order) {
  require lists.has_right_links(region)
  claim lists.has_right_head(region, zone, order) and lists.has_right_tail(region, zone, order)
  claim if lists.is_free_run(run) { lists.is_linked(region, run) }
}

spec fn has_bit(bits: u64, order: Order) -> Bool {
  opaque

  ((bits >> order) & 1) == 1
}

// A run's links share no byte with those of another.
proof fn links_are_apart(lists: FreeLists, bounds: Area, run: Address) {
  require lists.has_sound_runs(bounds)
  claim if lists.is_free_run(run) {
    bounds.start <= run
      and run + 16 <= bounds.end
      and (run + 16 <= lists.directory.start or lists.directory.end <= run)
      and every address in run..run + 16 { lists.cells.at(address) == lists.cells.at(run) }
  }
}

// Whether two states have the same free runs, apart from the one at `run`.
spec fn FreeLists.has_same_other_runs(self, before: FreeLists, run: Int) -> Bool {
  every other: Address {
    if other != run and (@is_free_run(other) or before.is_free_run(other)) {
      @cells.at(other) == before.cells.at(other)
    }
  }
}

spec fn FreeLists.has_new_head(
  self,
  before: FreeLists,
  zone: Zone,
  order: Order,
  head: Int,
) -> Bool {
  identical(@zones, before.zones) and every z: Zone {
    every n: Order {
      if z == zone and n == order {
        @heads[z][n] == head and has_bit(@filled_orders[z], n) == (head != no_run)
      } else {
        @heads[z][n] == before.heads[z][n]
          and has_bit(@filled_orders[z], n) == has_bit(before.filled_orders[z], n)
      }
    }
  }
}

spec fn FreeLists.has_new_tail(
  self,
  before: FreeLists,
  zone: Zone,
  order: Order,
  tail: Int,
) -> Bool {
  every z: Zone {
    every n: Order {
      @tails[z][n] == if z == zone and n == order { tail } else { before.tails[z][n] }
    }
  }
}

// Damage inside one free run leaves the directory, and the links of every other, as they were.
proof fn other_runs_are_sound(
  lists: FreeLists,
  region: Region,
  sound: Region,
  run: Address,
  order: Order,
) {
  require lists.is_sound_but_for(region, sound, run, order)
  claim lists.has_right_runs(region)
  claim every other: Address {
    if lists.is_free_run(other) and other != run {
      next_of(region, other) == next_of(sound, other)
        and previous_of(region, other) == previous_of(sound, other)
    }
  } by {
    links_are_apart(lists, sound.area(), other)
    same_word(region, sound, other + next_link)
    same_word(region, sound, other + previous_link)
  }

  runs_unchanged(lists, sound, lists, region)
}

// Only a run's first page has its links.
proof fn links_precede_page(lists: FreeLists, region: Region, sound: Region, page: Address) {
  spec run = lists.cells.at(page).start

  require lists.has_sound_runs(region.area()), lists.state(page) is :free, page != run
  require is_aligned(page, lists.page_size),
    differ_only_in(region, sound, page, page + lists.page_size)

  claim next_of(region, run) == next_of(sound, run)
    and previous_of(region, run) == previous_of(sound, run)

  run_at(lists, region.area(), page)
  prove run + lists.page_size <= page
  same_word(region, sound, run + next_link)
  same_word(region, sound, run + previous_link)  // Both links lie before the page.
}

proof fn pushing_keeps_links(
  before: FreeLists,
  was: Region,
  after: FreeLists,
  region: Region,
  run: Address,
  order: Order,
) {
  spec zone = before.zones.zone_of(run)
  spec head = before.heads[zone][order]

  require before.has_right_links(was), not before.is_free_run(run), not after.is_free_run(no_run)
  require after.has_run(run, order, :free), after.has_same_other_runs(before, run)
  require after.cells.at(run).age == before.clock.now, after.clock.now == before.clock.now + 1
  require after.has_new_head(before, zone, order, run)
  require after.has_new_tail(
    before,
    zone,
    order,
    if head == no_run { run } else { before.tails[zone][order] },
  )
  require next_of(region, run) == head, previous_of(region, run) == no_run
  require every other: Address {
    if before.is_free_run(other) {
      next_of(region, other) == next_of(was, other)
        and previous_of(region, other) == if other == head { run } else { previous_of(was, other) }
    }
  }

  claim after.has_right_links(region)

  links_at(before, was, head, zone, order)
  prove every other: Address {
    if after.is_free_run(other) { after.is_linked(region, other) }
  } by {
    links_at(before, was, other, zone, order)
  }
}

proof fn removing_keeps_links(
  before: FreeLists,
  was: Region,
  after: FreeLists,
  region: Region,
  run: Address,
  order: Order,
) {
  spec zone = before.zones.zone_of(run)
  spec next = next_of(was, run)
  spec previous = previous_of(was, run)

  require before.has_right_links(was),
    before.has_run(run, order, :free),
    not before.is_free_run(no_run)
  require not after.is_free_run(run), after.has_same_other_runs(before, run)
  require after.clock.now == before.clock.now
  require after.has_new_head(
    before,
    zone,
    order,
    if previous == no_run { next } else { before.heads[zone][order] },
  )
  require after.has_new_tail(
    before,
    zone,
    order,
    if next == no_run { previous } else { before.tails[zone][order] },
  )
  require every other: Address {
    if before.is_free_run(other) and other != run {
      next_of(region, other) == (if other == previous { next } else { next_of(was, other) })
        and previous_of(region, other)
          == if other == next { previous } else { previous_of(was, other) }
    }
  }

  claim after.has_right_links(region)

  links_at(before, was, run, zone, order)
  links_at(before, was, next, zone, order)
  links_at(before, was, previous, zone, order)
  prove every other: Address {
    if after.is_free_run(other) { after.is_linked(region, other) }
  } by {
    links_at(before, was, other, zone, order)
  }

  prove every z: Zone {
    every n: Order { after.has_right_head(region, z, n) }
  }

  prove every z: Zone {
    every n: Order { after.has_right_tail(region, z, n) }
  }
}

// The lists depend on no part of the region but the free runs.
proof fn links_unchanged(before: FreeLists, was: Region, after: FreeLists, region: Region) {
  require before.has_right_links(was),
    before.has_sound_runs(was.area()),
    region.area() == was.area()
  require identical(after.zones, before.zones)
  require after.heads == before.heads,
    after.tails == before.tails,
    after.filled_orders == before.filled_orders
  require after.clock.now == before.clock.now, after.has_same_other_runs(before, -1)
  require every address: Address {
    if before.state(address) is :free { region.at(address) == was.at(address) }
  }

  claim after.has_right_links(region)

  prove every run: Address {
    if before.is_free_run(run) {
      next_of(region, run) == next_of(was, run)
        and previous_of(region, run) == previous_of(was, run)
    }
  } by {
    same_word(region, was, run + next_link)
    same_word(region, was, run + previous_link)
  }
}

// Taking a withheld run, or withholding a taken one, leaves the lists alone.
proof fn only_tag_changed(
  before: FreeLists,
  was: Region,
  after: FreeLists,
  region: Region,
  run: Address,
) {
  require before.is_stored_in(was), region.is_same_outside(was, before.directory)
  require identical(after, FreeLists { ..before, cells: proof_only(after.cells) })
  require after.has_same_other_runs(before, run),
    not before.is_free_run(run),
    not after.is_free_run(run)
  claim after.has_right_links(region)

  links_unchanged(before, was, after, region)
}

// The directory and the links depend on neither the counts nor `has_set_aside`.
proof fn only_summaries_changed(before: FreeLists, after: FreeLists, region: Region) {
  require before.is_stored_in(region),
    identical(after, FreeLists {
      ..before,
      free_counts: after.free_counts,
      has_set_aside: after.has_set_aside,
    })

  claim after.is_stored_in(region)

  runs_unchanged(before, region, after, region)
}
