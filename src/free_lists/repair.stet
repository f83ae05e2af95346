// Finding a free run's neighbors when its own links may be damaged.
//
// A page that's being set aside may hold anything, so the lists needn't be valid in the region as
// it is. The proofs speak of `sound` instead, which is what the region would be if none of that
// page's cells had failed.
part of free_lists

// Returns the links that a free run should have, whatever one of its pages holds.
fn FreeLists.recover_links(
  self,
  region: Region,
  zone: Zone,
  run: Run,
  bad_page: Address,
  sound: ProofOnly<Region>,
) -> Links {
  proved require @is_sound_but_for(region, sound, run.start, run.order),
    @zones.zone_of(run.start) == zone
  proved require @state(bad_page) is :free, @cells.at(bad_page).start == run.start
  proved require is_aligned(bad_page, @page_size),
    differ_only_in(region, sound, bad_page, bad_page + @page_size)
  claim result.are_of(sound, run.start)

  Run { start, order, .. } = run
  if bad_page != start {
    proof links_precede_page(self, region, sound, bad_page)
    return load_links(region, start)
  }

  proof links_at(self, sound, start, zone, order)
  Links {
    next: @neighbor(region, start, order, next_link, @tails[zone][order], sound),
    previous: @neighbor(region, start, order, previous_link, @heads[zone][order], sound),
  }
}

// Returns where one of a run's links should lead. `list_end` is the list's last run that way.
fn FreeLists.neighbor(
  self,
  region: Region,
  run: Address,
  order: Order,
  link: Int,
  list_end: Address,
  sound: ProofOnly<Region>,
) -> Address {
  proved require @is_sound_but_for(region, sound, run, order),
    link == next_link or link == previous_link
  proved require list_end == no_run or @is_free_run(list_end)
  proved require if list_end == run { sound.word_at(run + link) == no_run }
  claim result == sound.word_at(run + link)

  if list_end == run { return no_run }
  proof other_runs_are_sound(self, region, sound, run, order)
  back_link = if link == next_link { previous_link } else { next_link }

  // The link is believed only if it leads to another free run, which links back.
  if region.try_load_address(run + link) is some(other)
      and other != run
      and @has_free_run(region, other, order)
      and region.load_address(other + back_link) == run {
    proof links_at(self, sound, other, 0, 0)
    return other
  }

  // Otherwise the list is walked from its end, and that stops just short of the run.
  var at = list_end
  loop {
    invariant at != run and (at == no_run or @is_free_run(at))

    proof links_at(self, sound, at, 0, 0)
    nearer = region.load_address(at + back_link)
    if nearer == run { return at }
    at = nearer
  }
}

// Whether the directory says that a free run of this order starts at an address.
fn FreeLists.has_free_run(self, region: Region, address: Address, order: Order) -> Bool {
  proved require @has_right_runs(region)
  claim if result { @has_run(address, order, :free) }

  @starts_page(region, address)
    and @window_of(address) is some(window)
    and @read_tag(region, window, address) == tag_for(:free, order)
}
