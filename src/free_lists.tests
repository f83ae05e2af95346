import ./firmware { Entry }

const page = 16

fn pages(first: Int, end: Int) -> Area { Area { start: first * page, end: end * page } }

// Makes empty lists for pages 3 to 39, with the directory in the first three.
fn empty_lists(boundaries: [Int] = []) -> (FreeLists, Region) {
  var region = Region.new(List.filled(37 * page, u8(0xff)), 3 * page)
  map = [Entry { start: 0, size: 40 * page, kind: :usable }]
  index = PageIndex.new(firmware.resolve(map, region.area()), page)
  lists =
    FreeLists.new(edit region, Area.at(3 * page, 37), index, Zones.new(boundaries, page), page)
  (lists, region)
}

// Follows every list, checks its links, and returns the runs in order of address.
fn free_runs(lists: FreeLists, region: Region) -> List<Area> {
  var runs = List<Area>()
  for zone, heads in lists.heads {
    var size = 0
    for order, head in heads {
      expect (head != no_run) == (((lists.filled_orders[zone] >> order) & 1) == 1)
      var previous = no_run, run = head
      while run != no_run {
        expect region.load_address(run + previous_link) == previous
        expect lists.zones.area(zone).contains(Area.at(run, page << order))
        runs.push(Area.at(run, page << order))
        size += page << order
        (previous, run) = (run, region.load_address(run + next_link))
      }

      expect lists.tails[zone][order] == previous
    }

    expect size == lists.free_counts[zone] * page
  }

  expect runs.sum(run => run.size()) == lists.free_pages() * page
  runs.sorted_by(run => run.start)
}

const all_runs: List<Area> = [pages(6, 8), pages(8, 16), pages(16, 32), pages(32, 40)]

test "an area's whole pages become the largest aligned runs" {
  var (lists, region) = empty_lists()
  lists.add(edit region, Area { start: 6 * page - 1, end: 39 * page + 15 })
  expect free_runs(lists, region)
    == [pages(6, 8), pages(8, 16), pages(16, 32), pages(32, 36), pages(36, 38), pages(38, 39)]
}

test "areas that are added one after another join up" {
  var (lists, region) = empty_lists()
  cut = each(6..=40)
  lists.add(edit region, pages(cut, 40))
  lists.add(edit region, pages(6, cut))
  expect free_runs(lists, region) == all_runs
}

test "runs never join across a boundary" {
  var (lists, region) = empty_lists([20 * page])
  cut = each(16..=32)
  lists.add(edit region, pages(cut, 32))
  lists.add(edit region, pages(16, cut))
  expect free_runs(lists, region) == [pages(16, 20), pages(20, 24), pages(24, 32)]
}

test "a run is split only if none of the right size is free" {
  var (lists, region) = empty_lists()
  lists.add(edit region, pages(15, 32))
  expect lists.take_run(edit region, 0, 0) == pages(15, 16)
  expect lists.take_run(edit region, 0, 1) == pages(16, 18)
  expect free_runs(lists, region) == [pages(18, 20), pages(20, 24), pages(24, 32)]
  expect lists.take_run(edit region, 0, each(4, max_order)) is none
}

test "a run is split around the part that's inside the bounds" {
  var (lists, region) = empty_lists()
  lists.add(edit region, pages(14, 32))
  expect lists.take_run(edit region, 0, 1, within: pages(25, 29)) == pages(26, 28)
  expect free_runs(lists, region) == [pages(14, 16), pages(16, 24), pages(24, 26), pages(28, 32)]
}

test "only the start of a taken run can be put back, and only once" {
  var (lists, region) = empty_lists()
  lists.add(edit region, pages(8, 16))
  expect lists.take_run(edit region, 0, 1) == pages(8, 10)
  for address in 0..50 * page {
    if address != 8 * page { expect not lists.put_back(edit region, address) }
  }

  expect lists.put_back(edit region, 8 * page)
  expect not lists.put_back(edit region, 8 * page)
}

test "a page's state is found from any of its bytes, however far into a run it is" {
  var (lists, region) = empty_lists()
  lists.add(edit region, pages(6, 39))
  lists.keep(edit region, pages(39, 40))
  expect lists.take_run(edit region, 0, 3) == pages(8, 16)
  for (part, state) in [
    (pages(3, 6), State.withheld),
    (pages(6, 8), State.free),
    (pages(8, 16), State.taken),
    (pages(16, 39), State.free),
    (pages(39, 40), State.kept),
  ] {
    for address in part.start..part.end { expect lists.state_of(region, address) == state }
  }
}

const around_21: List<Area> = [pages(16, 20), pages(20, 21), pages(22, 24), pages(24, 32)]

test "a run is split around a page that's set aside, and never joins across it" {
  var (lists, region) = empty_lists()
  lists.add(edit region, pages(16, 32))
  lists.set_aside(edit region, 21 * page, proof_only(region))
  expect free_runs(lists, region) == around_21
  expect lists.state_of(region, 21 * page) is :set_aside

  expect lists.take_run(edit region, 0, 0) == pages(20, 21)
  expect lists.put_back(edit region, 20 * page) and not lists.put_back(edit region, 21 * page)
  expect free_runs(lists, region) == around_21
}

test "setting pages aside before they're added leaves the same runs as doing so after" {
  bad = Set.of([each(6, 7, 21), each(7, 22, 39)])
  var (early, early_region) = empty_lists()
  var (late, late_region) = empty_lists()
  late.add(edit late_region, pages(6, 40))
  for number in bad {
    early.set_aside(edit early_region, number * page, proof_only(early_region))
    late.set_aside(edit late_region, number * page, proof_only(late_region))
  }

  early.add(edit early_region, pages(6, 40))
  expect early.free_pages() == 34 - bad.size
  expect free_runs(early, early_region) == free_runs(late, late_region)
  expect bad.all(number => early_region.slice(pages(number, number + 1)).all(byte => byte == 0xff))
}

type SmallOrder = Int where 0 <= it <= 3
type Step = take_run(SmallOrder) | put_back(u8)

test "taken runs never overlap, and all join up again" (steps: List<Step>) {
  var (lists, region) = empty_lists()
  var taken = List<Area>()
  lists.add(edit region, pages(6, 40))
  for step in steps {
    match step {
      :take_run(order) => if lists.take_run(edit region, 0, order) is some(run) {
        expect run.size() == page << order and run.start % run.size() == 0
        expect pages(6, 40).contains(run) and not taken.any(other => other.overlaps(run))
        region.slice(run).fill(free_tag)
        taken.push(run)
      }
      :put_back(pick) => if not taken.is_empty() {
        expect lists.put_back(edit region, taken.swap_remove(Int(pick) % taken.size).start)
      }
    }

    free = free_runs(lists, region)
    expect (free + taken).sum(run => run.size()) == 34 * page
  }

  for run in taken {
    expect region.slice(run).all(byte => byte == free_tag)
    expect lists.put_back(edit region, run.start)
  }

  expect free_runs(lists, region) == all_runs
}
