import ./area { Area }
import ./firmware { Entry, Kind }
import /tests/helpers { entry }

const page = 16

// Returns the pages that a sorted map's index lists, and checks that each has the next place.
fn listed(map: [Entry], end: Int = 20) -> List<Int> {
  index = PageIndex.new(firmware.resolve(map, Area { start: 0, end: end * page }), page)
  var pages = List<Int>()
  for number in 0..=end {
    expect index.count_below(number) == pages.size
    window = index.find(number) else continue
    expect window.place_of(number) == pages.size
    pages.push(number)
  }

  expect index.size() == pages.size
  pages
}

test "the pages before, between and after the banks are left out" {
  expect listed([entry(2 * page, 4 * page, :usable), entry(9 * page, 10 * page, :usable)])
    == [2, 3, 9]
  expect listed([entry(0, 6 * page, :usable), entry(page, 5 * page, :reserved)]) == [0, 5]
  expect listed([]) == []
}

test "one usable or temporary byte puts its page in a bank" {
  kind = each(Kind.usable, Kind.temporary)
  expect listed([entry(3 * page - 1, 3 * page + 1, kind), entry(5 * page - 1, 5 * page, kind)])
    == [2, 3, 4]
}

type Width = Int where 1 <= it <= 12

test "every bank is listed, and no page of the seven widest holes" (widths: List<(Width, Width)>) {
  var map = List<Entry>(), banks = List<Int>(), end = 0
  for (hole, bank) in widths {
    map.push(entry((end + hole) * page, (end + hole + bank) * page, :usable))
    banks.extend(List.filled_by(bank, n => end + hole + n))
    end += hole + bank
  }

  // What lies before the first bank isn't a hole.
  holes = widths.last_items(max(widths.size - 1, 0)).map(((hole, _)) => hole).sorted()
  pages = listed(map, end + 3)
  expect banks.all(number => pages.has(number))
  expect pages.size == banks.size + holes.first_items(max(holes.size - 7, 0)).sum()
}
