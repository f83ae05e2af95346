// Reserving a page whose cells have failed. These tests are here since no public call can damage a
// free page.
import random { Rng }
import ./tests/helpers {
  area, entry, every_other_byte, free_by_zone, is_untouched, start, start_board,
}

fn PageAllocator.damage(edit self, address: Address, contents: [u8]) {
  @region.slice(Area.at(address, contents.size)).copy_from(contents)
}

fn hand_over_board() -> PageAllocator {
  pages = start_board(entries: [entry(0, 0x1000, :reserved)]).hand_over()
  expect free_by_zone(pages, 2) == [15, 47]
  pages
}

test "a page is reserved whichever bit of its links has flipped" {
  bit = each(0..128)
  var pages = hand_over_board()
  bad = Area.at(0x2_0000, 4096)
  var contents = copy pages.peek(bad)
  contents[bit / 8] ^= u8(1 << (bit % 8))
  pages.damage(bad.start, contents)

  pages.reserve_page(bad.start)
  expect free_by_zone(pages, 2) == [15, 46]
  for _ in 0..61 { expect pages.allocate().area != bad }
  expect pages.allocate() fails :out_of_memory
  expect is_untouched(pages.peek(area(0, 0x1000))) and pages.peek(bad) == contents
}

test "a page is reserved even if its links are blank, or another free page's" {
  var pages = hand_over_board()
  blocks = List.filled_by(62, _ => pages.allocate())
  for i, block in blocks { pages.edit_bytes(block, (edit bytes) => bytes.fill(u8(i))) }
  freed: List<Int> = [0x2_1000, 0x2_3000, 0x2_5000]
  for address in freed { pages.free(address) }

  bad = freed[each(0..3)]
  others = freed.filter(address => address != bad)
  var damages = others.map(other => copy pages.peek(Area.at(other, 16)))
  damages.extend([List.filled(16, u8(0)), List.filled(16, u8(0xff))])
  pages.damage(bad, damages[each(0..4)])

  pages.reserve_page(bad)
  expect free_by_zone(pages, 2) == [0, 2]
  expect List.filled_by(2, _ => Int(pages.allocate().area.start)).sorted() == others
  expect pages.allocate() fails :out_of_memory
  for i, block in blocks {
    if not freed.has(block.area.start) { expect pages.bytes(block).all(byte => byte == i) }
  }
}

test "a page that holds the directory is in use, even if its own byte there has failed" {
  var pages = hand_over_board()
  pages.damage(0x1_0000 + 15, [u8(each(0, 1, 2, 0x40, 0x80))])
  before = copy pages.peek(area(0, 0x4_0000))
  expect pages.reserve_page(0x1_0000) fails :in_use
  expect pages.peek(area(0, 0x4_0000)) == before and free_by_zone(pages, 2) == [15, 47]
}

test "a page that holds the table is in use, even if its rows have failed" {
  var pages = start_board(entries: every_other_byte(20)).hand_over()
  pages.damage(0x3_f000, List.filled(4096, u8(each(0, 0xff))))
  expect pages.reserve_page(0x3_f000) fails :in_use
}

const whole_region = Area.at(0, 4096)

// The same seed gives the same boot. Half of them have the table in the region.
fn random_boot(seed: u32) -> PageAllocator {
  var rng = random.new(seed)
  page_size = 16 << rng.below(4)
  entries = List.filled_by([3, 24][rng.below(2)], _ => {
    at = rng.below(1500)
    entry(at, at + 1 + rng.below(30), if rng.chance(0.7) { :reserved } else { :temporary })
  })

  boundaries: List<Int> = if rng.chance(0.5) { [] } else { [128 * (1 + rng.below(31))] }
  var boot = start(whole_region.size(), entries, page_size, boundaries)
  for lifetime in Lifetime.all { _ = boot.allocate(1 + rng.below(200), lifetime) }
  boot.hand_over()
}

// Most of these could pass for a link.
fn random_word(pages: PageAllocator, bad: Area, edit rng: Rng) -> u64 {
  some_page = rng.below(whole_region.size() / bad.size()) * bad.size()
  match rng.below(7) {
    0 => u64(bad.start)
    1 => u64(some_page)
    2 => u64(some_page + 8 * rng.below(4))
    3 => pages.peek(whole_region).load_le64(some_page + 8 * rng.below(2))
    4 => 1 << 56  // This ends a list.
    5 => u64(1) << rng.below(64)
    else => rng.bytes(8).load_le64(0)
  }
}

// Changes one word of a page, or its first two, or all of it.
fn random_damage(pages: PageAllocator, bad: Area, edit rng: Rng) -> List<u8> {
  var contents = copy pages.peek(bad)
  (first, end) = [(0, 8), (8, 16), (0, 16), (0, contents.size)][rng.below(4)]
  for at in first..end by 8 { contents.store_le64(at, random_word(pages, bad, edit rng)) }
  contents
}

fn PageAllocator.refusal_to_reserve(edit self, address: Address) -> Problem? {
  @reserve_page(address) catch problem { return problem }
  none
}

// Takes a run from both twins, and fills it with what look like links to a page.
fn take_from_both(edit twins: [PageAllocator; 2], order: Order, target: Area) -> Address? {
  var starts = List<Address>()
  for edit pages in twins {
    block = pages.allocate(order) catch :out_of_memory { continue }
    pages.edit_bytes(block, (edit bytes) => {
      for at in 0..bytes.size by 8 { bytes.store_le64(at, u64(target.start)) }
    })

    starts.push(block.area.start)
  }

  expect starts.is_empty() or starts == [starts[0], starts[0]]
  starts.first()
}

test "reserving any page goes just as it would have, whatever the page holds" (seed: u32) {
  var rng = random.new(seed), twins = [random_boot(seed), random_boot(seed)]
  var taken = List<Address>()
  page_size = twins[0].lists.page_size
  zone_count = twins[0].lists.zones.top + 1
  for _ in 0..60 {
    bad = Area.page_around(rng.below(whole_region.size()), page_size)
    for _ in 0..rng.below(20) {
      if take_from_both(edit twins, rng.below(3) / 2, bad) is some(address) { taken.push(address) }
    }

    rng.shuffle(edit taken)
    for address in taken.split_off(max(taken.size - rng.below(16), 0)) {
      for edit pages in twins { pages.free(address) }
    }

    if rng.below(40) == 0 { expect twins[0].reclaim() == twins[1].reclaim() }

    // The second twin's page fails, and gets its contents back once the twins have been compared.
    sound = copy twins[0].peek(bad)
    damaged = random_damage(twins[0], bad, edit rng)
    twins[1].damage(bad.start, damaged)
    address = bad.start + rng.below(page_size)
    expect twins[1].refusal_to_reserve(address) == twins[0].refusal_to_reserve(address)
    expect free_by_zone(twins[1], zone_count) == free_by_zone(twins[0], zone_count)
    expect twins[1].peek(bad) == damaged

    twins[1].damage(bad.start, sound)
    expect twins[1].peek(whole_region) == twins[0].peek(whole_region)
  }

  while take_from_both(edit twins, 0, whole_region) is not none {}
  expect twins[1].free_pages() == 0
}
