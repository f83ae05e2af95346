// Reserving a page whose cells have failed. These tests are here since no public call can damage a
// free page. The first two are the owner's cases.
import ./tests/helpers { area, entry, free_by_zone, is_untouched, start_board }

fn PageAllocator.damage(edit self, address: Address, contents: [u8]) {
  @region.slice(Area.at(address, contents.size)).copy_from(contents)
}

fn hand_over_board() -> PageAllocator {
  pages = start_board(entries: [entry(0, 0x1000, :reserved)]).hand_over()
  expect free_by_zone(pages, 2) == [15, 47]
  pages
}

test "a page is reserved whichever bit of its links has flipped" {
  bit = each(0..128)
  var pages = hand_over_board()
  bad = Area.at(0x2_0000, 4096)
  var contents = copy pages.peek(bad)
  contents[bit / 8] ^= u8(1 << (bit % 8))
  pages.damage(bad.start, contents)

  pages.reserve_page(bad.start)
  expect free_by_zone(pages, 2) == [15, 46]
  for _ in 0..61 { expect pages.allocate().area != bad }
  expect pages.allocate() fails :out_of_memory
  expect is_untouched(pages.peek(area(0, 0x1000))) and pages.peek(bad) == contents
}

test "a page is reserved even if its links are blank, or another free page's" {
  var pages = hand_over_board()
  blocks = List.filled_by(62, _ => pages.allocate())
  for i, block in blocks { pages.edit_bytes(block, (edit bytes) => bytes.fill(u8(i))) }
  freed: List<Int> = [0x2_1000, 0x2_3000, 0x2_5000]
  for address in freed { pages.free(address) }

  bad = freed[each(0..3)]
  others = freed.filter(address => address != bad)
  var damages = others.map(other => copy pages.peek(Area.at(other, 16)))
  damages.extend([List.filled(16, u8(0)), List.filled(16, u8(0xff))])
  pages.damage(bad, damages[each(0..4)])

  pages.reserve_page(bad)
  expect free_by_zone(pages, 2) == [0, 2]
  expect List.filled_by(2, _ => Int(pages.allocate().area.start)).sorted() == others
  expect pages.allocate() fails :out_of_memory
  for i, block in blocks {
    if not freed.has(block.area.start) { expect pages.bytes(block).all(byte => byte == i) }
  }
}

test "a page that holds the directory is in use, even if its own byte there has failed" {
  var pages = hand_over_board()
  pages.damage(0x1_0000 + 15, [u8(each(0, 1, 2, 0x40, 0x80))])
  before = copy pages.peek(area(0, 0x4_0000))
  expect pages.reserve_page(0x1_0000) fails :in_use
  expect pages.peek(area(0, 0x4_0000)) == before and free_by_zone(pages, 2) == [15, 47]
}

test "so is a page that holds the table, even if its rows have failed" {
  cells = List.filled_by(20, n => entry(2 * n, 2 * n + 1, :reserved))
  var pages = start_board(entries: cells).hand_over()
  pages.damage(0x3_f000, List.filled(4096, u8(each(0, 0xff))))
  expect pages.reserve_page(0x3_f000) fails :in_use
}
