// The holes between banks cost no directory bytes, and none of their pages is ever given out.
import bootmem { BootAllocator, Entry, Kind }
import ./helpers { area, drain, entry, find, is_untouched, page, start }

const first_bank = 0x2000_0000
const bank_size = 256 << 10

fn start_two_banks(second_bank: Int, kind: Kind = :usable) -> BootAllocator {
  end = second_bank + bank_size
  var map = [entry(first_bank, first_bank + bank_size, :usable), entry(second_bank, end, kind)]
  BootAllocator.new(List.filled(end - first_bank, u8(0)), first_bank, edit map)
}

test "two banks cost the same however far apart they are" {
  second_bank = each(0x3000_0000, 0x6000_0000)
  boot = start_two_banks(second_bank)
  expect find(boot, :directory)?.size() == 128

  var pages = boot.hand_over()
  expect pages.free_pages() == 127
  expect pages.allocate(order: 6).area.start == second_bank
  expect pages.block_at(0x2004_0000) is none
  expect pages.free(0x2004_0000) fails :not_allocated
  pages.free(second_bank)
  expect pages.free_pages() == 127
}

test "a temporary bank has its directory bytes from the start" {
  boot = start_two_banks(0x3000_0000, :temporary)
  expect find(boot, :directory)?.size() == 128

  var pages = boot.hand_over()
  expect pages.free_pages() == 63
  expect pages.reclaim() == 64
}

test "of eight holes, only the narrowest costs anything" {
  var map = List<Entry>(), end = 0
  for n in 0..9 {
    end += (100 * n + 1) * 4096
    map.push(entry(end - 4096, end, :usable))
  }

  boot = BootAllocator.new(List.filled(end, u8(0)), 0, edit map)
  expect find(boot, :directory)?.size() == 109
  expect boot.hand_over().free_pages() == 8
}

test "a run doesn't take the next bank for its buddy in the hole" {
  var pages = start(8 * page, [entry(3 * page, 7 * page, :reserved)]).hand_over()
  for number in drain(edit pages).reversed() { pages.free(number * page) }
  expect pages.allocate(order: 1) fails :out_of_memory
  expect drain(edit pages) == [1, 2, 7]
  expect is_untouched(pages.peek(area(3 * page, 7 * page)))
}

test "the directory keeps its size when a reservation sends it to another bank" {
  var boot = start(10 * page, [entry(2 * page, 7 * page, :reserved)])
  boot.reserve(area(0, 2 * page))
  expect find(boot, :directory) == area(7 * page, 7 * page + 5)

  var pages = boot.hand_over()
  expect drain(edit pages) == [8, 9]
}
