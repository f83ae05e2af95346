// What each refusal says.
import bootmem { Problem }
import ./helpers { area, start_board }

fn message_of(call: fn() fails Problem) -> Text {
  call() catch problem { return "{problem}" }
  panic("the call wasn't refused")
}

test "reserving all of memory is refused as leaving no gap for a table" {
  var boot = start_board(boundaries: [])
  expect message_of(() => boot.reserve(area(0, 0x4_0000)))
    == "no free gap is large enough for one of the allocator's tables"
}

test "freeing a free page is refused as not allocated" {
  var pages = start_board(boundaries: []).hand_over()
  expect message_of(() => pages.free(0x2000)) == "no allocated pages start at that address"
}

test "a run as large as memory is refused as fitting nowhere" {
  var pages = start_board(boundaries: []).hand_over()
  expect message_of(() => { _ = pages.allocate(order: 6) }) == "no free memory fits the request"
}

test "the refusal of the directory's page doesn't say that it's in a block" {
  var pages = start_board(boundaries: []).hand_over()
  expect pages.reserve_page(0x800) fails :in_use
  expect message_of(() => pages.reserve_page(0x800))
    == "part of the area is in a block or one of the allocator's tables"
}
