import bootmem { Block, BootAllocator, Lifetime }
import ./helpers { area, entry, is_untouched, spans, start }

test "permanent blocks come from the bottom, and startup blocks from the top" {
  var boot = start(4096, [entry(0, 1024, :reserved), entry(4000, 4096, :temporary)])
  expect boot.allocate(100, :permanent).area == area(1040, 1140)  // After the directory's 16 bytes.
  expect boot.allocate(100, :startup).area == area(3896, 3996)
}

test "a small block fills the padding that an aligned one left" {
  var boot = start(4096, [entry(0, 1000, :reserved)])
  expect boot.allocate(10, :permanent, align: 2048).area.start == 2048
  expect boot.allocate(10, :permanent).area.start == 1016
}

test "a block stays within the addresses that it asks for" {
  var boot = start(4096)
  expect boot.allocate(64, :startup, within: area(0, 1024)).area == area(960, 1024)
  expect boot.allocate(64, :startup, within: area(960, 1080)) fails :out_of_memory
}

test "alignment is of the physical address, wherever the region starts" {
  base = (1 << 56) - 1001
  var map = [entry(0, 1 << 60, :usable)]
  var boot = BootAllocator.new(List.filled(1001, u8(0)), base, edit map)
  expect boot.allocate(1, :permanent, align: 512).area.start == (1 << 56) - 512
}

test "a request that's too large changes nothing" {
  var boot = start(4096)
  before = spans(boot)
  expect boot.allocate(each(4097, 1 << 56), each(Lifetime.all)) fails :out_of_memory
  expect spans(boot) == before
}

test "a simple map costs no write to the region" {
  var boot = start(4096, [entry(100, 200, :reserved)])
  _ = boot.allocate(100, :startup)
  expect is_untouched(boot.peek(area(0, 4096)))
}

test "blocks keep their contents while the table grows among them" {
  var boot = start(40_000), blocks = List<Block>()
  for n in 0..250 {
    block = boot.allocate(24, if n % 2 == 0 { :permanent } else { :startup }, align: 32)
    boot.bytes(block).fill(u8(n))
    blocks.push(block)
  }

  expect spans(boot).count(span => span.usage is :span_table) == 1
  for n, block in blocks { expect boot.bytes(block).all(byte => byte == n) }
}
