// Writes to live blocks of both allocators, in each way that a kernel might. None of these may need
// a proof step, since a caller can't see the fields that the allocators' claims are about.
import bootmem { Area, Block, BootAllocator, Entry, Lifetime, PageAllocator }

fn write_between_early_calls(edit boot: BootAllocator) {
  permanent = boot.allocate(100, :permanent)
  boot.bytes(permanent).fill(0)
  startup = boot.allocate(100, :startup)
  boot.bytes(startup).fill(0)
  boot.reserve(Area.at(0x8000, 4))
  boot.bytes(permanent)[3] = 1
  boot.bytes(startup).store_le64(8, 77)
}

fn write_in_each_stage(take boot: BootAllocator) -> PageAllocator {
  blocks = List.filled_by(4, n => boot.allocate(100, Lifetime.all[n % 2]))
  for block in blocks { boot.bytes(block).fill(0) }
  var pages = boot.hand_over()
  for block in blocks { pages.bytes(block).fill(1) }
  _ = pages.reclaim()
  for block in blocks {
    if pages.is_live(block) { pages.bytes(block).fill(2) }
  }

  pages
}

fn write_in_a_closure(edit pages: PageAllocator) -> List<Block> {
  List.filled_by(4, _ => {
    block = pages.allocate()
    pages.bytes(block).fill(0)
    block
  })
}

fn write_in_nested_loops(edit pages: PageAllocator, blocks: [Block]) {
  for block in blocks {
    for i in 0..block.area.size() { pages.bytes(block)[i] = u8.wrap(i) }
  }
}

fn write_many_times(edit pages: PageAllocator, a: Block, b: Block) {
  pages.bytes(a)[0] = 1
  pages.bytes(b)[0] += 1
  pages.bytes(a).store_le64(8, 1)
  pages.bytes(b).store_le32(8, 1)
  pages.bytes(a)[1] = pages.bytes(b)[2]
  pages.bytes(b)[16..32].fill(7)
  for edit byte in pages.bytes(a) { byte ^= 3 }
  pages.bytes(a).swap(0, 1)
  pages.bytes(b).copy_items(0, 64, 32)
  pages.bytes(b).reverse()
}

fn write_through_a_name(edit pages: PageAllocator) {
  for _ in 0..10 {
    block = pages.allocate() catch _ { break }
    edit bytes = pages.bytes(block)
    for i in 0..bytes.size { bytes[i] = u8.wrap(i) }
    bytes.store_le64(0, 5)
  }
}

fn scramble(edit bytes: [u8]) {
  for edit byte in bytes { byte ^= 0x55 }
}

fn write_between_late_calls(edit pages: PageAllocator, header: [u8]) {
  while pages.free_pages() > 100 {
    address = pages.allocate().area.start
    block = pages.block_at(address) else panic("it was just taken")
    scramble(edit pages.bytes(block))
    pages.bytes(block)[..header.size].copy_from(header)
    pages.free(address)
    pages.reserve_page(address)
  }
}

type Kernel { pages: PageAllocator, stacks: List<Block> = [] }

fn Kernel.write_through_a_field(edit self) {
  stack = @pages.allocate(order: 2)
  @pages.bytes(stack).fill(0)
  @stacks.push(stack)
  for other in @stacks { @pages.bytes(other)[0] += 1 }
}

fn main() {
  var map = [Entry { start: 0, size: 0x10_0000, kind: :usable }]
  var boot = BootAllocator.new(List.filled(0x10_0000, u8(0)), 0, edit map)
  write_between_early_calls(edit boot)

  var pages = write_in_each_stage(boot)
  blocks = write_in_a_closure(edit pages)
  write_in_nested_loops(edit pages, blocks)
  write_many_times(edit pages, blocks[0], blocks[1])
  write_through_a_name(edit pages)
  write_between_late_calls(edit pages, [1, 2, 3])

  var kernel = Kernel { pages }
  kernel.write_through_a_field()
}
