// Clears each of three blocks as it takes it, and then frees the first.
import bootmem { BootAllocator, Entry }

fn main() {
  var map = [Entry { start: 0, size: 0x10_0000, kind: :usable }]
  var pages = BootAllocator.new(List.filled(0x10_0000, u8(0)), 0, edit map).hand_over()
  first = pages.allocate()
  pages.bytes(first).fill(0)
  second = pages.allocate()
  pages.bytes(second).fill(0)
  run = pages.allocate(order: 2)
  pages.bytes(run).fill(0)
  pages.free(first.area.start)
}
