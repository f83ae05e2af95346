// Takes four pages into a list, and then clears each.
import bootmem { BootAllocator, Entry }

fn main() {
  var map = [Entry { start: 0, size: 0x10_0000, kind: :usable }]
  var pages = BootAllocator.new(List.filled(0x10_0000, u8(0)), 0, edit map).hand_over()
  blocks = List.filled_by(4, _ => pages.allocate())
  for block in blocks { pages.bytes(block).fill(0) }
}
