// Laws about whole boots. Each is a function that makes any calls a kernel could, in any order.
// This file is only here for its proofs, and the package's users can't import it.
import ./bootmem { Alignment, Area, Block, BlockSize, BootAllocator, Lifetime }

// A write may name any block at all, even one that's stale or another allocator's.
pub type BootCall =
  | allocate(BlockSize, Lifetime, Alignment, Area)
  | reserve(Area)
  | write(Block, Size, u8)

pub fn make_boot_calls(edit boot: BootAllocator, calls: [BootCall]) {
  claim protects(old boot, boot)

  for call in calls {
    invariant protects(old boot, boot)

    match call {
      :allocate(size, lifetime, align, within) => {
        _ = boot.allocate(size, lifetime, align, within) catch _ { continue }
      }
      :reserve(area) => boot.reserve(area) catch _ { continue }
      :write(block, at, value) => write_early(edit boot, block, at, value)
    }
  }
}

// A block stays its owner's, and a reserved or temporary byte is neither written nor given out.
spec fn protects(before: BootAllocator, after: BootAllocator) -> Bool {
  every address: Int {
    (was, now) = (before.owner(address), after.owner(address))
    (was is :free or now == was or (was is :temporary and now is :reserved))
      and if was is :reserved | :temporary { after.byte(address) == before.byte(address) }
  }
}

// A write through `bytes` reaches only that block, and only bytes that have been given out.
pub fn write_early(edit boot: BootAllocator, block: Block, at: Size, value: u8) {
  claim every address: Int {
    boot.usage(address) == (old boot).usage(address)
      and (boot.byte(address) == (old boot).byte(address)
        or (block.area.has(address) and boot.usage(address) is :permanent | :startup))
  }

  boot.bytes(block)[at] = value
}
