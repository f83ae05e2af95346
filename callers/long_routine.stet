// Takes and changes more blocks in one routine than could be proved of writes through `bytes`.
import bootmem { BootAllocator, Entry }

fn main() {
  var map = [Entry { start: 0, size: 0x10_0000, kind: :usable }]
  var boot = BootAllocator.new(List.filled(0x10_0000, u8(0)), 0, edit map)
  boot.edit_bytes(boot.allocate(100, :permanent), (edit bytes) => bytes.fill(0))
  boot.edit_bytes(boot.allocate(200, :startup), (edit bytes) => bytes.fill(1))
  boot.edit_bytes(boot.allocate(300, :permanent), (edit bytes) => bytes.fill(2))
  boot.edit_bytes(boot.allocate(400, :startup), (edit bytes) => bytes.fill(3))
  boot.edit_bytes(boot.allocate(500, :permanent), (edit bytes) => bytes.fill(4))
  boot.edit_bytes(boot.allocate(600, :startup), (edit bytes) => bytes.fill(5))

  var pages = boot.hand_over()
  pages.edit_bytes(pages.allocate(0), (edit bytes) => bytes.fill(0))
  pages.edit_bytes(pages.allocate(1), (edit bytes) => bytes.fill(1))
  pages.edit_bytes(pages.allocate(2), (edit bytes) => bytes.fill(2))
  pages.edit_bytes(pages.allocate(0), (edit bytes) => bytes.fill(3))
  pages.edit_bytes(pages.allocate(1), (edit bytes) => bytes.fill(4))
  pages.edit_bytes(pages.allocate(2), (edit bytes) => bytes.fill(5))
  pages.edit_bytes(pages.allocate(0), (edit bytes) => bytes.fill(6))
  pages.edit_bytes(pages.allocate(1), (edit bytes) => bytes.fill(7))
  pages.edit_bytes(pages.allocate(2), (edit bytes) => bytes.fill(8))
  pages.edit_bytes(pages.allocate(0), (edit bytes) => bytes.fill(9))
  pages.edit_bytes(pages.allocate(1), (edit bytes) => bytes.fill(10))
  pages.edit_bytes(pages.allocate(2), (edit bytes) => bytes.fill(11))
  pages.edit_bytes(pages.allocate(0), (edit bytes) => bytes.fill(12))
  pages.edit_bytes(pages.allocate(1), (edit bytes) => bytes.fill(13))
  pages.edit_bytes(pages.allocate(2), (edit bytes) => bytes.fill(14))

  _ = pages.reclaim()
  for _ in 0..4 {
    pages.edit_bytes(pages.allocate(), (edit bytes) => {
      for i in 0..bytes.size { bytes[i] = u8.wrap(i) }
    })
  }
}
