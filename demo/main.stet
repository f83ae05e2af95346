// Boots a volcano sensor that has 1 MiB of memory, and prints what becomes of it.
import bootmem { Area, BootAllocator, Entry, Usage }

const base = 0x8000_0000
const memory_size = 1 << 20

// As firmware often does, it calls everything usable and then takes parts of that back.
const firmware_map = [
  Entry { start: base + 0xe_0000, size: 0x4_0000, kind: :reserved },  // Its own code.
  Entry { start: base, size: memory_size, kind: :usable },
  Entry { start: base + 0xc_8200, size: 0x2_0000, kind: :temporary },  // Calibration data.
  Entry { start: base, size: 0x1_2345, kind: :reserved },              // The kernel's image.
]

fn print_map(title: Str, boot: BootAllocator) {
  Console.print(title)
  boot.each_span(span => {
    size = span.area.size().with_commas().pad_start(9)
    Console.print("  {span.area.start.hex(8)} {size}  {span.usage.name}")
  })
}

fn print_total(boot: BootAllocator, usage: Usage) {
  var bytes = 0
  boot.each_span(span => if span.usage == usage { bytes += span.area.size() })
  Console.print("  {bytes.with_commas().pad_start(9)}  {usage.name}")
}

fn main() {
  var map = copy firmware_map
  var boot = BootAllocator.new(List.filled(memory_size, u8(0)), base, edit map)
  print_map("The firmware's map, tidied:", boot)

  // The seismometer writes its samples itself, and can reach only the first 256 KiB.
  samples = boot.allocate(16_384, :permanent, align: 4096, within: Area.at(base, 256 << 10))
  boot.edit_bytes(samples, (edit bytes) => bytes.fill(0))
  _ = boot.allocate(50_000, :startup)  // Room to unpack the calibration data.

  // A memory test finds bad cells, and there are too many for the table's built-in rows.
  for cell in 0..20 { boot.reserve(Area.at(base + 0x6_0000 + cell * 0x400, 4)) }
  Console.print("After two blocks and 20 bad cells:")
  for usage in Usage.all { print_total(boot, usage) }

  var pages = boot.hand_over()
  Console.print("Handed over {pages.free_pages()} pages.")
  Console.print("Reclaimed {pages.reclaim()} more.")

  heap = pages.allocate(order: 4)
  Console.print(
    "The real heap starts with {heap.area.size() >> 10} KiB at {heap.area.start.hex(8)}."
  )
}
