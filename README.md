# bootmem

Memory for a kernel that has no heap yet. It makes sense of an untidy firmware map, carves early blocks from a simulated region of bytes, and keeps its growing table in that same region. Then it hands the rest to a buddy page allocator, and later reclaims what was needed only for starting up. All that it keeps in the region after that is one byte for each page.

Add it to a program with `stet add PATH/TO/THIS/FOLDER boot/bootmem`.

```stet
import boot/bootmem { Area, BootAllocator, Entry }

fn main() {
  // Whatever has to survive goes in the map, since any usable byte may be written.
  var map = [
    Entry { start: 0, size: 0x10_0000, kind: :usable },
    Entry { start: 0, size: 0x8000, kind: :reserved },          // The kernel's image.
    Entry { start: 0x4_0000, size: 0x3000, kind: :temporary },  // The firmware's data.
  ]

  var boot = BootAllocator.new(List.filled(0x10_0000, u8(0)), 0, edit map)
  boot.reserve(Area.at(0x8_0000, 64))  // A bad cell.
  samples = boot.allocate(2000, :permanent)
  boot.bytes(samples).fill(0)
  _ = boot.allocate(8192, :startup, align: 4096)

  var pages = boot.hand_over()
  Console.print("{pages.free_pages()} pages")  // 241 pages
  Console.print("{pages.reclaim()} more")      // 5 more

  stack = pages.allocate(order: 2)  // Four pages in a row.
  pages.bytes(stack).fill(0)
  pages.free(stack.area.start)
}
```

demo/main.stet boots a volcano sensor, and prints what becomes of its memory. Build it with `stet build demo/main.stet -o tmp/demo`.

## The calls

| BootAllocator | What it does |
|-|-|
| `new(memory, base, edit map, page_size = 4096)` | Takes the bytes that start at the physical address `base`, and sorts the map in place. Reserved wins over temporary, and temporary over usable. What no entry mentions is reserved. |
| `allocate(size, lifetime, align = 8, within)` | Carves a `:permanent` block at the lowest address that fits, or a `:startup` one at the highest. |
| `reserve(area)` | Keeps an area from being written or given out. The allocator's own tables move out of it. |
| `each_span(visit)` | Visits the tidied map, with what has been carved from it. |
| `hand_over()` | Uses up the boot allocator, and returns a PageAllocator that has every wholly free page. It can't fail. |

| PageAllocator | What it does |
|-|-|
| `reclaim()` | Frees the startup blocks, the temporary areas and the boot table, and returns how many pages that gained. |
| `allocate(order = 0)` | Takes 2^order pages, aligned to their size. |
| `free(address)` | Gives them back, and joins them to their free neighbors. |
| `free_pages()`, `block_at(address)`, `is_live(block)` | Say how many pages are free, which were taken at an address, and whether a block is still given out. |

Both have `bytes(block)`, to read or change a block, and `peek(area)`, to read any part of the region. Blocks aren't cleared. `bytes` panics unless `is_live(block)`, which looks the block up in the allocator's own records, so it refuses one that's stale, or that another allocator carved from bytes which this one hasn't given out.

A call that's refused fails with a `Problem`, and leaves every block and reservation as it was.

| Problem | When |
|-|-|
| `:out_of_memory` | Nothing free fits the request. |
| `:no_room_for_table` | One of the allocator's tables has to be placed, grow or move, and no gap would hold it. |
| `:in_use` | Part of the area to reserve is in a block. |
| `:not_allocated` | `free` was given an address that `allocate` didn't return, or that's already free. |

## What it costs

The table has 8 bytes for each span. Its first 32 rows are in the allocator's own record, and after that it moves into the region and doubles as it fills. Carving and reserving take time in proportion to its rows, which suits hundreds or thousands of early blocks, and not millions. Taking or freeing pages takes at most one step for each order.

bench/main.stet times each stage on 1 GiB. On one machine, a map of a million entries took 70 ms to read, the handover 3 ms, and carving 20,000 blocks 240 ms. A page took 35 ns to take, and 90 ns to free in random order.

## How sure it is

**Proved**
- `reserve` writes no byte of the area that it's reserving, even if the table grows or moves. If it succeeds, both of the allocator's tables lie outside that area.
- A carved block has the size and alignment that were asked for, and lies `within` its bounds. Carving it writes none of its bytes, and leaves the table outside it.
- Reading a sorted map gives every address the most restrictive kind that covers it. Sorting the map, and storing what was read in the table, are only tested.
- Rounding an area to pages keeps all of its whole pages, and no partial one.
- `new`, `reserve`, `hand_over`, `reclaim`, `free` and both `allocate`s never use the heap.

**Only tested,** by examples and by random boots beside a model of every byte (tests/model.tests)
- No later call writes a reserved byte or a block, or a temporary byte before it's reclaimed.
- Blocks take only free bytes, at the lowest or highest place that fits, and a call is refused only for the reasons above.
- When the table moves, the new copy is protected and the old one is free again.
- Every wholly free page is handed over exactly once, and no other page is. After reclaiming, only pages with a reserved byte, a permanent block or the page directory are held back.

**Checked at run time,** with a panic: that a size is positive, that an alignment or a page size is a power of two, that a page has at least 16 bytes, that no address passes 2^56, that `peek` stays inside the region, and that `bytes` isn't given a block that's no longer live.
