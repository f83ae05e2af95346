# bootmem

Memory for a kernel that has no heap yet. It makes sense of an untidy firmware map, carves early blocks from a simulated region of bytes, and keeps its growing table in that same region. Then it hands the rest to a buddy page allocator, and later reclaims what was needed only for starting up. What it keeps in the region after that is one byte for each page at most, and in one rare case the table too.

Add it to a program with `stet add PATH/TO/THIS/FOLDER boot/bootmem`.

```stet
import boot/bootmem { Area, BootAllocator, Entry }

fn main() {
  // Whatever has to survive goes in the map, since any usable byte may be written.
  var map = [
    Entry { start: 0, size: 0x10_0000, kind: :usable },
    Entry { start: 0, size: 0x8000, kind: :reserved },          // The kernel's image.
    Entry { start: 0x4_0000, size: 0x3000, kind: :temporary },  // The firmware's data.
  ]

  var boot = BootAllocator.new(List.filled(0x10_0000, u8(0)), 0, edit map)
  boot.reserve(Area.at(0x8_0000, 64))  // A bad cell.
  samples = boot.allocate(2000, :permanent)
  boot.edit_bytes(samples, (edit bytes) => bytes.fill(0))
  _ = boot.allocate(8192, :startup, align: 4096)

  var pages = boot.hand_over()
  Console.print("{pages.free_pages()} pages")  // 241 pages
  Console.print("{pages.reclaim()} more")      // 5 more

  stack = pages.allocate(order: 2)  // Four pages in a row.
  pages.edit_bytes(stack, (edit bytes) => bytes.fill(0))
  pages.free(stack.area.start)
  pages.reserve_page(0x9_0123)  // A cell that has gone bad since.
}
```

demo/main.stet boots a volcano sensor, and prints what becomes of its memory. Build it with `stet build demo/main.stet -o tmp/demo`.

## Zones

Many devices reach only low addresses, so `new` takes up to three `boundaries`. They cut the addresses into zones, numbered from 0 at the bottom, and a boundary's own address is in the zone above it. Permanent blocks, the page directory and pages then come from the highest zone that has room. An early block may cross a boundary, but a run of pages never does.

```stet
import boot/bootmem { Area, BootAllocator, Entry }

fn main() {
  var map = [Entry { start: 0, size: 32 << 20, kind: :usable }]
  memory = List.filled(32 << 20, u8(0))
  boot = BootAllocator.new(memory, 0, edit map, boundaries: [1 << 20, 16 << 20])

  var pages = boot.hand_over()
  pages.set_floor(1, 256)  // Zone 1 keeps 256 pages from requests that reach above 16 MiB.

  // This device reaches only the first 16 MiB, so its buffer comes from zone 1.
  buffer = pages.allocate(order: 4, within: Area.at(0, 16 << 20))
  Console.print("buffer at 0x{buffer.area.start.hex(6)}")   // buffer at 0x100000
  Console.print("{pages.free_pages_in(1)} left in zone 1")  // 3824 left in zone 1
}
```

## The calls

| BootAllocator | What it does |
|-|-|
| `new(memory, base, edit map, page_size = 4096, boundaries = [])` | Takes the bytes that start at the physical address `base`, and sorts the map in place. Reserved wins over temporary, and temporary over usable. What no entry mentions is reserved. |
| `allocate(size, lifetime, align = 8, within)` | Carves a `:permanent` block at the lowest of the places that start in the highest zone, or a `:startup` one at the highest place. If no free place fits in any zone, the bytes under the allocator's own tables count as free too, and the tables move out of the block's way. |
| `reserve(area)` | Keeps an area from being written or given out. The allocator's own tables move out of it. |
| `each_span(visit)` | Visits the tidied map, with what has been carved from it. |
| `hand_over()` | Uses up the boot allocator, and returns a PageAllocator that has every wholly free page. It can't fail. |

| PageAllocator | What it does |
|-|-|
| `reclaim()` | Frees the startup blocks, the temporary areas and the boot table, and returns how many pages that gained. The table stays if more than 32 reserved areas share pages with permanent blocks, since `bytes` then needs it to protect them. |
| `allocate(order = 0, within)` | Takes 2^order pages, aligned to their size and wholly `within` the bounds, from the highest zone that can serve them. |
| `set_floor(zone, pages)` | Has any zone but the top one refuse a request that would leave it fewer free pages than this, unless the request's bounds end at or below the zone's upper boundary. Floors start at 0, may exceed what's free, and take no page back. |
| `free(address)` | Gives them back, and joins them to their free neighbors in the same zone. |
| `reserve_page(address)` | Keeps the whole page that has this address from being written or given out, even by a later `reclaim`. If the page was free, the total and its zone's count drop by one, whatever the floor. It does the same whatever the page's own bytes hold. There's no limit on how many are reserved, and a repeat, a hole or a page outside the region changes nothing. |
| `free_pages()`, `free_pages_in(zone)` | Say how many pages are free, including those that a floor guards. |
| `block_at(address)` | Says which pages were taken at an address. |

Both have `bytes(block)`, to read a block, `edit_bytes(block, change)`, to change one in place, and `peek(area)`, to read any part of the region. Blocks aren't cleared. `bytes` and `edit_bytes` panic unless `is_live(block)`, which looks the block up in the allocator's own records, so no block reaches a reserved byte, a free page or the allocator's tables. But a block is known only by its area and how it was given out, so one that was freed is live again if the same pages are taken again, and another allocator's can pass for one of this one's.

A kernel can also write through `bytes`, as in `pages.bytes(block).fill(0)`, but its release then has to prove that the function which does so leaves the allocator sound. That needs no proof steps in a short function, even one with loops. In a long one, such as one that takes and clears a dozen blocks one after another, the prover gives up after some minutes, on a claim in bootmem.stet. `edit_bytes` has no such limit. It returns what `change` returns, and passes on its failure.

A call that's refused fails with a `Problem`, and leaves every block and reservation as it was.

| Problem | When |
|-|-|
| `:out_of_memory` | Nothing free fits the request, or floors guard all that does. For an early block, nothing would fit even with the allocator's tables gone. |
| `:no_room_for_table` | One of the allocator's tables has to be placed, grow or move, and there aren't places for both. For an early block, no other place is then tried. |
| `:in_use` | Part of the area or page to reserve is in a live block, or after the handover, in one of the allocator's tables. |
| `:not_allocated` | `free` was given an address that `allocate` didn't return, or that's already free. |

## What it costs

The page directory has one byte for each page of a bank, which is a longest run of pages that each have a usable or temporary byte in the map. It has none for the pages before the first bank, after the last, or in the seven widest holes between banks. So up to eight banks cost the same however far apart they are, and with more, each page of the other holes costs a byte. The allocator's own record says which holes are left out.

The table has 8 bytes for each span. Its first 32 rows are in the allocator's own record, and after that it moves into the region and doubles as it fills. Carving and reserving take time in proportion to its rows, which suits hundreds or thousands of early blocks, and not millions. A permanent block may take one pass over them for each zone. For an early block, `bytes` and `edit_bytes` make a binary search of the table, or after reclaiming read one byte for each of the block's pages, so call them once outside a loop.

Zones and their lists are in the allocator's record, and not in the region. Freeing pages takes at most one step for each order, after one look through a list of up to eight banks. So does taking them, after a look at up to four zones, if there are no bounds or they take in each zone wholly or not at all. Where the bounds cut through a zone, the request walks that zone's free runs that are large enough, smallest first, until one has room inside the bounds. At worst that's a step for each free run in the one or two zones that are cut, so it grows as they fragment. To avoid it, put a boundary at each device's limit.

A reserved page is marked in its own byte of the directory, so it takes no more room. Reserving one takes a few steps for each order, or if it isn't free and the table is still there, a binary search of that and a look at the page's rows. If it starts a free run and its links are damaged, it also takes up to a step for each free run of that size in its zone. Once any page has been reserved, `reclaim` reads a byte of the directory for each page that it adds.

bench/main.stet times each stage on 1 GiB. On one machine, a map of a million entries took 200 ms to read, its handover 10 ms and its reclaiming 40 ms. Carving 20,000 blocks took 550 ms. A page took 75 ns to take, and 200 ns to free in random order. With over 100,000 banks, moving both tables out of blocks' way took 4 ms. Four zones made taking a page no slower, and a search of 120,000 free runs that found nothing took 13 ms. Reserving every page in random order took 230 ns each. Reserving a damaged one among 500,000 free runs, which the benchmark has no way to do, took 70 ms.

## How sure it is

The proofs are about calls that return. proved.stet has the laws about whole boots, which hold for any map and any calls in any order, with the kernel's own writes through `bytes` and `edit_bytes` among them.

Memory is trusted to keep what's written to it, apart from the one page that `reserve_page` is reserving. So reserve a failed page before any other call. A free page may hold the allocator's links in its first 16 bytes, and if those have failed, taking pages, freeing, reclaiming or reserving another page can panic, hang or write to the wrong place, even a reserved one. The same goes for a failed cell in the directory or the table, whose pages are in use and can't be reserved.

**Proved**
- After `new`, every byte has the most restrictive kind that the map gives it, whatever the map's order. The allocator's own tables lie only on bytes that are usable.
- A byte that's reserved, by the map or by `reserve`, is never given out or written from then on. A temporary byte isn't written before it's reclaimed.
- `reserve` writes no byte of its area, even if the table grows or moves. If it succeeds, the whole area is reserved, and both of the allocator's tables lie outside it. It fails with `:in_use` exactly when part of the area is in a block.
- A carved block takes only bytes that were free or under the allocator's own tables, which then lie outside it. It has the size and alignment that were asked for, and lies `within` its bounds. It stays live, and the allocator writes none of its bytes, for as long as its lifetime lasts.
- A permanent block starts in the highest zone where it fits, as low there as it can. A startup block goes as high as it can. The bytes under the tables count as free only if no free place fits. Carving fails with `:out_of_memory` only if the block wouldn't fit even with the tables gone.
- Neither table ever moves onto a block or a reserved byte, and carving moves the directory only if the block lies on it.
- After `new`, and whenever it moves, the directory is where a permanent block aligned to 1 would go.
- When the table moves, it takes only bytes that were free, its old home is free again, and it says the same as before of every other byte.
- `reserve` never fails with `:no_room_for_table` if the table has a new home and the directory a place beside it, both outside the area. That home is on free bytes and has six spare rows, and the directory may also lie where either table was. Carving fails that way only if the block fits at some place that leaves no such pair.
- `hand_over` frees every wholly free page, and no other.
- `reclaim` leaves taken pages taken. Every other page is then free, unless it's reserved in whole or in part, or holds part of a permanent block, the page directory or a table that stays. The table stays only if more than 32 reserved areas share pages with permanent blocks.
- The page allocator's `allocate` takes only free pages, in an aligned run of the right size, so no page is given out twice unless it's freed in between. The allocator writes nothing to pages while they're taken.
- Pages lie `within` their bounds, and in one zone. That's the highest zone that has such a run free and whose floor allows it, and the request is refused as `:out_of_memory` only if there's none.
- A request that reaches above a zone never takes it below its floor, or further below. Floors start at 0, only `set_floor` changes one, and it changes nothing else.
- `free` accepts exactly the addresses that `allocate` returned and that are still taken, and frees just those pages. `free_pages` is the number that are free, `free_pages_in` is the number of those that lie between the zone's boundaries, and the zones' counts add up to the total.
- With no floors, exactly as many single pages can be taken as `free_pages` says.
- `reserve_page` is refused, as `:in_use`, exactly when a byte of the page is in a live block or one of the allocator's tables. If it succeeds, no byte of the page is written, free or in a block from then on, and the call itself writes none of them. A refusal, a repeat, or an address in a hole or outside the region changes nothing at all.
- Whatever a free page holds, taking it out of the free lists writes only the directory and other free pages, leaves every other page as free or as taken as it was, and leaves the lists sound.
- Reserving a free page takes one from the total and from its zone's count. Reserving any other page changes no count.
- With no floors, every run that could be taken before a page was reserved, and doesn't include it, still can be. With a floor, the lower count may get a request refused.
- Every page of a bank has its own byte in the directory. No address in a hole is ever free, taken or part of a live block, so `free` refuses it and `block_at` finds nothing there.
- A refused call leaves every block and reservation as it was, and after the handover, every page.
- `new`, `reserve`, `hand_over`, `reclaim`, `free`, `set_floor`, `reserve_page` and both `allocate`s never use the heap. Nor does `edit_bytes`, unless its `change` does.

**Only tested,** by examples and by random boots beside a model of every byte (tests/model.tests). Those lie anywhere up to 2^56, with any zones, bounds, floors and reserved pages, and some have maps that only just fit.
- No call panics on valid input, and every call ends.
- The table moves only when it's full, or in the way of a block, a reservation or the directory. `:no_room_for_table` doesn't come when the table could stay where it is, and a block is judged by the one place that was chosen for it. It's only tested that `new` ever succeeds.
- A block that wouldn't fit even with the tables gone is refused as `:out_of_memory`, and not with another problem.
- The page directory has no more bytes than "What it costs" says.
- Reserving a damaged page of any kind gives the same answer, counts and other bytes as it would have if the page were sound (bootmem.tests).
- `each_span` visits every span of the table.

That a kernel can be released is tried on the programs in callers/. `stet prove` covers them, and slow/release_callers.sh releases and runs each as a project of its own.

How long the calls take is only measured.

**Checked at run time,** with a panic: that a size is positive, that an alignment or a page size is a power of two, that a page has at least 16 bytes, that an order is from 0 to 52, that an address is from 0 to 2^56, that there are at most three boundaries and they're strictly rising multiples of the page size, above 0 and below 2^56, that a zone exists, that a floor isn't negative or for the top zone, that `peek` stays inside the region, and that `bytes` or `edit_bytes` is given a block that's live in this allocator.
