# bootmem

bootmem gives a small kernel memory before it has a heap. It makes sense of the firmware's untidy memory map, and carves the first blocks that the kernel needs. It then hands every free page to a page allocator, and later takes back what was needed only for starting up. It needs no heap itself, since it keeps its growing records in the memory that they describe.

That memory is simulated. You give the package a list of bytes and the physical address of the first, and this page calls those bytes the *region*.

## How to boot with it

Add the package to your program with `stet add PATH/TO/THIS/FOLDER boot/bootmem`. A boot then has four steps.

1. **Read the map.** `BootAllocator.new` takes the region and the map, whose entries may overlap and come in any order. An entry says that an area is *usable*, *reserved* (never to be written) or *temporary* (not to be written until step 4). Where entries conflict, reserved wins over temporary, and temporary over usable. A byte that no entry mentions is reserved.
2. **Carve early blocks.** A *permanent* block lasts for good, and a *startup* block lasts until step 4. You can also reserve more areas now.
3. **Hand over.** `hand_over` turns the boot allocator into a `PageAllocator`, which has every page that's wholly free. It gives them out in *runs* of 2^order pages.
4. **Reclaim.** When the kernel has started, `reclaim` frees the startup blocks and the temporary areas.

```stet
import boot/bootmem { Area, BootAllocator, Entry }

fn main() {
  // Whatever has to survive goes in the map, since any usable byte may be written.
  var map = [
    Entry { start: 0, size: 0x10_0000, kind: :usable },
    Entry { start: 0, size: 0x8000, kind: :reserved },          // The kernel's image.
    Entry { start: 0x4_0000, size: 0x3000, kind: :temporary },  // The firmware's data.
  ]

  var boot = BootAllocator.new(List.filled(0x10_0000, u8(0)), 0, edit map)
  boot.reserve(Area.at(0x8_0000, 64))  // A bad cell.
  samples = boot.allocate(2000, :permanent)
  boot.edit_bytes(samples, (edit bytes) => bytes.fill(0))
  _ = boot.allocate(8192, :startup, align: 4096)

  var pages = boot.hand_over()
  Console.print("{pages.free_pages()} pages")  // 241 pages
  Console.print("{pages.reclaim()} more")      // 5 more

  stack = pages.allocate(order: 2)  // Four pages in a row.
  pages.edit_bytes(stack, (edit bytes) => bytes.fill(0))
  pages.free(stack.area.start)
  pages.reserve_page(0x9_0123)  // A cell that has gone bad since.
}
```

demo/main.stet is a longer example, which boots a volcano sensor and prints what becomes of its memory. Run it with `stet run demo/main.stet`.

### Zones

Many devices reach only low addresses, so `new` takes up to three `boundaries`. They cut the addresses into *zones*, which are numbered from 0 at the bottom. A boundary's own address is in the zone above it. Permanent blocks and pages come from the highest zone that has room, which saves low memory for the devices that need it. An early block may cross a boundary, but a run of pages never does. You can also give a zone a *floor*, which is a number of pages that it keeps from requests that reach above it.

```stet
import boot/bootmem { Area, BootAllocator, Entry }

fn main() {
  var map = [Entry { start: 0, size: 32 << 20, kind: :usable }]
  memory = List.filled(32 << 20, u8(0))
  boot = BootAllocator.new(memory, 0, edit map, boundaries: [1 << 20, 16 << 20])

  var pages = boot.hand_over()
  pages.set_floor(1, 256)  // Zone 1 keeps 256 pages from requests that reach above 16 MiB.

  // This device reaches only the first 16 MiB, so its buffer comes from zone 1.
  buffer = pages.allocate(order: 4, within: Area.at(0, 16 << 20))
  Console.print("buffer at 0x{buffer.area.start.hex(6)}")   // buffer at 0x100000
  Console.print("{pages.free_pages_in(1)} left in zone 1")  // 3824 left in zone 1
}
```

## The table and the directory

The allocator keeps two tables of its own. They take up usable bytes, so they explain most of its limits.

**The table** says what every byte of the region is used for. It has a row of 8 bytes for each *span*, which is a stretch of bytes that are all used in one way. Its first 32 rows are in the allocator's record, by which this page means the `BootAllocator` or `PageAllocator` value itself. When it outgrows those, it moves into the region, and doubles each time that it fills, if there's room. `reclaim` frees it, unless more than 32 reserved areas share pages with permanent blocks. Then it stays, since it's needed to keep blocks off those areas.

**The directory** has a byte for each page, which says whether that page is free, taken or neither. `new` gives it a place, so that the handover can't fail, and it's normally all that the allocator holds in the region after reclaiming. It covers each *bank*, which is a stretch of pages that each have a usable or temporary byte in the map. It leaves out the pages before the first bank, after the last, and in the seven widest *holes* between banks. So up to eight banks cost the same however far apart they are. With more, each page of the other holes costs a byte.

Until the handover, both tables move out of an area that you reserve, and out of the way of a block that fits nowhere else.

## Limits

- **The directory needs one gap that holds all of it.** For example, 512 MiB of 4 KiB pages need a gap of 128 KiB. If the map has a bad byte in every 128 KiB, it's refused, even though nearly all of the memory is usable.
- **`new` may write any usable byte before you can call `reserve`.** A long map puts the table in the region at once. Reserving those bytes later moves the table, but doesn't bring back what they held. So put everything that has to survive in the map.
- **The table shrinks only when it has to move, and never goes back into the allocator's record.** If a reservation merges thousands of spans into one, the table keeps the bytes that it had.
- **A freed block is live again once its pages are retaken.** A block is known only by its area and how it was given out. So one that you kept after `free` can write to its pages' next owner, and another allocator's block can pass for one of this one's.
- **Carving very many blocks is slow, and so are bounds that cut a fragmented zone.** Each early block takes time in proportion to the table's rows, which suits thousands of blocks and not hundreds of thousands. A request for pages whose bounds cut through a zone may look at every free run there. To avoid that, put a boundary at each device's limit.
- **Memory is trusted, except for the page that's being reserved.** So when a page fails, call `reserve_page` before anything else. A free page may hold the allocator's links in its first 16 bytes. If those have failed, then taking pages, freeing, reclaiming or reserving another page can panic, hang or write to the wrong place, even a reserved one. The same goes for a failed cell in the directory or the table, whose pages are in use and can't be reserved.
- **A long routine has to write through `edit_bytes` to be released.** You can also write through `bytes`, as in `pages.bytes(block).fill(0)`, but `stet release` then has to prove that your function leaves the allocator sound. That needs no help in a short function, even one with loops. In a long one, such as one that takes and clears a dozen blocks in turn, the prover gives up after some minutes, on one of this package's claims.

## The calls

| BootAllocator | What it does |
|-|-|
| `new(memory, base, edit map, page_size = 4096, boundaries = [])` | Takes charge of the bytes that start at the physical address `base`. It sorts the map in place. |
| `allocate(size, lifetime, align = 8, within)` | Carves a block `within` the bounds. A `:permanent` one gets the lowest of the places that start in the highest zone, and a `:startup` one gets the highest place. If no free place fits in any zone, the bytes under the two tables count as free too. |
| `reserve(area)` | Keeps an area from being written or given out. |
| `each_span(visit)` | Visits each span of the table, in order of address. |
| `hand_over()` | Uses up the boot allocator, and returns a PageAllocator. It can't fail. |

| PageAllocator | What it does |
|-|-|
| `reclaim()` | Frees the startup blocks, the temporary areas and usually the table, and returns how many pages that gained. |
| `allocate(order = 0, within)` | Takes 2^order pages, aligned to their size and wholly `within` the bounds, from the highest zone that can serve them. |
| `free(address)` | Gives back the pages that were taken at an address, and joins them to their free neighbors in the same zone. |
| `set_floor(zone, pages)` | Sets the floor of any zone but the top one. The zone then refuses a request that would leave it fewer free pages, unless the request's bounds end at or below the zone's upper boundary. Floors start at 0, may exceed what's free, and take no page back. |
| `reserve_page(address)` | Keeps the whole page that has this address from being written or given out, even by a later `reclaim`. It works whatever the page holds and whatever the floor, and there's no limit on how many pages are reserved. A repeat, a hole or a page outside the region changes nothing. |
| `free_pages()`, `free_pages_in(zone)` | Say how many pages are free, including those that a floor guards. |
| `block_at(address)` | Returns the block of pages that was taken at an address, if there is one. |

| Both | What it does |
|-|-|
| `is_live(block)` | Looks a block up in the allocator's records, and says whether its memory is given out. |
| `bytes(block)` | Returns a block's bytes, which the allocator never clears. It panics unless the block is live, so no block reaches a reserved byte, a free page or either table. |
| `edit_bytes(block, change)` | Calls `change` on those same bytes, and returns its result or passes on its failure. |
| `peek(area)` | Returns any part of the region to read. |

A call that's refused fails with a `Problem`, and leaves every block and reservation as it was.

| Problem | When |
|-|-|
| `:out_of_memory` | Nothing free fits the request, or floors guard all that does. For an early block, nothing would fit even with both tables gone. |
| `:no_room_for_table` | The table or the directory has to be placed, grow or move, and there aren't places for both. For an early block, no other place is then tried. |
| `:in_use` | Part of the area or page to reserve is in a live block, or after the handover, in one of the two tables. |
| `:not_allocated` | `free` was given an address that `allocate` didn't return, or that's already free. |

A mistake in the arguments panics. These rules are checked on every call:
- A size is positive, an address is from 0 to 2^56, and an order is from 0 to 52.
- An alignment or a page size is a power of two, and a page has at least 16 bytes.
- There are at most three boundaries, and they're strictly rising multiples of the page size, above 0 and below 2^56.
- A zone exists, and a floor isn't negative or for the top zone.
- `peek` stays inside the region, and `bytes` and `edit_bytes` are given a live block.

## How long the calls take

Carving a block and reserving an area take time in proportion to the table's rows, and a permanent block may take one pass over them for each zone. For an early block, `bytes` and `edit_bytes` make a binary search of the table, or after reclaiming read one byte for each of the block's pages. So call them once, outside a loop.

Freeing pages takes at most one step for each order, after one look through a list of up to eight banks. So does taking them, if the bounds take in each zone wholly or not at all. Where the bounds cut through a zone, the request walks that zone's free runs that are large enough, smallest first, until one has room inside the bounds.

Reserving a page takes a few steps for each order, and no more memory. If the page isn't free and the table is still there, it also searches that. If the page starts a free run and its links are damaged, it takes up to a step for each free run of that size in its zone. Once any page has been reserved, `reclaim` reads a byte of the directory for each page that it adds.

bench/main.stet times each stage on 1 GiB. These times are from one machine.

| Work | Time |
|-|-|
| Reading a map of a million entries | 200 ms |
| Handing that map over, and then reclaiming | 10 ms and 40 ms |
| Carving 20,000 blocks | 550 ms |
| Moving both tables out of blocks' way, with over 100,000 banks | 4 ms |
| Taking a page, with one zone or four | 75 ns |
| Freeing a page, in random order | 200 ns |
| Searching 120,000 free runs and finding nothing | 13 ms |
| Reserving a page, in random order | 230 ns |
| Reserving a damaged page among 500,000 free runs, which the benchmark has no way to do | 70 ms |

## What is proved

The proofs are about calls that return, on memory that keeps what's written to it. They hold for any map and any calls in any order, with the kernel's own writes through `bytes` and `edit_bytes` among them. Each call has its own claims, and proved.stet has the laws about whole boots.

**Reserved memory is left alone.**
- After `new`, every byte has the most restrictive kind that the map gives it, whatever the map's order.
- A byte that's reserved, by the map or by `reserve`, is never given out or written from then on. A temporary byte isn't written before it's reclaimed.
- `reserve` writes no byte of its area, even if the table grows or moves. If it succeeds, the whole area is reserved, and both tables lie outside it. It fails with `:in_use` exactly when part of the area is in a block.
- No address in a hole is ever free, taken or part of a live block, so `free` refuses it and `block_at` finds nothing there.

**What the kernel is given stays its own.**
- An early block takes only bytes that were free or under the two tables, which then lie outside it. It stays live, and the allocator writes none of its bytes, for as long as its lifetime lasts.
- A run takes only free pages, so no page is given out twice unless it's freed in between. The allocator writes nothing to pages while they're taken.
- `free` accepts exactly the addresses that `allocate` returned and that are still taken, and frees just those pages.
- A refused call leaves every block and reservation as it was, and after the handover, every page.

**Memory comes from where it was asked for.**
- An early block has the size and alignment that were asked for, and lies `within` its bounds.
- A permanent block starts in the highest zone where it fits, as low there as it can. A startup block goes as high as it can. The bytes under the tables count as free only if no free place fits.
- A run has the size that was asked for, is aligned to it, and lies `within` its bounds and in one zone. That's the highest zone that has such a run free and whose floor allows it.
- A request that reaches above a zone never takes it below its floor, or further below. Floors start at 0, only `set_floor` changes one, and it changes nothing else.

**No page is lost.**
- `hand_over` frees every wholly free page, and no other.
- `reclaim` leaves taken pages taken. Every other page is then free, unless it's reserved in whole or in part, or holds part of a permanent block, the directory or a table that stays. The table stays only if more than 32 reserved areas share pages with permanent blocks.
- `free_pages` is the number of pages that are free, and `free_pages_in` is the number of those that lie between the zone's boundaries. The zones' counts add up to the total.
- With no floors, exactly as many single pages can be taken as `free_pages` says.

**A refusal has a reason.**
- A run is refused only if no zone has one free inside the bounds that its floor allows.
- An early block is refused as `:out_of_memory` only if it wouldn't fit even with the tables gone.
- `reserve` never fails with `:no_room_for_table` if the table has a new home and the directory a place beside it, both outside the area. That home is on free bytes and has six spare rows, and the directory may also lie where either table was. Carving fails that way only if the block fits at some place that leaves no such pair.

**A bad page can be taken out of use.**
- `reserve_page` is refused, as `:in_use`, exactly when a byte of the page is in a live block or one of the two tables. If it succeeds, no byte of the page is written, free or in a block from then on, and the call itself writes none of them.
- A refusal, a repeat, or an address in a hole or outside the region changes nothing at all.
- Reserving a free page takes one from the total and from its zone's count. Reserving any other page changes no count.
- Whatever a free page holds, taking it out of the allocator's lists of free runs writes only the directory and other free pages. It leaves every other page as free or as taken as it was, and leaves those lists sound.
- With no floors, every run that could be taken before a page was reserved, and doesn't include it, still can be. With a floor, the lower count may get a request refused.

**The allocator keeps out of the way.**
- After `new`, both tables lie only on usable bytes, and neither ever moves onto a block or a reserved byte.
- When the table moves, it takes only bytes that were free, its old home is free again, and it says the same as before of every other byte.
- After `new`, and whenever it moves, the directory is where a permanent block aligned to 1 would go. Carving moves it only if the block lies on it. Every page of a bank has its own byte in it.
- `new`, `reserve`, `hand_over`, `reclaim`, `free`, `set_floor`, `reserve_page` and both `allocate`s never use the heap. Nor does `edit_bytes`, unless its `change` does.

## What is only tested

The rules below are tested by examples, and by random boots beside a model of every byte (tests/model.tests). Those boots lie anywhere up to 2^56, with any zones, bounds, floors and reserved pages, and some have maps that only just fit.

- No call panics on valid input, and every call ends.
- `new` accepts a map that has room for both tables. The proofs don't say that it ever succeeds.
- The table moves only when it's full, or in the way of a block, a reservation or the directory.
- A block or a reservation isn't refused with `:no_room_for_table` when the table could stay where it is. A block is judged by the one place that was chosen for it.
- A block that wouldn't fit even with the tables gone is refused as `:out_of_memory`, and not with another problem.
- The directory has no more bytes than this page says.
- Reserving a damaged page of any kind gives the same answer, counts and other bytes as it would have if the page were sound (bootmem.tests).
- `each_span` visits every span of the table.

That a kernel can be released is tried on the programs in callers/. `stet prove` covers them, and slow/release_callers.sh releases and runs each as a project of its own. test/readme_examples.sh runs the examples on this page. How long the calls take is only measured.
