# Reviews

## 2027-01-08, at 401a0a4

**No bug found.**

### What I tried
- A million random maps, of which 730,000 booted, beside a model of every byte written for this review. Regions had 1 to 4,000 bytes and lay anywhere up to 2^56, pages had 16 to 2^56 bytes, and entries were empty, repeated or ran past 2^64. Blocks and reservations were aimed at the edges of spans and of both tables. Taking, freeing, floors, `reserve_page` and `reclaim` then came in any order. There was no panic, stray write, wrong place, wrong count or unexplained refusal of those calls. I didn't judge the maps that `new` refused.
- Six maps of a million entries (tied, nested, sorted, reversed, at powers of two and near 2^64). Each booted in under half a second.
- 5 GiB in four zones, with every other page of a 2 GiB temporary area reserved before reclaiming. Exactly the counted pages could be taken, and no reserved one.
- The README's first example in a new program that adds the package, the demo and the benchmark. Keeping a page's `bytes` past its `free` doesn't compile.

### For the owner to decide
README.md or NOTES.md already names each of these, but each could hurt a user. The worst is first.

1. **Should `reserve_page` survive a failed cell in the page's first 16 bytes?** Take 256 KiB at 0, with a reserved first page and a boundary at 0x10000. After the handover, flip one bit in 0x20000 to 0x20010, and reserve that address. Of the 128 bits, 126 made the call panic. With the other two (the lowest of 0x20007 and of 0x2000F), it succeeded and **overwrote 8 bytes of the reserved first page**. The simulated memory can't fail, so I flipped the bit in a scratch copy of the package, and don't count this as a bug. But failed cells are what the call is for.
2. **Should a freed block be able to reach its pages' next owner?** Take a page as `a`, free it, and take a page as `b`. Filling `bytes(a)` then overwrites `b` with no panic. An earlier ticket accepted this.
3. **Is a bounded request quick enough without a boundary?** On 1 GiB with every other page freed in rising order, taking 2,000 pages within the first 16 MiB took 24 s. With a boundary at 16 MiB it took 6 ms.
4. **Is carving quick enough?** 10,000 permanent blocks of 20 bytes took 0.2 s, and 100,000 took 25 s.
5. **Should an address just outside the region be refused?** With 0x3F800 usable bytes at 0 and one startup block of 8 bytes, `reserve_page(0x3F900)` is refused as `:in_use`. The ticket can be read either way, and refusing seems the safer one.

### What README.md calls proved
I read each sentence against its claims, and two things could mislead.
- "Every run that could be taken before [reserving a page], and doesn't include the page, still can be" left out the ticket's "with no floors". Its claim asks again with bounds that are just the run, which no floor stops. On the ticket's board with a floor of 8 in zone 0, eight pages within 0x8000 to 0x11000 are at 0x8000. If page 0 is reserved first, that request is refused, as the rule for floors requires.
- It didn't say that the proofs assume memory that keeps what's written to it, which matters in case 1 above.

## 2027-01-08, a second review, at 100298e

**Two bugs found.** Neither loses data or writes a reserved byte.

### Bugs
1. **An ordinary program that writes to its pages can't be released.** Run `stet new . tool`, remove its sample files, add the package as README.md says, and make this src/main.stet:

   ```stet
   import boot/bootmem { BootAllocator, Entry }

   fn main() {
     var map = [Entry { start: 0, size: 0x10_0000, kind: :usable }]
     var pages = BootAllocator.new(List.filled(0x10_0000, u8(0)), 0, edit map).hand_over()
     blocks = List.filled_by(4, _ => pages.allocate())
     for block in blocks { pages.bytes(block).fill(0) }
   }
   ```

   - **Right:** `stet release` passes. SPEC.md asks for a package that other programs import, and this one only clears its own live pages, and has no claims.
   - **Seen:** it builds and runs, but after a minute `stet release` fails with "the claim at deps/boot.bootmem/bootmem.stet:416 isn't proved". `stet prove --thorough` fails too. The claim is about the package's private fields, and README.md gives no warning.
   - It needs no loop. After the handover, take and clear a page, another page and then a run of order 2, and free the first. That fails at line 420.
   - Both are released if each write is made through a one-line function of the caller's. So is the README's first example as it stands, and so were nine other small callers.

2. **The table grows into the room that the directory needs, so a call that fits is refused.** This is rare, since the call has to cover both tables and leave little else. Take 3 MiB at 0, all usable, but with the first 40 pages alternately reserved and temporary, starting with a reserved one. Reserve the last 16 bytes. There are now 45 spans, the directory has 760 bytes at 0x28000, and the table has 784 at 0x2FFA00. Then call `allocate(0x2D7B00, :permanent)`, or reserve 0x28000 to 0x2FFB00.
   - **Right:** it succeeds. It leaves 1,264 bytes in a row, and the directory and a table with six spare rows need only 760 and 408. That table fits at 0x2FFE58, clear of its old home. NOTES.md says that if the table "would crowd out the page directory, it grows by less", and README.md that `:no_room_for_table` "comes only when the tables can't be placed".
   - **Seen:** the table moves to 608 bytes at 0x2FFD90, which leaves 656, and the call fails with `:no_room_for_table`. Carving again fails too. A block of 0x2D7A01 bytes is given, with the directory on the table's old home, so that place isn't ruled out.

### What I tried
- A million tight maps, with 35 million early calls, many aimed at the tables. Each `:no_room_for_table` was judged by a search for places for both tables. All 101,000 refusals by `new` followed the notes. In 79 later refusals both tables could have been placed, with the directory on the table's old home. Growing by less was enough in 21 of them, as in bug 2, and the rest needed the table somewhere else.
- 200,000 pairs of boots, with one's blocks offered to the other, before and after reclaiming. None reached a reserved byte, a free page or the directory.
- Each run-time check in README.md, at its edges, from a program that adds the package. All were as it says. Changing or forging a block's area doesn't compile, nor does handing over twice.
- `stet release` of the package itself, which passes, and of small programs that add it.

### For the owner to decide
NOTES.md names the rule behind each of these. The worst is first, and the five above are still open.

1. **Should the directory have to be in one piece?** With 512 MiB at 0 and a bad byte at every multiple of 128 KiB, `new` refuses the map. If those bytes are reserved in rising order instead, the one at 0x1FFC0000 is refused, before the handover and after it. So the directory stays on a cell that's known to be bad, with 126,920 pages free.
2. **Should `new` write before the kernel can call `reserve`?** Take 1 MiB at 0, with a bad byte at 0x1000, 0x2000 and so on, and then reserve the top 64 KiB. With 15 bad bytes in the map, that area is intact. With 16, the table has overwritten 280 bytes of it, and `reserve` still succeeds. An earlier ticket accepted this.
3. **Should the table shrink?** On 4 MiB, a map had 10,000 bad bytes that one reservation then covered, and 33 more in a permanent block's page. The table that stayed after reclaiming had 321,168 bytes for 71 spans, where NOTES.md says about 8 to 16 for each. Nor does a table go back into the allocator's record, so one of four rows can still get a call refused.
4. **Should the table make way for the directory?** On bug 2's board, a permanent block of 0x2D7A00 bytes is refused with `:no_room_for_table`, though one that's a byte larger is given.
