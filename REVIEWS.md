# Reviews

## 2027-01-08, at 401a0a4

**No bug found.**

### What I tried
- A million random maps, of which 730,000 booted, beside a model of every byte written for this review. Regions had 1 to 4,000 bytes and lay anywhere up to 2^56, pages had 16 to 2^56 bytes, and entries were empty, repeated or ran past 2^64. Blocks and reservations were aimed at the edges of spans and of both tables. Taking, freeing, floors, `reserve_page` and `reclaim` then came in any order. There was no panic, stray write, wrong place, wrong count or unexplained refusal of those calls. I didn't judge the maps that `new` refused.
- Six maps of a million entries (tied, nested, sorted, reversed, at powers of two and near 2^64). Each booted in under half a second.
- 5 GiB in four zones, with every other page of a 2 GiB temporary area reserved before reclaiming. Exactly the counted pages could be taken, and no reserved one.
- The README's first example in a new program that adds the package, the demo and the benchmark. Keeping a page's `bytes` past its `free` doesn't compile.

### For the owner to decide
README.md or NOTES.md already names each of these, but each could hurt a user. The worst is first.

1. **Should `reserve_page` survive a failed cell in the page's first 16 bytes?** Take 256 KiB at 0, with a reserved first page and a boundary at 0x10000. After the handover, flip one bit in 0x20000 to 0x20010, and reserve that address. Of the 128 bits, 126 made the call panic. With the other two (the lowest of 0x20007 and of 0x2000F), it succeeded and **overwrote 8 bytes of the reserved first page**. The simulated memory can't fail, so I flipped the bit in a scratch copy of the package, and don't count this as a bug. But failed cells are what the call is for.
2. **Should a freed block be able to reach its pages' next owner?** Take a page as `a`, free it, and take a page as `b`. Filling `bytes(a)` then overwrites `b` with no panic. An earlier ticket accepted this.
3. **Is a bounded request quick enough without a boundary?** On 1 GiB with every other page freed in rising order, taking 2,000 pages within the first 16 MiB took 24 s. With a boundary at 16 MiB it took 6 ms.
4. **Is carving quick enough?** 10,000 permanent blocks of 20 bytes took 0.2 s, and 100,000 took 25 s.
5. **Should an address just outside the region be refused?** With 0x3F800 usable bytes at 0 and one startup block of 8 bytes, `reserve_page(0x3F900)` is refused as `:in_use`. The ticket can be read either way, and refusing seems the safer one.

### What README.md calls proved
I read each sentence against its claims, and two things could mislead.
- "Every run that could be taken before [reserving a page], and doesn't include the page, still can be" left out the ticket's "with no floors". Its claim asks again with bounds that are just the run, which no floor stops. On the ticket's board with a floor of 8 in zone 0, eight pages within 0x8000 to 0x11000 are at 0x8000. If page 0 is reserved first, that request is refused, as the rule for floors requires.
- It didn't say that the proofs assume memory that keeps what's written to it, which matters in case 1 above.
