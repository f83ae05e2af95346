# Notes

## Rules that must always hold
1. Where map entries conflict, the more restrictive one wins: reserved, then temporary, then usable.
2. Reserved bytes are never written, and temporary bytes aren't written until they're reclaimed.
3. No byte has two owners. A block keeps what the kernel put in it for as long as it's the kernel's.
4. A table that grows or moves never lands on an area that's being reserved, or on a block, including the one that's being carved. Its new copy is protected, and its old one is free again.
5. Every wholly free page of every bank is handed over exactly once, to its own zone. No other page ever is, so none of a hole, and none that has been reserved since the handover. With no floors, exactly as many single pages can be taken as are said to be free.
6. After reclaiming, the allocator holds nothing in the region but the directory, which has one byte for each page at most. Rule 2 comes first, so the table stays too if more than 32 reserved areas share pages with permanent blocks.
7. The allocator's own tables cause no needless refusal. An early block is never refused as out of memory because they're in its way, and no block or reservation is refused for lack of room for them while both could go to places that README.md and the rules below allow.
8. Pages lie within their request's bounds and in one zone, and never come from a zone while a higher one could serve the request.
9. A request that reaches above a zone never takes it below its floor.
10. Whatever a page holds, reserving it writes no reserved byte and no block, and costs no other page. With no floors, every run that could be taken before, and doesn't include the page, still can be.

## Other rules

### The map and reservations
- A temporary area is memory even with no usable entry under it, so `reclaim` frees its pages.
- Parts of an entry or a reservation that lie outside the region are ignored. A page that's only partly inside it is never handed over, but can be part of a bank, since early blocks may lie there.
- `reserve_page` refuses an address just outside the region as in use if its page is partly inside, and in use there.
- A temporary area isn't a block, so its pages can be reserved before they're reclaimed. Reclaiming then doesn't write, free or count them.

### Blocks
- An early block can't be freed by itself. One that's needed only briefly is a startup block, and a permanent one is never freed.
- An early block is known by its area and its lifetime, and not by who carved it. Another allocator's counts as live if this one gave out those bytes for that lifetime too, or, after reclaiming, if they're left over in a permanent block's page.

### Where the tables go
- The directory's size is settled by the map, and later reservations don't shrink it.
- When the directory moves, its own old bytes count as free. It never takes a worse place to save a row in the table.
- The table makes way for the directory only when the directory has to move, and fits nowhere without the table's bytes.
- Placing the directory counts as needing one more row, or two if it would start at a zone's boundary with free bytes on both sides of it. If the table can't move, a block or a reservation isn't refused over a row that the directory doesn't use, as when it exactly fills a gap. A map is refused even then.
- The table takes no notice of zones, and goes as high as it can. If both tables need a place, the table gets its own first, so it may leave the directory only a lower zone.
- If memory is too short for the table to double, or that would crowd out the directory, it grows by less. A new home needs at least six spare rows, and can't overlap the old one or where the directory was. The directory may take the table's old home.
- A refused reservation or early block may still have moved the table.

### Zones
- A zone is a range of addresses, whatever memory lies there. So a boundary may be outside the region, and the top zone is the one above the last boundary even if it's empty.
