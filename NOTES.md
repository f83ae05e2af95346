# Notes

## Open questions
- Should the directory take a worse place, if that would save a row in a table that's full and has no new home? The ticket says both that a call isn't refused while the tables could be placed, and that the rules for their places stand. For now the directory goes only where a permanent block would, as is proved, so that call is refused.

## Rules that must always hold
1. Where map entries conflict, the more restrictive one wins: reserved, then temporary, then usable.
2. Reserved bytes are never written, and temporary bytes aren't written until they're reclaimed.
3. A table that grows or moves never lands on an area that's being reserved, or on a block, including the one that's being carved.
4. No byte has two owners: a block keeps what I put in it for as long as it's mine.
5. When the table moves, the new copy is protected and the old one is free again.
6. Every wholly free page of every bank is handed over exactly once, to its own zone, and no other page ever is, so none of a hole, and none that has been reserved since the handover.
7. After reclaiming, the allocator holds nothing in the region but the page directory, which has one byte for each page at most, unless rule 2 needs the table, as below.
8. An early block is never refused as out of memory because the allocator's own tables are in its way.
9. Pages lie within their request's bounds and in one zone, and never come from a zone while a higher one could serve the request.
10. A request that reaches above a zone never takes it below its floor.
11. Reserving a page costs no other page: with no floors, every run that could be taken before, and doesn't include it, still can be.
12. With no floors, exactly as many single pages can be taken as are said to be free.
13. Whatever a page holds, reserving it writes no reserved byte and no block, and costs no other page.
14. A block or a reservation is never refused for lack of room for the tables while both could be placed.

## Other rules
- A temporary area is memory, even with no usable entry under it, so `reclaim` frees its pages.
- A byte that no entry mentions is reserved.
- Reserving bytes in a block is refused, and before the handover, reserving under the allocator's tables moves them. What those bytes held earlier is gone, so contents that matter belong in the map.
- "Reserved bytes are never written" comes before the footprint. If more than 32 reserved areas share pages with permanent blocks, `reclaim` keeps the boot table, which takes about 8 to 16 bytes for each span.
- A block of pages is known by its address and size, so a freed one is live again once the same pages are taken again, and another allocator's may pass for this one's.
- An early block is known by its area and its lifetime, and not by who carved it. Another allocator's counts as live if this one gave out those bytes for that lifetime too, or, after reclaiming, if they're left over in a permanent block's page.
- An early block can't be freed by itself. One that's needed only briefly is a startup block, and a permanent one is never freed.
- Areas can be reserved only before the handover, and after it only whole pages.
- An address just outside the region is refused as in use if its page is partly inside, and in use there.
- A temporary area isn't a block, so its pages can be reserved before they're reclaimed. Reclaiming then doesn't write, free or count them.
- The boot table's pages are in use until reclaiming frees them, or for good if the table stays.
- Parts of an entry or a reservation that lie outside the region are ignored. A page that's only partly inside it is never handed over, but can be part of a bank, since early blocks may lie there.
- The page directory is set aside by `new`, in one piece where a permanent block aligned to 1 would go, so a map with no such gap is refused. When it moves, it goes by the same rule, and its old bytes count as free. Its size is settled by the map, and later reservations don't shrink it.
- The table moves only when it's full, when it's in an area that's being reserved or carved, or when the directory has to move and fits nowhere without the table's bytes.
- Placing the page directory counts as needing one more row, or two if it would start at a zone's boundary with free bytes on both sides of it. But if the table can't move, a block or a reservation isn't refused over a row that the directory doesn't use, as when it exactly fills a gap. A map still is.
- The table takes no notice of zones, and still goes as high as it can. If both tables need a place, the table gets its own first, so it may leave the directory only a lower zone.
- If memory is too short for the table to double, or that would crowd out the page directory, it grows by less. A new home needs at least six spare rows, and can't overlap the old one or where the directory was. The directory may take the table's old home.
- The tables make way for a block only when no free place fits it. If they can't leave the place that's then chosen, it's refused with `:no_room_for_table`, and no other place is tried.
- A refused reservation or early block may still have moved the table.
- A zone is a range of addresses, whatever memory lies there. So a boundary may be outside the region, and the top zone is the one above the last boundary even if it's empty.
- Reclaiming leaves the floors as they are.
