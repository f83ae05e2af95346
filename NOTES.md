# Notes

## Open questions
- **Is a temporary area memory, even where no usable entry lies under it?** It's taken to be, as ACPI's reclaimable areas are, so its pages are freed by `reclaim`.
- **What about a byte that no entry mentions?** It may be a hole or a device, so it's reserved.
- **What if the kernel reserves bytes that are in use?** If they're in one of its blocks, it's refused. If the allocator's own records are there, those move away, but what the bytes held earlier is gone. So an area whose contents matter belongs in the map.
- **Which comes first, "reserved bytes are never written" or the tiny footprint?** The first is taken to. If more than 32 reserved areas share pages with permanent blocks, `reclaim` keeps the boot table, which takes about 8 to 16 bytes for each span. Freeing it would let another allocator's block reach some of those areas through `bytes`.
- **Should a freed block stay dead once its pages are taken again?** It doesn't. A block of pages is known by its address and size, so the old block counts as live again, `bytes` lets it write the new owner's pages, and `free` accepts its address. Catching that needs a counter for each page, and a `free` that takes the block.
- **Should the page directory make way for a block that needs its bytes?** It doesn't, and it's at the lowest free address. So a device that reaches only the lowest addresses can be refused a block `within` them. The directory could move, as it does for `reserve`.
- **Should holes cost directory bytes?** They do: the directory is one piece, with a byte for every page of the region. So a map is refused if no gap is that large, such as one of two small banks that are far apart. A directory for each bank would avoid that, but add a search to every `free`.

## Rules that must always hold
1. Where map entries conflict, the more restrictive one wins: reserved, then temporary, then usable.
2. Reserved bytes are never written, and temporary bytes aren't written until they're reclaimed.
3. A growing table never lands on an area that's being reserved, or on a block that's being carved.
4. No byte has two owners: a block keeps what I put in it for as long as it's mine.
5. When the table moves, the new copy is protected and the old one is free again.
6. Every wholly free page is handed over exactly once, and no other page ever is.
7. After reclaiming, the allocator holds nothing in the region but one byte for each page, unless rule 2 needs the table, as above.

## Other rules
- An early block can't be freed by itself. One that's needed only briefly is a startup block, and a permanent one is never freed.
- Areas can be reserved only before the handover.
- Parts of an entry or a reservation that lie outside the region are ignored, as is a page that's only partly inside it.
- The page directory is set aside by `new`, at the lowest free address, so a map with no room for it is refused.
- The table moves only when it's full, or in an area that's being reserved. Placing the page directory always counts as needing one more row.
- If memory is too short for the table to double, or that would crowd out the page directory, it grows by less. A new home needs at least six spare rows, and can't overlap the old one or the directory.
- A refused `reserve` may still have moved the table.
- An early block is known by its area and its lifetime, and not by who carved it. Another allocator's counts as live if this one gave out those bytes for that lifetime too, or, after reclaiming, if they're left over in a permanent block's page.
