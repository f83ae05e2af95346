# bootmem

A boot-time allocator for a kernel that has no heap yet. SPEC.md describes it.
