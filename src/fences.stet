// The reserved areas that share a page with a permanent block.
//
// Once the table is gone, the directory says only which pages hold permanent blocks. These keep
// another allocator's block off the reserved bytes of those pages.
import ./area { Area, nowhere }

// They're in the allocator's record, since it may keep nothing more in the region. Permanent blocks
// are packed together, so there are seldom more than a few.
const max_fences = 32

pub type Fences {
  areas: [Area; max_fences] = [nowhere; max_fences],
  count: Size = 0,  // This includes any that there was no room for.
}

pub fn Fences.new() -> Fences { Fences {} }

pub fn Fences.add(edit self, area: Area) {
  if @count < max_fences { @areas[@count] = area }
  @count += 1
}

pub fn Fences.overlap(self, area: Area) -> Bool {
  @areas[..min(@count, max_fences)].any(fence => fence.overlaps(area))
}
