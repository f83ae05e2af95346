// The reserved areas that share a page with a permanent block.
//
// Once the table is gone, the directory says only which pages hold permanent blocks. These keep
// another allocator's block off the reserved bytes of those pages.
import ./area { Area, nowhere }

// They're in the allocator's record, so that they cost nothing in the region. Permanent blocks
// are packed together, so there are seldom more than a few.
const max_fences = 32

pub type Fences {
  areas: [Area; max_fences] = [nowhere; max_fences],
  pub readonly count: Size = 0,  // This includes any that there was no room for.
}

pub fn Fences.new() -> Fences {
  claim every address: Int { not result.cover(address) }

  Fences {}
}

pub fn Fences.add(edit self, area: Area) {
  claim every address: Int {
    if @cover(address) { (old self).cover(address) or area.has(address) }
  }

  claim @has_overflowed()
    or (not (old self).has_overflowed() and every address: Int {
      @cover(address) == ((old self).cover(address) or area.has(address))
    })

  if @count < max_fences { @areas[@count] = area }
  @count += 1
}

pub fn Fences.overlap(self, area: Area) -> Bool {
  claim result == any address in area.start..area.end { @cover(address) }

  @areas[..min(@count, max_fences)].any(fence => fence.overlaps(area))
}

pub fn Fences.has_overflowed(self) -> Bool { @count > max_fences }

pub spec fn Fences.cover(self, address: Int) -> Bool {
  any i in 0..min(@count, max_fences) { @areas[i].start <= address < @areas[i].end }
}
