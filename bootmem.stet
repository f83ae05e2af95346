// Memory for a kernel that has no heap yet.
//
// A BootAllocator reads the firmware's map and carves early blocks.

pub module

import ./src/area { Request, anywhere }
import ./src/firmware
import ./src/problem
import ./src/region { Region }
import ./src/span
import ./src/span_table { SpanTable }

pub type Address = area.Address
pub type Alignment = area.Alignment
pub type Area = area.Area
pub type BlockSize = area.BlockSize
pub type Entry = firmware.Entry
pub type Kind = firmware.Kind
pub type Problem = problem.Problem
pub type Span = span.Span
pub type Usage = span.Usage

// A startup block is the kernel's only until it reclaims it.
pub type Lifetime = permanent | startup

table Lifetime.usage(self) -> Usage {
  :permanent => :permanent
  :startup   => :startup
}

// The two kinds of block start from opposite ends of memory, so that permanent ones are packed into
// few pages, and startup ones leave whole pages behind.
table Lifetime.side(self) -> area.Side {
  :permanent => :bottom
  :startup   => :top
}

// Memory that an allocator has given out. Only an allocator can make one.
pub type Block { pub readonly area: Area, lifetime: Lifetime }

pub unique type BootAllocator { region: Region, table: SpanTable }

// Takes charge of `memory`, whose first byte has the physical address `base`. The map's entries may
// overlap and come in any order, and are sorted in place. From here on any usable byte may be
// written, so whatever has to survive, such as the kernel's own image, belongs in the map.
pub fn BootAllocator.new(take memory: List<u8>, base: Address, edit map: [Entry]) -> BootAllocator
    fails Problem {
  require base + memory.size <= area.address_limit
  claim never allocates

  var region = Region.new(memory, base)
  firmware.sort(edit map)
  table = SpanTable.new(edit region, firmware.resolve(map, region.area()))
  BootAllocator { region, table }
}

// Carves a block, at the lowest address that fits if it's permanent, and otherwise at the highest.
// `within` is for a device that can reach only some addresses. The block isn't cleared.
pub fn BootAllocator.allocate(
  edit self,
  size: BlockSize,
  lifetime: Lifetime,
  align: Alignment = 8,
  within: Area = anywhere,
) -> Block fails Problem {
  claim never allocates

  request = Request { size, align, side: lifetime.side(), bounds: within }
  place = @table.find_room(@region, request) else fail :out_of_memory
  @table.mark(edit @region, Span { area: place, usage: lifetime.usage() })
  Block { area: place, lifetime }
}

// Keeps an area from ever being written or given out again. It's refused if any of it is in a
// block, since the block's owner could still write there. If the allocator's own records are in the
// way, they move. As in the map, what lies outside the region is ignored.
pub fn BootAllocator.reserve(edit self, area: Area) fails Problem {
  claim never allocates

  wanted = area.intersection(@region.area())
  if wanted.is_empty() { return }
  if @table.any_in(@region, wanted, usage => usage is :permanent | :startup) { fail :in_use }
  @table.mark(edit @region, Span { area: wanted, usage: :reserved })
}

// Returns a block's bytes, to read or to change. The block has to come from this allocator.
pub fn BootAllocator.bytes(self, block: Block) -> edit [u8] { @region.slice(block.area) }

// Returns any part of the region to read, such as the firmware's data in a temporary area.
pub fn BootAllocator.peek(self, area: Area) -> [u8] { @region.slice(area) }

// Visits the whole region in order of address. Neighboring blocks of one lifetime share a span.
pub fn BootAllocator.each_span(self, visit: fn(Span)) {
  for row in 0..@table.count { visit(@table.span(@region, row)) }
}
