// Memory for a kernel that has no heap yet.
//
// A BootAllocator reads the firmware's map and carves early blocks. `hand_over` then turns it into
// a PageAllocator, whose `reclaim` frees all that was needed only for starting up.

pub module

// The public calls.
part src/bootmem/boot_allocator, src/bootmem/page_allocator

// The private work behind them. Read snapshot.stet before you add a method or a claim.
part src/bootmem/marking, src/bootmem/page_checks, src/bootmem/snapshot

// The terms that their claims are written in.
part src/specs/boot_allocator, src/specs/page_allocator

import ./src/area { Request, anywhere, nowhere }
import ./src/byte_map { ByteMap }
import ./src/fences { Fences }
import ./src/firmware
import ./src/free_lists { FreeLists }
import ./src/handover
import ./src/page_index { PageIndex }
import ./src/problem
import ./src/proofs/alignment { page_number, page_start, rounds_to_page }
import ./src/region { Region }
import ./src/sorting
import ./src/span
import ./src/span_table { SpanTable, directory_request, room_is_in_region }
import ./src/zones { Zones, max_zones }

pub type Address = area.Address
pub type Alignment = area.Alignment
pub type Area = area.Area
pub type BlockSize = area.BlockSize
pub type Entry = firmware.Entry
pub type Kind = firmware.Kind
pub type Order = free_lists.Order
pub type PageSize = free_lists.PageSize
pub type Problem = problem.Problem
pub type Span = span.Span
pub type Usage = span.Usage
pub type Zone = zones.Zone

// How many pages a zone keeps from requests that reach above it.
pub type Floor = Int where it >= 0

// A startup block is the kernel's only until it reclaims it.
pub type Lifetime = permanent | startup

table Lifetime.usage(self) -> Usage {
  :permanent => :permanent
  :startup   => :startup
}

// The other claims use that table too, so they wouldn't notice a slip in it.
claim Lifetime.permanent.usage() is :permanent and Lifetime.startup.usage() is :startup

// The two kinds of block start from opposite ends of memory, so that permanent ones are packed into
// few pages, and startup ones leave whole pages behind.
table Lifetime.side(self) -> area.Side {
  :permanent => :bottom
  :startup   => :top
}

// Memory that an allocator has given out. Only an allocator can make one.
pub type Block { pub readonly area: Area, origin: Origin }

type Origin = carved(Lifetime) | free_lists
