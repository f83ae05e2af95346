// Sorts the firmware's map by address, with no heap.
//
// The library's `sort_unstable` claims nothing about the order, so no proof could get past it.
import ./firmware { Entry }

// Groups of up to this many entries are left to the insertion sort.
const small_group = 8

type BitCount = Int where 0 <= it <= 64

pub spec fn is_in_order(map: [Entry]) -> Bool {
  every j in 0..map.size {
    every i in 0..j { map[i].start <= map[j].start }
  }
}

// Sorts the map where it is, since there's nowhere yet to put a copy.
pub fn sort(edit map: [Entry]) {
  claim is_in_order(map) and is_permutation(map, old map)

  group_by_high_bits(edit map, 0, map.size, 64)
  for next in 0..map.size {
    // The order comes from this loop alone. Grouping only makes it quick.
    invariant every j in 0..next {
      every i in 0..j { map[i].start <= map[j].start }
    }

    var at = next
    while at > 0 and map[at - 1].start > map[at].start {
      invariant every j in 0..next + 1 {
        every i in 0..j { j == at or map[i].start <= map[j].start }
      }

      map.swap(at - 1, at)
      at -= 1
    }
  }
}

// A radix sort of from..to that stops at small groups, so that each entry ends up near its place.
// Their addresses differ only in the lowest `bits`.
fn group_by_high_bits(edit map: [Entry], from: Size, to: Size, bits: BitCount) {
  require from <= to <= map.size
  decreases bits
  claim is_permutation(map, old map)

  if to - from <= small_group { return }
  bit = highest_differing_bit(map[from..to], bits) else return
  mask = u64(1) << bit

  // Swapping every entry is quicker than a branch that can't be predicted.
  var middle = from
  for at in from..to {
    invariant is_permutation(map, old map) and from <= middle <= at

    is_low = (map[at].start & mask) == 0
    map.swap(middle, at)
    middle += if is_low { 1 } else { 0 }
  }

  group_by_high_bits(edit map, from, middle, bit)
  group_by_high_bits(edit map, middle, to, bit)
}

fn highest_differing_bit(entries: [Entry], bits: BitCount) -> BitCount? {
  claim if result is some(bit) { bit < bits }

  var differing: u64 = 0
  for entry in entries {
    differing |= entry.start ^ entries[0].start
    if differing.bit_width() >= bits { break }
  }

  BitCount.of(min(differing.bit_width(), bits) - 1)
}
