import random

// The proof covers the order. This covers the speed, which needs little to be left to insertion.
test "grouping leaves each entry near its place" (seed: u32) {
  var rng = random.new(seed)
  shift = rng.below(55)
  var map = List.filled_by(300, i => {
    start = match seed % 4 {
      0 => u64(rng.below(1000)) << shift
      1 => u64(300 - i) << shift
      2 => u64.max_value() - u64(rng.below(3))
      else => u64(1) << rng.below(64)
    }

    Entry { start, size: u64(i), kind: :usable }
  })

  group_by_high_bits(edit map, 0, map.size, 64)
  var highest: u64 = 0
  for at in small_group..map.size {
    highest = max(highest, map[at - small_group].start)
    expect highest <= map[at].start
  }
}

// Insertion alone would take minutes over this, and run out of time.
test "a long map in reverse order is sorted quickly, whichever bits differ" {
  (count, shift) = (1 << 19, each(0, 45))
  var map =
    List.filled_by(count, i => Entry { start: u64(count - 1 - i) << shift, size: 1, kind: :usable })
  sort(edit map)
  for i, entry in map { expect entry.start == u64(i) << shift }
}
