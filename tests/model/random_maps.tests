// The machines that random boots start on.
import bootmem { Area, Entry, Kind }
import random { Rng }
import ../helpers { area, entry, every_other_byte }
import ./bytes { Model, clipped }

// A region and its map. Zones matter most where the tables go, so boundaries fall around `zoned`.
pub data Machine { region: Area, page_size: Int, map: List<Entry>, zoned: Area }

// Gives a machine random contents and boundaries. A quarter of them have no boundaries.
pub fn Machine.random_model(self, edit rng: Rng) -> Model {
  var boundaries = List.filled_by(rng.below(4), _ => {
    (@zoned.start - 100 + rng.below(@zoned.size() + 200)) / @page_size * @page_size
  })

  boundaries.retain(boundary => 0 < boundary < 1 << 56)
  boundaries.sort()
  boundaries.dedup()
  Model.new(rng.bytes(@region.size()), @region.start, @map, @page_size, boundaries)
}

// It lies at either end of the address space, across a power of two, or anywhere.
fn random_region(size: Int, edit rng: Rng) -> Area {
  base = match rng.below(5) {
    0 => rng.below(300)
    1 => (1 << 56) - size
    2 => (1 << 56) - size - rng.below(300)
    3 => (1 << (16 + rng.below(40))) - rng.below(size)
    else => rng.below((1 << 56) - size)
  }

  Area.at(base, size)
}

// The first entry leaves room for the tables, and the rest lie anywhere outside that room.
pub fn untidy_machine(edit rng: Rng) -> Machine {
  region = random_region(2400 + rng.below(4000), edit rng)
  room = Area.at(region.start + region.size() / 2, 1200)
  var map: List<Entry> = [entry(room.start, room.end, :usable)]
  if rng.below(4) > 0 { map.push(entry(0, region.end + 9, :usable)) }

  for _ in 0..rng.below(40) {
    start = region.start - 50 + rng.below(region.size() + 100)
    part = clipped(start, rng.below(if rng.below(6) == 0 { 1500 } else { 40 }))
    if not part.overlaps(room) {
      map.push(entry(part.start, part.end, Kind.all[rng.below(3)]))
    }
  }

  rng.shuffle(edit map)
  Machine { region, page_size: 16 << rng.below(4), map, zoned: region }
}

// Permanent blocks go between the bad cells, of which there may be too many to fence.
pub fn machine_with_bad_cells(edit rng: Rng) -> Machine {
  region = random_region(3500 + rng.below(500), edit rng)
  base = region.start
  var map: List<Entry> = [entry(base, region.end, :usable)]
  for n in 0..30 + rng.below(10) { map.push(entry(base + 3 * n, base + 3 * n + 1, :reserved)) }
  Machine { region, page_size: 16 << rng.below(4), map, zoned: region }
}

// Its first bank has room for the tables.
pub fn machine_with_small_banks(edit rng: Rng) -> Machine {
  region = random_region(1500 + rng.below(3000), edit rng)
  var at = region.start + rng.below(100) + 1000
  var map: List<Entry> = [entry(at - 1000, at, :usable)]
  while at < region.end {
    bank = clipped(at + rng.below(200), 1 + rng.below(200))
    map.push(entry(bank.start, bank.end, Kind.all[rng.below(2)]))
    at = bank.end
  }

  rng.shuffle(edit map)
  Machine { region, page_size: 16 << rng.below(2), map, zoned: region }
}

// Its last span is a gap, and the others are a few bytes each. The gap is near what the directory
// needs, with no table, the smallest one or a larger one.
pub fn machine_with_tight_gap(edit rng: Rng) -> Machine {
  (region, page_size) = (random_region(1400 + rng.below(100), edit rng), 16 << rng.below(4))
  rows = if rng.chance(0.5) { 26 + rng.below(10) } else { 2 + rng.below(50) }
  table_size = (rows + 6) * [0, 8, 8, 9 + rng.below(8)][rng.below(4)]
  directory_size = (3 * rows + table_size) / page_size + 2
  gap = area(region.end - max(table_size + directory_size - 12 + rng.below(30), 1), region.end)

  var map: List<Entry> = [entry(gap.start, gap.end, :usable)], at = region.start
  for row in reverse 0..rows - 2 {
    end = at + 1 + rng.below(4)
    if row % 2 == 0 { map.push(entry(at, end, Kind.all[rng.below(2)])) }
    at = end
  }

  rng.shuffle(edit map)
  Machine { region, page_size, map, zoned: gap }
}

// Each gap is near what the table needs, or a directory of every page, or both.
pub fn machine_with_few_gaps(edit rng: Rng) -> Machine {
  (region, page_size) = (random_region(4000 + rng.below(4000), edit rng), 16)
  has_holes = rng.chance(0.2)
  kind = if has_holes { Kind.temporary } else { :reserved }
  var map = every_other_byte(12 + rng.below(6), region.start, kind)

  gaps = 1 + rng.below(3)
  (table_size, directory_size) = ((2 * (map.size + gaps) + 6) * 8, region.size() / page_size)
  needs = [table_size, directory_size, table_size + directory_size]
  var end = region.start
  for n in 0..gaps {
    start = region.start + 100 + 1200 * n + rng.below(8)
    if not has_holes { map.push(entry(end, start, :temporary)) }
    end = start + needs[rng.below(3)] - 2 + rng.below(16)
    map.push(entry(start, end, :usable))
  }

  if not has_holes { map.push(entry(end, region.end, :temporary)) }
  Machine { region, page_size, map, zoned: region }
}

// Its first 40 bytes have too many spans for the built-in rows, and the rest are free.
pub fn machine_with_long_map(edit rng: Rng) -> Machine {
  region = random_region(2500 + rng.below(1500), edit rng)
  var map = every_other_byte(16 + rng.below(3), region.start, :temporary)
  map.push(entry(region.start + 40, region.end, :usable))
  Machine { region, page_size: 16, map, zoned: region }
}
