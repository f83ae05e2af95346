import ./sorting { sort }
import /tests/helpers { entry }

fn resolved(take map: List<Entry>, start: Address = 0, end: Address = 100) -> Text {
  var parts = List<Text>()
  sort(edit map)
  for span in resolve(map, Area { start, end }) {
    parts.push("{span.area.start}..{span.area.end} {span.usage.name}")
  }

  parts.join(", ")
}

test "the more restrictive entry wins, whichever comes first" {
  var map: List<Entry> = [
    entry(0, 100, :usable),
    entry(20, 60, :temporary),
    entry(40, 80, :reserved),
  ]
  map.swap(0, each(0..3))
  map.swap(1, each(1..3))
  expect resolved(map) == "0..20 free, 20..40 temporary, 40..80 reserved, 80..100 free"
}

test "memory that no entry mentions is reserved" {
  expect resolved([]) == "0..100 reserved"
  expect resolved([entry(10, 20, :usable)]) == "0..10 reserved, 10..20 free, 20..100 reserved"
}

test "entries that touch or repeat become one span, and empty ones say nothing" {
  expect resolved([
    entry(50, 100, :usable),
    entry(0, 50, :usable),
    entry(0, 50, :usable),
    entry(30, 30, :reserved),
  ]) == "0..100 free"
}

test "entries are cut to the region, even if their ends would wrap around" {
  huge = u64.max_value()
  map: List<Entry> = [
    Entry { start: 0, size: huge, kind: :usable },
    Entry { start: 90, size: huge, kind: :temporary },
    Entry { start: huge - 5, size: 70, kind: :reserved },
    entry(0, 55, :reserved),
  ]

  expect resolved(map, 50, 100) == "50..55 reserved, 55..90 free, 90..100 temporary"
}

fn plain_usage(map: [Entry], address: u64) -> Usage {
  kinds = map.filter(e => e.start <= address and address - e.start < e.size).map(e => e.kind)
  if kinds.is_empty() or kinds.has(:reserved) { return :reserved }
  if kinds.has(:temporary) { :temporary } else { :free }
}

test "each byte gets what a search of the whole map gives it" (lines: List<(u8, u8, Kind)>) {
  map = lines.map(((start, size, kind)) => Entry { start, size, kind })
  var sorted_map = copy map, at = 20, previous: Usage? = none
  sort(edit sorted_map)
  for span in resolve(sorted_map, Area { start: 20, end: 300 }) {
    expect span.area.start == at and not span.area.is_empty() and previous != span.usage
    for address in at..span.area.end { expect span.usage == plain_usage(map, u64(address)) }
    (at, previous) = (span.area.end, span.usage)
  }

  expect at == 300
}
