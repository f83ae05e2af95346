// Runs whole boots beside a model of every byte. The model and the random inputs are in model/.
import bootmem { Area, Span }
import random { Rng }
import ./helpers { area, entry, every_other_byte, find, spans }
import ./model/bytes { Model }
import ./model/checked_boot { CheckedBoot }
import ./model/random_calls { allocate_on_tables, finish, run }
import ./model/random_maps { Machine }

fn boot(machine: Machine, edit rng: Rng) -> CheckedBoot {
  CheckedBoot.new(machine.random_model(edit rng))
}

test "a boot from an untidy map agrees with the model" (seed: u32) {
  var rng = random.new(seed)
  run(boot(random_maps.untidy_machine(edit rng), edit rng), edit rng, call_limit: 150)
}

test "a boot with bad cells among its permanent blocks agrees with the model" (seed: u32) {
  var rng = random.new(seed)
  run(boot(random_maps.machine_with_bad_cells(edit rng), edit rng), edit rng, call_limit: 30)
}

test "a boot of many small banks agrees with the model" (seed: u32) {
  var rng = random.new(seed)
  run(boot(random_maps.machine_with_small_banks(edit rng), edit rng), edit rng, call_limit: 60)
}

test "a map that only just fits, or only just doesn't, agrees with the model" (seed: u32) {
  var rng = random.new(seed)
  machine = random_maps.machine_with_tight_gap(edit rng)
  checked = boot(machine, edit rng) catch :no_room_for_table { return }
  run(checked, edit rng, call_limit: 30)
}

test "tables that compete for a few gaps agree with the model" (seed: u32) {
  var rng = random.new(seed)
  machine = random_maps.machine_with_few_gaps(edit rng)
  var checked = boot(machine, edit rng) catch :no_room_for_table { return }

  // Each area to reserve starts and ends near an edge of the directory.
  for _ in 0..5 {
    directory = find(checked.boot, :directory) else panic("there's always a directory")
    edges = [directory.start, directory.end]
    (a, b) = (edges[rng.below(2)] - 4 + rng.below(9), edges[rng.below(2)] - 4 + rng.below(9))
    checked.reserve(area(min(a, b), max(a, b)))
  }

  for _ in 0..rng.below(4) { allocate_on_tables(edit checked, edit rng) }
  finish(checked, edit rng)
}

test "calls that leave the tables barely enough agree with the model" (seed: u32) {
  var rng = random.new(seed)
  var checked = boot(random_maps.machine_with_long_map(edit rng), edit rng)

  // The table starts in the region, and then moves down, which leaves a gap above it.
  region = checked.model.area()
  top = region.end - 100 - rng.below(250)
  checked.reserve(area(top, region.end))

  // Each call leaves a little more than the one before, from about what both tables need.
  needed = (spans(checked.boot).size + 6) * 8 + checked.model.directory_size
  var end = top - needed + rng.below(20)
  start = region.start + 40 + [0, 0, rng.below(400)][rng.below(3)]
  if rng.chance(0.5) { end -= rng.below(needed) }
  for _ in 0..4 {
    wanted = area(start, max(start + 1, end))
    if rng.chance(0.7) {
      checked.reserve(wanted)
    } else {
      checked.allocate(max(wanted.size() - rng.below(20), 1), wanted, edit rng)
    }

    end -= rng.below(10)
  }

  finish(checked, edit rng)
}

test "the directory can move down into free bytes, however full the table is" {
  // The table and then the directory fill the gap at 400.
  var map = every_other_byte(17, kind: :temporary)
  map.extend([entry(400, 1014, :usable), entry(2000, 2120, :usable), entry(3000, 6192, :temporary)])
  var checked = CheckedBoot.new(Model.new(List.filled(6192, u8(0)), 0, map, 16))
  expect spans(checked.boot).has(Span { area: area(760, 1010), usage: :directory })

  // The table shrinks, moves to the gap at 2000, and gains up to 7 rows, which fills it.
  var areas: List<Area> = [area(0, 100), area(400, 401)]
  for n in 0..each(2, 3) { areas.push(area(3001 + 2 * n, 3002 + 2 * n)) }
  areas.push(area(each(6191, 6192), 6192))
  areas.push(area(each(759..=761), each(1009..=1011)))
  for wanted in areas { checked.reserve(wanted) }
  _ = checked.compare()
}
