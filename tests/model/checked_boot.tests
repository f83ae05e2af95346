// A boot allocator beside the model. Each call here is made on both, and checks that they agree.
import bootmem { Area, BootAllocator, Lifetime, Span, Usage }
import random { Rng }
import ../helpers { area, find, spans }
import ./bytes { Model }
import ./checked_pages { CheckedPages, expect_refusal_names }
import ./tables { directory_place, has_room_for_tables, must_move_table, table_could_move }

pub type CheckedBoot { pub readonly model: Model, pub readonly boot: BootAllocator }

const no_span = Span { area: area(0, 0), usage: :reserved }

// Fails as the allocator does, if the model agrees that the map has to be refused.
pub fn CheckedBoot.new(take model: Model) -> CheckedBoot {
  needs_home = must_move_table(model, model.owners, no_span)
  boot = boot_from(model) catch problem {
    expect problem == :no_room_for_table
    expect needs_home or directory_place(model, model.owners) is none
    expect not table_could_move(model, model.owners, no_span)
    fail problem
  }

  expect find(boot, :directory)?.start == directory_place(model, usages_of(boot))
  expect (find(boot, :span_table) is not none) == needs_home
  CheckedBoot { model, boot }
}

fn boot_from(model: Model) -> BootAllocator {
  var map = copy model.map
  BootAllocator.new(model.contents, model.base, edit map, model.page_size, model.boundaries)
}

fn usages_of(boot: BootAllocator) -> List<Usage> {
  var usages = List<Usage>()
  for span in spans(boot) { usages.grow_by(span.area.size(), span.usage) }
  usages
}

// Checks the allocator against the model, and returns its usage of each byte.
pub fn CheckedBoot.compare(self) -> List<Usage> {
  (all, usages) = (spans(@boot), usages_of(@boot))
  expect usages.map(usage => if usage is :span_table | :directory { :free } else { usage })
    == @model.owners

  // There's one copy of the table at most, and it has a row of 8 bytes for each span.
  homes = all.filter(span => span.usage is :span_table)
  expect homes.size <= 1 and all.size * 8 <= (homes.first()?.area.size() else 256)
  expect usages.count(usage => usage is :directory) == @model.directory_size

  @model.expect_contents(@boot.peek(@model.area()), [:reserved, :temporary, :permanent, :startup])
  usages
}

// Carves a block if there's room, with any alignment and lifetime, and scribbles on it.
pub fn CheckedBoot.allocate(edit self, size: Int, within: Area, edit rng: Rng) {
  usages = @compare()
  align = 1 << rng.below(7)
  lifetime = Lifetime.all[rng.below(2)]
  usage = if lifetime is :permanent { Usage.permanent } else { :startup }
  var places = @model.places(usages, size, align, within)
  if places.is_empty() { places = @model.places(@model.owners, size, align, within) }
  expected = if lifetime is :permanent { @model.permanent_place(places) } else { places.last() }

  block = @boot.allocate(size, lifetime, align, within) catch problem {
    expect problem == if expected is none { :out_of_memory } else { :no_room_for_table }
    if expected is some(start) {
      expect not has_room_for_tables(@model, usages, Span { area: Area.at(start, size), usage })
    }

    return
  }

  expect expected == block.area.start and block.area.size() == size
  @expect_no_needless_move(usages, Span { area: block.area, usage })
  contents = rng.bytes(size)
  @boot.bytes(block).copy_from(contents)
  for i, at in @model.offsets(block.area) {
    (@model.owners[at], @model.contents[at]) = (usage, contents[i])
  }
}

pub fn CheckedBoot.reserve(edit self, wanted: Area) {
  usages = @compare()
  span = Span { area: wanted, usage: :reserved }
  offsets = @model.offsets(wanted)
  holders = offsets.map(at => usages[at]).filter(usage => usage is :permanent | :startup)
  before = copy @boot.peek(@model.area())

  @boot.reserve(wanted) catch problem {
    if holders.is_empty() {
      expect problem == :no_room_for_table and not has_room_for_tables(@model, usages, span)
    } else {
      expect_refusal_names(problem, holders)
    }

    return
  }

  expect holders.is_empty()
  @expect_no_needless_move(usages, span)
  for at in offsets {
    (@model.owners[at], @model.contents[at]) = (:reserved, before[at])
  }
}

// `usages` is what the allocator said before it was given the span.
fn CheckedBoot.expect_no_needless_move(self, usages: [Usage], span: Span) {
  if find(@boot, :span_table)?.start != usages.find(:span_table).map(at => @model.base + at) {
    expect must_move_table(@model, usages, span)
      or directory_place(@model, @model.painted(usages, span)) is none
  }

  directory = find(@boot, :directory)?.start
  if directory != usages.find(:directory).map(at => @model.base + at) {
    expect @model.offsets(span.area).any(at => usages[at] is :directory)
    expect directory == directory_place(@model, usages_of(@boot))
  }
}

pub fn CheckedBoot.hand_over(take self) -> CheckedPages {
  usages = @compare()
  CheckedBoot { model, boot } = take self
  CheckedPages.new(model, boot.hand_over(), usages)
}
