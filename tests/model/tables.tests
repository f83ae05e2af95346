// The model's rules for where the allocator's tables may go. In these, `usages` is what the
// allocator says of each byte, so unlike the model's owners it shows where the tables are.
import bootmem { Area, Span, Usage }
import ./bytes { Model }

// Where the directory would go, with its own bytes counted as free.
pub fn directory_place(model: Model, usages: [Usage]) -> Int? {
  places = model.places(without_directory(usages), model.directory_size, 1, model.area())
  model.permanent_place(places)
}

// Whether a new span is in the table's way, or leaves it too few rows to stay by choice. A
// directory that has to be placed always counts as needing a row, even if it then fills its gap and
// uses none.
pub fn must_move_table(model: Model, usages: [Usage], span: Span) -> Bool {
  after = model.painted(usages, span)
  var rows = rows_used(model, after) else 0
  if not has_directory(model, after) { rows = max(rows, count_spans(without_directory(after)) + 1) }
  not keeps_home(usages, after, rows)
}

// Whether there's any way at all to place both tables around a new span.
pub fn has_room_for_tables(model: Model, usages: [Usage], span: Span) -> Bool {
  table_could_stay(model, usages, span) or table_could_move(model, usages, span)
}

// Unlike `must_move_table`, this counts only the rows that are used. A call isn't refused over a
// row that the directory doesn't need, so a table that ought to move may stay if it can't.
fn table_could_stay(model: Model, usages: [Usage], span: Span) -> Bool {
  after = model.painted(usages, span)
  rows_used(model, after) is some(rows) and keeps_home(usages, after, rows)
}

// Whether a new span leaves places for both if the table moves. The table takes only free bytes,
// and needs six spare rows. The directory may also take its own old place, and the table's.
pub fn table_could_move(model: Model, usages: [Usage], span: Span) -> Bool {
  table_size = (count_spans(usages) + 6) * 8
  homes = model.places(model.painted(usages, span), table_size, 8, model.area())
  directories =
    model.places(model.painted(model.owners, span), model.directory_size, 1, model.area())
  if homes.is_empty() or directories.is_empty() { return false }

  // They're put as far apart as they can be.
  homes[0] + table_size <= directories[directories.size - 1]
    or directories[0] + model.directory_size <= homes[homes.size - 1]
}

// How many spans there are once the directory has been placed, if it isn't whole already. Returns
// none if it has no place.
fn rows_used(model: Model, usages: [Usage]) -> Int? {
  if has_directory(model, usages) { return count_spans(usages) }
  place = Area.at(try directory_place(model, usages), model.directory_size)
  count_spans(model.painted(without_directory(usages), Span { area: place, usage: :directory }))
}

// Whether a change leaves the table all of its home, and that holds this many rows.
fn keeps_home(before: [Usage], after: [Usage], rows: Int) -> Bool {
  size = before.count(usage => usage is :span_table)
  after.count(usage => usage is :span_table) == size
    and rows <= if size == 0 { 32 } else { size / 8 }
}

fn has_directory(model: Model, usages: [Usage]) -> Bool {
  usages.count(usage => usage is :directory) == model.directory_size
}

fn without_directory(usages: [Usage]) -> List<Usage> {
  usages.map(usage => if usage is :directory { :free } else { usage })
}

fn count_spans(usages: [Usage]) -> Int {
  var count = 1
  for at in 1..usages.size {
    if usages[at] != usages[at - 1] { count += 1 }
  }

  count
}
