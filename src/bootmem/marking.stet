// How the boot allocator records a block or a reservation, even one that its tables are lying on.
part of bootmem

// Gives an area a new usage, and moves whichever of the tables lie there out of it.
fn BootAllocator.mark(edit self, span: Span) fails Problem {
  proved require span.usage is :reserved | :permanent | :startup
  proved require every address in span.area.start..span.area.end {
    span.usage is :reserved or @owner(address) is :free
  }

  claim @region.is_same_in(old @region, span.area)
  claim @directory == old @directory or (succeeds and (old @directory).overlaps(span.area))
  claim @directory == old @directory or @has_best_directory()
  claim identical(@zones, old @zones)
  claim if succeeds {
    @table.is_outside(span.area) and not @directory.overlaps(span.area)
  } else {
    fails :no_room_for_table
      and not (old self).could_move_tables_from(span.area.start, span.area.end)
  }

  claim every address: Int {
    was = (old self).owner(address)
    @owner(address) == (if succeeds and span.area.has(address) { span.usage } else { was })
      and (was is :free or @byte(address) == (old self).byte(address))
  }

  proof @records_are_intact()
  area = span.area
  if not @directory.overlaps(area) {
    @table.mark(edit @region, span)
    @snapshot = proof_only(@region)
    return
  }

  request = directory_request(@directory.size())
  proof if @could_move_tables_from(area.start, area.end) { places_give_home(self, request, area) }
  @table.make_room_for_directory(edit @region, span, @directory, @zones)
  spec made_room = @table

  // In this order, the table never has more rows than it starts or ends with.
  @table.paint(edit @region, Span { area: @directory, usage: :free })
  spec (searched, was) = (@table, @region)
  place = @table.find_best_room(@region, @zones, request, area)
  proof if place is none {
    span_table.search_saw_all(
      searched,
      was,
      request,
      area,
      made_room.usages.painted(area.start, area.end, span.usage),
    )
    prove not made_room.has_place_for_directory(request.size, area)
  }

  // If there's no place, the directory goes back where it was.
  if place is not none { @table.paint(edit @region, span) }
  @directory = place else @directory
  @table.paint(edit @region, Span { area: @directory, usage: :directory })
  @snapshot = proof_only(@region)
  if place is none { fail :no_room_for_table }

  // Painting freed nothing, so the search has seen every place that's left.
  prove every address: Int { searched.usages.at(address) is not :directory }
  proof span_table.search_saw_all(searched, was, request, area, @table.usages)
}

// If both tables have places, the table's search finds a home that leaves the directory one.
proof fn places_give_home(boot: BootAllocator, request: Request, area: Area) {
  require boot.could_move_tables_from(area.start, area.end)
  require request.size == boot.directory.size(), request.align == 1, request.bounds == anywhere
  claim not boot.table.every_home_crowds_out(boot.region, request, area)

  prove every start: Address {
    if every address in start..start + request.size {
      boot.owner(address) is :free and not area.has(address)
    } {
      boot.table.could_make_room_at(boot.region, request, area, start)
    }
  } by {
    room_is_in_region(boot.table, boot.region, request.size)
  }
}
