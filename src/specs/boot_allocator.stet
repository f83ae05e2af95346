// The terms that BootAllocator's claims are written in. They're never compiled.
part of bootmem

// What the table says of a byte. Those outside the region are reserved.
pub spec fn BootAllocator.usage(self, address: Int) -> Usage { @table.usages.at(address) }

// The same, but the bytes under the allocator's own tables count as free, since those can move.
pub spec fn BootAllocator.owner(self, address: Int) -> Usage {
  if @usage(address) is :span_table | :directory { :free } else { @usage(address) }
}

pub spec fn BootAllocator.byte(self, address: Int) -> u8 { @region.at(address) }

// Whether the directory is where a permanent block aligned to 1 would go, if its bytes were free.
pub spec fn BootAllocator.has_best_directory(self) -> Bool {
  every start: Address {
    if every address in start..start + @directory.size() { @usage(address) is :free | :directory } {
      @zones.prefers(:bottom, @directory.start, start)
    }
  }
}

// Whether both tables have places outside start..end. The table's has six spare rows, and is on
// bytes that are free. The directory's may also be where either of them is now.
pub spec fn BootAllocator.could_move_tables_from(self, start: Int, end: Int) -> Bool {
  any home: Address {
    any directory: Address {
      (home_end, directory_end) = (home + (@table.count + 6) * 8, directory + @directory.size())
      home % 8 == 0
        and (home_end <= directory or directory_end <= home)
        and (every address in home..home_end {
          @usage(address) is :free and not (start <= address < end)
        })
        and every address in directory..directory_end {
          @owner(address) is :free and not (start <= address < end)
        }
    }
  }
}

pub spec fn BootAllocator.has_given_out(self, block: Block) -> Bool {
  block.origin is :carved(lifetime)
    and not block.area.is_empty()
    and @table.gives(block.area, lifetime.usage())
}
