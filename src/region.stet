// The simulated memory: a list of bytes, and the physical address of the first.
import ./area { Address, Area, address_limit }

pub type Region { base: Address, bytes: List<u8> } where base + bytes.size <= address_limit

pub fn Region.new(take bytes: List<u8>, base: Address) -> Region {
  require base + bytes.size <= address_limit

  Region { base, bytes }
}

pub fn Region.area(self) -> Area { Area.at(@base, @bytes.size) }

pub fn Region.slice(self, area: Area) -> edit [u8] {
  require @area().contains(area)

  @bytes[area.start - @base..area.end - @base]
}

pub fn Region.fill(edit self, area: Area, byte: u8) {
  claim @is_same_outside(old self, area)
  claim every address in area.start..area.end { @at(address) == byte }

  @slice(area).fill(byte)
}

pub fn Region.copy_bytes(edit self, from: Area, to: Address) {
  @bytes.copy_items(from.start - @base, to - @base, from.size())
}

pub fn Region.byte(self, at: Int) -> edit u8 { @bytes[at - @base] }

pub fn Region.load_address(self, at: Int) -> Address {
  claim result == @word_at(at)

  Int(@bytes.load_le64(at - @base))
}

// Does the same for bytes that may hold anything, and returns none if that isn't an address.
pub fn Region.try_load_address(self, at: Int) -> Address? {
  Address.of(try Int.of(@bytes.load_le64(at - @base)))
}

pub fn Region.prefetch(self, at: Address) { @bytes.prefetch(at - @base) }

pub fn Region.store_address(edit self, at: Int, address: Address) {
  claim @word_at(at) == address and @area() == (old self).area()
  claim every other: Int { at <= other < at + 8 or @at(other) == (old self).at(other) }
  claim every other: Int {
    at - 8 < other < at + 8 or @word_at(other) == (old self).word_at(other)
  }

  @bytes.store_le64(at - @base, u64(address))
}

// The claims above are written in terms of these, which are never compiled.

// The byte at an address, or 0 if that's outside the region.
pub spec fn Region.at(self, address: Int) -> u8 {
  if @base <= address < @base + @bytes.size { @bytes[address - @base] } else { 0 }
}

// The bytes of an area, or none at all if it isn't inside the region.
pub spec fn Region.contents(self, area: Area) -> [u8] {
  if @area().contains(area) { @bytes[area.start - @base..area.end - @base] } else { [] }
}

// Whether this region holds the same as an earlier one, at every address in an area.
pub spec fn Region.is_same_in(self, before: Region, area: Area) -> Bool {
  @area() == before.area()
    and every address in area.start..area.end { @at(address) == before.at(address) }
}

// The same, at every address outside an area.
pub spec fn Region.is_same_outside(self, before: Region, area: Area) -> Bool {
  @area() == before.area() and every address in 0..address_limit {
    area.has(address) or @at(address) == before.at(address)
  }
}

// The number in the 8 bytes at an address, or 0 if they aren't all in the region.
pub spec fn Region.word_at(self, at: Int) -> Int {
  opaque

  if @base <= at and at + 8 <= @base + @bytes.size { Int(@bytes.load_le64(at - @base)) } else { 0 }
}

pub proof fn same_contents(after: Region, before: Region, area: Area) {
  require after.is_same_in(before, area)
  claim after.contents(area) == before.contents(area)
}

pub proof fn same_word(after: Region, before: Region, at: Int) {
  require after.area() == before.area()
  require every address in at..at + 8 { after.at(address) == before.at(address) }
  claim after.word_at(at) == before.word_at(at)
}
