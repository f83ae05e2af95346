// The simulated memory: a list of bytes, and the physical address of the first.
import ./area { Address, Area, address_limit }

pub type Region { base: Address, bytes: List<u8> } where base + bytes.size <= address_limit

pub fn Region.new(take bytes: List<u8>, base: Address) -> Region {
  require base + bytes.size <= address_limit

  Region { base, bytes }
}

pub fn Region.area(self) -> Area { Area.at(@base, @bytes.size) }

// Whether this region holds the same as an earlier one, at every address in an area.
pub spec fn Region.is_same_in(self, before: Region, area: Area) -> Bool {
  @base == before.base and @bytes.size == before.bytes.size and every i in 0..@bytes.size {
    if area.has(@base + i) { @bytes[i] == before.bytes[i] }
  }
}

// The same, at every address outside an area.
pub spec fn Region.is_same_outside(self, before: Region, area: Area) -> Bool {
  @base == before.base
    and @bytes.size == before.bytes.size
    and every i in 0..@bytes.size { area.has(@base + i) or @bytes[i] == before.bytes[i] }
}

pub fn Region.slice(self, area: Area) -> edit [u8] {
  require @area().contains(area)

  @bytes[area.start - @base..area.end - @base]
}

pub fn Region.copy_bytes(edit self, from: Area, to: Address) {
  @bytes.copy_items(from.start - @base, to - @base, from.size())
}

pub fn Region.byte(self, at: Int) -> edit u8 { @bytes[at - @base] }

pub fn Region.load_address(self, at: Int) -> Address { Int(@bytes.load_le64(at - @base)) }

pub fn Region.store_address(edit self, at: Int, address: Address) {
  @bytes.store_le64(at - @base, u64(address))
}
