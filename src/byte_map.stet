// A value for every address. Only proofs keep one, so it costs nothing.

pub spec type ByteMap<T: Exact> { background: T, strokes: List<Stroke<T>> }

spec data Stroke<T: Exact> { start: Int, end: Int, value: T }

pub spec fn filled<T: Exact>(value: T) -> ByteMap<T> {
  opaque

  claim every address: Int { identical(result.at(address), value) }

  ByteMap { background: value, strokes: [] }
}

pub spec fn ByteMap.at(self, address: Int) -> T {
  opaque

  match @strokes.last_where(stroke => stroke.start <= address < stroke.end) {
    some(stroke) => stroke.value
    none => @background
  }
}

// Returns a map that has `value` in start..end, and is the same elsewhere.
pub spec fn ByteMap.painted(self, start: Int, end: Int, value: T) -> ByteMap<T> {
  opaque

  claim every address: Int {
    identical(result.at(address), if start <= address < end { value } else { @at(address) })
  }

  ByteMap { background: @background, strokes: @strokes + [Stroke { start, end, value }] }
}
