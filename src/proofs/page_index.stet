// Why the listed pages, and only those, take the directory's bytes one after another.
part of page_index

// Whether the first `count` sections each have pages, and come in order.
spec fn are_in_order(sections: [Section], count: Int) -> Bool {
  opaque

  0 <= count < sections.size and every j in 0..count {
    sections[j].start < sections[j].end and every i in 0..j { sections[i].end < sections[j].start }
  }
}

spec fn is_among(sections: [Section], count: Int, page: Int) -> Bool {
  any i in 0..min(count, sections.size) { sections[i].start <= page < sections[i].end }
}

spec fn rank_among(sections: [Section], count: Int, page: Int) -> Int {
  claim result >= 0

  if not (0 < count <= sections.size) { return 0 }
  last = sections[count - 1]
  rank_among(sections, count - 1, page) + max(min(page, last.end) - last.start, 0)
}

proof fn next_rank(index: PageIndex, page: Int) {
  claim index.rank(page + 1) - index.rank(page) == if index.lists(page) { 1 } else { 0 }
}

spec fn size_of_first(sections: [Section], count: Int) -> Int {
  if not (0 < count <= sections.size) { return 0 }
  size_of_first(sections, count - 1) + sections[count - 1].end - sections[count - 1].start
}

proof fn section_is_window(index: PageIndex, i: Int) {
  require 0 <= i < index.count

  spec section = index.sections[i]
  claim not index.lists(section.start - 1) and not index.lists(section.end)
  claim every page in section.start..section.end {
    index.lists(page)
      and index.rank(page) == size_of_first(index.sections, i) + page - section.start
  }
}
