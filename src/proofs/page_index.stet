// Why the listed pages, and only those, take the directory's bytes one after another.
part of page_index

// Whether the first `count` sections each have pages, and come in order. With none in use, the
// first has to be empty, since a lookup tries it anyway.
spec fn are_in_order(sections: [Section], count: Int) -> Bool {
  opaque

  0 <= count < sections.size and (count > 0 or sections[0].end == 0) and every j in 0..count {
    sections[j].start < sections[j].end and every i in 0..j { sections[i].end < sections[j].start }
  }
}

spec fn is_among(sections: [Section], count: Int, page: Int) -> Bool {
  any i in 0..min(count, sections.size) { sections[i].start <= page < sections[i].end }
}

spec fn rank_among(sections: [Section], count: Int, page: Int) -> Int {
  claim result >= 0

  if not (0 < count <= sections.size) { return 0 }
  last = sections[count - 1]
  rank_among(sections, count - 1, page) + max(min(page, last.end) - last.start, 0)
}

proof fn rank_in_first_section(sections: [Section], count: Int, seen: Int, page: Int) {
  require are_in_order(sections, count), 0 <= seen <= count < sections.size
  decreases seen
  claim if sections[0].start <= page < sections[0].end {
    count > 0 and (seen == 0 or rank_among(sections, seen, page) == page - sections[0].start)
  }

  if seen > 0 { rank_in_first_section(sections, count, seen - 1, page) }
}

proof fn next_rank_among(sections: [Section], count: Int, seen: Int, page: Int) {
  require are_in_order(sections, count), 0 <= seen <= count
  decreases seen
  claim rank_among(sections, seen, page + 1) - rank_among(sections, seen, page)
    == if is_among(sections, seen, page) { 1 } else { 0 }

  if seen > 0 { next_rank_among(sections, count, seen - 1, page) }
}

proof fn next_rank(index: PageIndex, page: Int) {
  claim index.rank(page + 1) - index.rank(page) == if index.lists(page) { 1 } else { 0 }

  next_rank_among(index.sections, index.count, index.count, page)
}
