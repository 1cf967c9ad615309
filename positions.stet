// A set of positions in the history.

import bitset { BitSet }

const page_size = 1024

// Each member takes a bit, in a page of its neighbors. A page with no members is dropped, so the
// set's time and memory depend on what it has now, and not on how long the history is.
pub type Positions { pages: Map<Size, BitSet> = Map() }

pub fn Positions.new() -> Positions { Positions {} }

// A hold can have a great many boards, so neighbors share one search for their page.
pub fn Positions.of(positions: [Size]) -> Positions {
  var pages = Map<Size, BitSet>(), done = 0
  while done < positions.size {
    number = positions[done] / page_size
    edit page = pages.get_or_insert(number, BitSet.new())
    while done < positions.size and positions[done] / page_size == number {
      page.add(positions[done] % page_size)
      done += 1
    }
  }

  Positions { pages }
}

pub fn Positions.has(self, position: Size) -> Bool {
  @pages.get(position / page_size) is some(page) and page.has(position % page_size)
}

pub fn Positions.add(edit self, position: Size) {
  @pages.get_or_insert(position / page_size, BitSet.new()).add(position % page_size)
}

pub fn Positions.add_all(edit self, other: Positions) {
  for number, added in other.pages { @pages.get_or_insert(number, BitSet.new()).add_all(added) }
}

pub fn Positions.remove(edit self, position: Size) {
  edit page = @pages.get(position / page_size) else return
  page.remove(position % page_size)
  if page.first_from(0) is none { @pages.swap_remove(position / page_size) }
}

pub fn Positions.remove_all(edit self, other: Positions) {
  for number, removed in other.pages {
    edit page = @pages.get(number) else continue
    page.remove_all(removed)
    if page.first_from(0) is none { @pages.swap_remove(number) }
  }
}

// Returns the members in production order.
pub fn Positions.list(self) -> List<Size> {
  var members = List<Size>()
  for number in @pages.keys().sorted() {
    for offset in @pages[number].list() { members.push(number * page_size + offset) }
  }

  members
}
