// A set of positions in the history.

import bitset { BitSet }

const page_size = 1024

// Each member takes a bit, in a page of its neighbors. A page with no members is dropped, so the
// set's time and memory depend on what it has now, and not on how long the history is.
pub type Positions { pages: Map<Size, BitSet> = Map() }
  claim every number, page in @pages { fits(number, page) }

spec fn fits(number: Int, page: BitSet) -> Bool {
  every offset: Int {
    if page.has(offset) {
      0 <= offset < page_size and number * page_size + offset <= 1 << 56
    }
  }
}

spec fn is_paged(pages: Map<Size, BitSet>, at: Size) -> Bool {
  pages.get(at / page_size) is some(page) and page.has(at % page_size)
}

// This is `has`, for claims.
pub spec fn Positions.includes(self, at: Size) -> Bool {
  opaque
  is_paged(@pages, at)
}

pub spec fn is_ascending(positions: [Size]) -> Bool {
  every later in 0..positions.size {
    every earlier in 0..later { positions[earlier] < positions[later] }
  }
}

pub fn Positions.new() -> Positions {
  claim every at: Size { not result.includes(at) }

  Positions {}
}

// A hold can have a great many boards, so neighbors share one search for their page.
pub fn Positions.of(positions: [Size]) -> Positions {
  claim terminates
  claim every at: Size { result.includes(at) == positions.has(at) }

  var pages = Map<Size, BitSet>(), done = 0
  while done < positions.size {
    invariant every number, page in pages { fits(number, page) }
    invariant every at: Size { is_paged(pages, at) == positions[..done].has(at) }

    number = positions[done] / page_size
    spec first = done
    edit page = pages.get_or_insert(number, BitSet.new())
    spec before = page
    while done < positions.size and positions[done] / page_size == number {
      invariant first <= done and fits(number, page)
      invariant every at in positions[first..done] { at / page_size == number }
      invariant every at: Size {
        if at / page_size == number { page.has(at % page_size) == positions[..done].has(at) }
      }

      page.add(positions[done] % page_size)
      done += 1
    }
  }

  Positions { pages }
}

pub fn Positions.has(self, position: Size) -> Bool {
  claim result == @includes(position)

  @pages.get(position / page_size) is some(page) and page.has(position % page_size)
}

pub fn Positions.add(edit self, position: Size) {
  claim every at: Size { @includes(at) == ((old self).includes(at) or at == position) }

  @pages.get_or_insert(position / page_size, BitSet.new()).add(position % page_size)
}

pub fn Positions.add_all(edit self, other: Positions) {
  claim every at: Size {
    @includes(at) == ((old self).includes(at) or other.includes(at))
  }

  for number, added in other.pages {
    invariant every key, page in @pages { fits(key, page) }
    invariant every at: Size {
      is_paged(@pages, at)
        == (is_paged(old @pages, at)
          or (is_paged(other.pages, at) and not _rest.has(at / page_size)))
    }

    @pages.get_or_insert(number, BitSet.new()).add_all(added)
  }
}

pub fn Positions.remove(edit self, position: Size) {
  claim every at: Size {
    @includes(at) == ((old self).includes(at) and at != position)
  }

  edit page = @pages.get(position / page_size) else return
  page.remove(position % page_size)
  if page.first_from(0) is none { @pages.swap_remove(position / page_size) }
}

pub fn Positions.remove_all(edit self, other: Positions) {
  claim every at: Size {
    @includes(at) == ((old self).includes(at) and not other.includes(at))
  }

  for number, removed in other.pages {
    invariant every key, page in @pages { fits(key, page) }
    invariant every at: Size {
      is_paged(@pages, at)
        == (is_paged(old @pages, at)
          and (not is_paged(other.pages, at) or _rest.has(at / page_size)))
    }

    edit page = @pages.get(number) else continue
    page.remove_all(removed)
    if page.first_from(0) is none { @pages.swap_remove(number) }
  }
}

fn list_page(number: Size, page: BitSet) -> List<Size> {
  proved require fits(number, page)
  claim every at: Size {
    result.has(at) == (at / page_size == number and page.has(at % page_size))
  }

  claim is_ascending(result)

  page.list().map(offset => number * page_size + offset)
}

// Returns the members in production order.
pub fn Positions.list(self) -> List<Size> {
  claim every at: Size { result.has(at) == @includes(at) }
  claim is_ascending(result)

  @list_pages(Int.max_value())
}

// Returns the members that come before `end`, without reading the pages after it.
pub fn Positions.list_before(self, end: Size) -> List<Size> {
  claim every at: Size { result.has(at) == (@includes(at) and at < end) }

  @list_pages(end / page_size).filter(at => at < end)
}

fn Positions.list_pages(self, last_page: Int) -> List<Size> {
  claim every at: Size {
    result.has(at) == (@includes(at) and at / page_size <= last_page)
  }

  claim is_ascending(result)

  var members = List<Size>()
  numbers = @pages.keys().filter(number => number <= last_page).sorted()
  prove is_ascending(numbers)
  for done, number in numbers {
    invariant every at in members { is_paged(@pages, at) }
    invariant every at in members { done > 0 and at / page_size <= numbers[done - 1] }
    invariant every at: Size {
      if is_paged(@pages, at) and numbers[..done].has(at / page_size) { members.has(at) }
    }

    page = list_page(number, @pages[number])
    members.extend(page)
  }

  members
}
