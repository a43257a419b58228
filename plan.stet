// Chooses the trials for one page size and direction. The simplest come first, so that the first
// fault to be found has a short story.

import ./paging { Direction, PageSize }
import ./walk { Trial }

// The keys of neighbors that don't tie differ by this much.
const key_step = 10

// Which neighbors share a key. Only the listing knows whether low keys come first, so ties that are
// placed by counting from one end are placed from the other too.
type Ties =
  | nowhere
  // The two items on either side of each boundary, counting pages from the lowest key or the
  // highest.
  | pairs_from_lowest
  | pairs_from_highest
  // Runs that are longer than a page, which cross a boundary wherever the pages begin.
  | long_runs
  | everywhere

pub fn trials(direction: Direction, page_size: PageSize, max_idle_pages: Int) -> List<Trial> {
  var layouts = Set<List<Int>>()
  for count in item_counts(page_size) {
    for ties in Ties.all {
      keys = rising_keys(ties, count, page_size)
      layouts.add(keys)
      layouts.add(scrambled(keys))
    }
  }

  layouts.map(keys => Trial { direction, page_size, keys, max_idle_pages })
}

// From an empty listing to a little over three pages, with last pages that are full, nearly full
// and nearly empty.
fn item_counts(size: PageSize) -> List<Int> {
  [0, 1, size, size + 1, 2 * size - 1, 2 * size, 2 * size + 1, 3 * size, 3 * size + 1].sorted()
}

fn rising_keys(ties: Ties, count: Size, page_size: PageSize) -> List<Int> {
  var keys = List<Int>(), key = 0
  for position in 0..count {
    if position == 0 or not ties_with_previous(ties, position, count, page_size) { key += key_step }
    keys.push(key)
  }

  keys
}

fn ties_with_previous(ties: Ties, position: Size, count: Size, page_size: PageSize) -> Bool {
  match ties {
    :nowhere => false
    :pairs_from_lowest => position % page_size == 0
    :pairs_from_highest => (count - position) % page_size == 0
    :long_runs => position % (page_size + 1) != 0
    :everywhere => true
  }
}

// The same keys, falling and then rising. Ids that count up then disagree with the keys, whichever
// way the listing is sorted, which exposes a cursor that holds only an id.
fn scrambled(keys: [Int]) -> List<Int> {
  var falling = List<Int>(), rising = List<Int>()
  for position, key in keys {
    if position % 2 == 1 { falling.push(key) } else { rising.push(key) }
  }

  falling.reversed() + rising
}
