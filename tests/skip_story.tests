// The text of a story in which an item is skipped, among enough existing rows for it to be folded.

import ../paging { Options }
import ./shelf { Mark, Row, Shelf }

fn rows_keyed(first: Int, last: Int) -> List<Row> {
  List.filled_by(last - first + 1, at => Row { key: first + at, id: -first - at })
}

test "the text has the fetches on either side of a tie's lost item" {
  rows = rows_keyed(1, 5) + rows_keyed(900, each(904, 1099))
  var shelf = Shelf { design: :after_key, rows }
  options = Options { page_sizes: [1], directions: [:forward] }
  :broken(story) = paging.check(edit shelf, options) else panic("it held")
  [first, second] = story.setup else panic("it wasn't shortened")
  expect first.key == 10 and second.key == 10 and story.fault == :skipped(second.item)

  fetches =
    [first.item, rows[5]].map(row => "  fetch  [{row}], with next cursor {Mark { row, offset: 0 }}")
  expect "{story}".contains(fetches.join("\n"))
  expect "{story}".lines().size <= 20 and shelf.rows == rows
}
