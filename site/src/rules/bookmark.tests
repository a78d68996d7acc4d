import ./helpers { book_of, label }

test "a bookmark moves down with its batch, and finds nothing once that's struck out" {
  var book = book_of([10, 8, 6])
  marks = [0, 1, 2].map(id => Bookmark(book, id))
  book.strike_out(1)
  if each(false, true) { book.shelve(label(12)) }
  expect marks.map(mark => mark.find_in(book)) == [some(0), none, some(1)]
}

test "a bookmark on the last batch finds nothing once that's struck out" {
  var book = book_of([10, 8])
  mark = Bookmark(book, 1)
  book.strike_out(1)
  expect mark.find_in(book) is none
}

test "a bookmark stays with its batch, even beside a cleared one that has the same label" {
  var book = book_of([10, 8])
  book.clear_batch(1, 0)
  id = book.shelve(copy book.batches[1].label)
  mark = Bookmark(book, id)
  var corrected = copy book
  corrected.relabel(id, label(9))
  expect mark.find_in(corrected) == 2
  book.strike_out(0)
  expect mark.find_in(book) == 1
}
