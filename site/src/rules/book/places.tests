import ../helpers { book_of, label }

test "places come free as blocks leave, and arrivals fill them" {
  var book = book_of([10, 8])
  expect book.empty_places() == 0
  book.throw_out_block(0, 4)
  book.clear_batch(1, 4)
  expect book.empty_places() == 9
  book.set_arriving(12)
  book.shelve(label(7))
  expect (book.empty_places(), book.arriving) == (2, 5)
  book.relabel(2, label(70))
  expect book.empty_places() == 2
  book.shelve(label(6))
  expect (book.empty_places(), book.arriving) == (0, 0)
  book.set_empty_places(3)
  expect book.empty_places() == 3
}

test "an old batch brings its own places, also to the count that's kept behind the shelves' size" {
  var book = book_of([10])
  book.set_empty_places(15)
  book.set_given_size(30)
  book.shelve(Label { ..label(12), has_fruited_before: true })
  expect book.empty_places() == 8
  book.set_given_size(0)
  expect book.empty_places() == 15
}

test "the most empty places that she can type are added to the blocks standing" {
  var book = book_of([10])
  book.set_given_size(4)
  book.set_empty_places(99_999)
  expect book.given_size() == 100_009
  expect (book.empty_places(), book.blocks_over()) == (99_999, 0)
}
