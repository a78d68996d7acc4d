import ../helpers { book_of, label }

test "a batch that's struck out leaves the book as it was before, and its name is free" {
  var book = book_of([10, 8])
  book.add_tray(1, 500, 10)
  before = copy book
  id = book.shelve(label(12))
  book.keep(id, 10)
  book.mark_pins(id, 10)
  book.strike_out(id)
  expect book == before
  expect book.shelve(label(12)) succeeds
}

test "the trays of later batches move down with them" {
  var book = book_of([10, 8, 6, 4])
  for id in [3, 0, 2] { book.add_tray(id, 100 + id, 10) }
  book.strike_out(1)
  expect book.trays.map(tray => (book.batches[tray.batch].label.name, tray.grams))
    == [("Rack 3", 103), ("Rack 0", 100), ("Rack 2", 102)]
}

test "a batch isn't struck out while it has a tray or a spoiled block, or is off the shelves" {
  var book = book_of([10])
  expect book.strike_out(1) fails Refusal.not_on_shelf
  book.add_tray(0, 500, 10)
  book.begin_flush(0)
  expect book.strike_out(0) fails Refusal.has_trays
  _ = book.undo()
  book.throw_out_block(0, 10)
  expect book.strike_out(0) fails Refusal.has_spoiled_blocks
  book.put_block_back(0)
  book.clear_batch(0, 10)
  expect book.strike_out(0) fails Refusal.not_on_shelf
  book.put_batch_back(0)
  book.strike_out(0)
  expect book == Book()
}

test "striking out keeps the shelves' size, and rubbing that out finds the same places empty" {
  var book = book_of([10, 8])
  book.set_empty_places(3)
  book.set_given_size(15)
  book.set_arriving(4)
  book.strike_out(1)
  expect book.given_size() == 15
  expect (book.empty_places(), book.blocks_over(), book.arriving) == (5, 0, 4)
  book.set_given_size(0)
  expect book.empty_places() == 3
}
