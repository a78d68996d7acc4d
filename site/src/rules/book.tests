import ./helpers { book_of }

test "a tray joins the flush that its own batch is on" {
  var book = book_of([10, 8])
  book.add_tray(0, 500, 10)
  book.begin_flush(0)
  book.add_tray(0, 300, 20)
  book.add_tray(1, 250, 20)
  expect book.trays.map(tray => (tray.batch, tray.flush)) == [(0, 1), (0, 2), (1, 1)]
  expect [10, 15, 20].map(day => book.total_on(day)) == [500, 0, 550]
}

test "undo goes back through the trays in the order they were entered" {
  var book = book_of([10, 8])
  book.add_tray(1, 500, 10)
  book.add_tray(0, 300, 10)
  expect book.undo()?.grams == 300
  expect book.total_on(10) == 500
  expect book.undo()?.grams == 500
  expect book.undo() is none
}

test "undo leaves a flush that was marked after the tray" {
  var book = book_of([10])
  book.add_tray(0, 500, 10)
  book.begin_flush(0)
  expect book.undo()?.flush == 1
  expect book.batches[0].flush == 2
}

test "a flush can't be marked twice, and can be unmarked until it has a tray" {
  var book = book_of([10])
  expect book.unmark_flush(0) fails Refusal.flush_is_not_new
  book.add_tray(0, 500, 10)
  book.begin_flush(0)
  expect book.begin_flush(0) fails Refusal.flush_is_empty
  book.unmark_flush(0)
  expect book.batches[0].flush == 1
  book.begin_flush(0)
  book.add_tray(0, 200, 20)
  expect book.unmark_flush(0) fails Refusal.flush_is_not_new
}

test "a batch that isn't in the book takes no trays" {
  var book = book_of([10])
  expect book.add_tray(1, 500, 10) fails Refusal.not_on_shelf
}
