import ../helpers { book_of }

test "a flush can't be marked twice, and can be unmarked until it has a tray" {
  var book = book_of([10])
  expect book.unmark_flush(0) fails Refusal.flush_is_not_new
  book.add_tray(0, 500, 10)
  book.begin_flush(0)
  expect book.begin_flush(0) fails Refusal.flush_is_empty
  book.unmark_flush(0)
  expect book.batches[0].flush == 1
  book.begin_flush(0)
  book.add_tray(0, 200, 20)
  expect book.unmark_flush(0) fails Refusal.flush_is_not_new
}
