import ../helpers { book_of }

test "a flush can't be marked twice, and can be unmarked until it has a tray" {
  var book = book_of([10])
  expect book.unmark_flush(0) fails Refusal.flush_is_not_new
  book.add_tray(0, 500, 10)
  book.begin_flush(0)
  expect book.begin_flush(0) fails Refusal.flush_is_empty
  book.unmark_flush(0)
  expect book.batches[0].flush == 1
  book.begin_flush(0)
  book.add_tray(0, 200, 20)
  expect book.unmark_flush(0) fails Refusal.flush_is_not_new
}

test "an answer begins the next flush or goes back over empty ones, and no other is followed" {
  var book = book_of([10])
  book.add_tray(0, 500, 10)
  expect book.follow_answer(0, 3) fails Refusal.out_of_date
  book.follow_answer(0, 2)
  expect book.follow_answer(0, 3) fails Refusal.flush_is_empty
  book.add_tray(0, 200, 20)
  book.follow_answer(0, 3)
  expect book.follow_answer(0, 1) fails Refusal.out_of_date
  _ = book.undo()
  for number in [3, 1] {
    book.follow_answer(0, number)
    expect book.batches[0].flush == number
  }
}
