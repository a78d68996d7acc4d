import ../helpers { book_of }

test "a spoiled block counts through the day that it's thrown out" {
  var book = book_of([10])
  book.throw_out_block(0, 4)
  book.throw_out_block(0, 7)
  expect book.batches[0].block_days(1, 4) == 40
  expect book.batches[0].block_days(1, 10) == 8 * 10 + 4 + 7
  expect book.batches[0].block_days(8, 10) == 8 * 3
  book.put_block_back(0)
  expect book.batches[0].block_days(1, 10) == 9 * 10 + 4
}

test "the last block goes only when the batch is cleared" {
  var book = book_of([2])
  book.throw_out_block(0, 4)
  expect book.throw_out_block(0, 5) fails Refusal.last_block
  book.clear_batch(0, 5)
  expect book.batches[0].blocks_left() == 0
}

test "a cleared batch takes no trays until it's put back" {
  var book = book_of([10])
  book.clear_batch(0, 5)
  expect book.add_tray(0, 500, 5) fails Refusal.not_on_shelf
  book.put_batch_back(0)
  book.add_tray(0, 500, 5)
  expect book.total_on(5) == 500
}
