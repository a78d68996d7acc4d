import ../helpers { book_of, label }

test "a corrected label has to fit the batch's history" {
  var book = book_of([10, 10])
  book.throw_out_block(0, 4)
  book.add_tray(1, 500, 9)
  expect book.relabel(0, label(1)) fails Refusal.too_few_blocks
  expect book.relabel(0, label(10, shelved: 5)) fails Refusal.shelved_too_late
  expect book.relabel(1, label(10, shelved: 10)) fails Refusal.shelved_too_late
  book.relabel(0, label(2, shelved: 4))
  book.relabel(1, label(12, shelved: 9))
  expect book.batches.map(batch => batch.blocks_left()) == [1, 12]
}

test "correcting a label never changes the blocks arriving, whichever way the tick goes" {
  var book = book_of([10])
  book.set_arriving(20)
  for has_fruited_before in [true, false] {
    book.relabel(0, Label { ..label(14), has_fruited_before })
    expect book.arriving == 20
  }
}

test "a name is taken only while its batch is on the shelves" {
  var book = book_of([10, 8])
  first = book.batches[0].label
  expect book.shelve(first) fails Refusal.name_is_taken
  expect book.relabel(1, first) fails Refusal.name_is_taken
  book.clear_batch(0, 4)
  book.relabel(1, first)
  expect book.put_batch_back(0) fails Refusal.name_is_taken
  book.relabel(1, label(8))
  expect book.put_batch_back(0) succeeds
}
