import ./helpers { book_of, label }

test "a tray joins the flush that its own batch is on" {
  var book = book_of([10, 8])
  book.add_tray(0, 500, 10)
  book.begin_flush(0)
  book.add_tray(0, 300, 20)
  book.add_tray(1, 250, 20)
  expect book.trays.map(tray => (tray.batch, tray.flush)) == [(0, 1), (0, 2), (1, 1)]
  expect [10, 15, 20].map(day => book.total_on(day)) == [500, 0, 550]
}

test "undo goes back through the trays in the order they were entered" {
  var book = book_of([10, 8])
  book.add_tray(1, 500, 10)
  book.add_tray(0, 300, 10)
  expect book.undo()?.grams == 300
  expect book.total_on(10) == 500
  expect book.undo()?.grams == 500
  expect book.undo() is none
}

test "undo leaves a flush that was marked after the tray" {
  var book = book_of([10])
  book.add_tray(0, 500, 10)
  book.begin_flush(0)
  expect book.undo()?.flush == 1
  expect book.batches[0].flush == 2
}

test "a flush can't be marked twice, and can be unmarked until it has a tray" {
  var book = book_of([10])
  expect book.unmark_flush(0) fails Refusal.flush_is_not_new
  book.add_tray(0, 500, 10)
  book.begin_flush(0)
  expect book.begin_flush(0) fails Refusal.flush_is_empty
  book.unmark_flush(0)
  expect book.batches[0].flush == 1
  book.begin_flush(0)
  book.add_tray(0, 200, 20)
  expect book.unmark_flush(0) fails Refusal.flush_is_not_new
}

test "a batch that isn't in the book takes no trays" {
  var book = book_of([10])
  expect book.add_tray(1, 500, 10) fails Refusal.not_on_shelf
}

test "a spoiled block counts through the day that it's thrown out" {
  var book = book_of([10])
  book.throw_out_block(0, 4)
  book.throw_out_block(0, 7)
  expect book.batches[0].block_days(1, 4) == 40
  expect book.batches[0].block_days(1, 10) == 8 * 10 + 4 + 7
  expect book.batches[0].block_days(8, 10) == 8 * 3
  book.put_block_back(0)
  expect book.batches[0].block_days(1, 10) == 9 * 10 + 4
}

test "a spoiled block's days outlast whatever is done to its batch, or to another" {
  var book = book_of([10, 8])
  book.throw_out_block(0, 4)
  book.throw_out_block(1, 6)
  id = each(0, 1)
  book.add_tray(id, 500, 10)
  book.begin_flush(id)
  book.unmark_flush(id)
  book.clear_batch(id, 11)
  book.put_batch_back(id)
  book.relabel(id, Label { ..book.batches[id].label, name: "Cellar" })
  book.throw_out_block(id, 12)
  book.put_block_back(id)
  _ = book.undo()
  expect book.batches.map(batch => batch.block_days(1, 20)) == [9 * 20 + 4, 7 * 20 + 6]
}

test "the last block goes only when the batch is cleared" {
  var book = book_of([2])
  book.throw_out_block(0, 4)
  expect book.throw_out_block(0, 5) fails Refusal.last_block
  book.clear_batch(0, 5)
  expect book.batches[0].blocks_left() == 0
}

test "a cleared batch takes no trays until it's put back" {
  var book = book_of([10])
  book.clear_batch(0, 5)
  expect book.add_tray(0, 500, 5) fails Refusal.not_on_shelf
  book.put_batch_back(0)
  book.add_tray(0, 500, 5)
  expect book.total_on(5) == 500
}

test "a corrected label has to fit the batch's history" {
  var book = book_of([10, 10])
  book.throw_out_block(0, 4)
  book.add_tray(1, 500, 9)
  expect book.relabel(0, label(1)) fails Refusal.too_few_blocks
  expect book.relabel(0, label(10, shelved: 5)) fails Refusal.shelved_too_late
  expect book.relabel(1, label(10, shelved: 10)) fails Refusal.shelved_too_late
  book.relabel(0, label(2, shelved: 4))
  book.relabel(1, label(12, shelved: 9))
  expect book.batches.map(batch => batch.blocks_left()) == [1, 12]
}

test "places come free as blocks leave, and arrivals fill them" {
  var book = book_of([10, 8])
  expect book.empty_places() == 0
  book.throw_out_block(0, 4)
  book.clear_batch(1, 4)
  expect book.empty_places() == 9
  book.set_arriving(12)
  book.shelve(label(7))
  expect (book.empty_places(), book.arriving) == (2, 5)
  book.relabel(2, label(70))
  expect book.empty_places() == 2
  book.shelve(label(6))
  expect (book.empty_places(), book.arriving) == (0, 0)
  book.set_empty_places(3)
  expect book.empty_places() == 3
}

test "an old batch brings its own places, also to the count that's kept behind the shelves' size" {
  var book = book_of([10])
  book.set_empty_places(15)
  book.set_shelf_size(30)
  book.shelve(Label { ..label(12), has_fruited_before: true })
  expect book.empty_places() == 8
  book.set_shelf_size(0)
  expect book.empty_places() == 15
}

test "correcting a label never changes the blocks arriving, whichever way the tick goes" {
  var book = book_of([10])
  book.set_arriving(20)
  for has_fruited_before in [true, false] {
    book.relabel(0, Label { ..label(14), has_fruited_before })
    expect book.arriving == 20
  }
}

test "a name is taken only while its batch is on the shelves" {
  var book = book_of([10, 8])
  first = book.batches[0].label
  expect book.shelve(first) fails Refusal.name_is_taken
  expect book.relabel(1, first) fails Refusal.name_is_taken
  book.clear_batch(0, 4)
  book.relabel(1, first)
  expect book.put_batch_back(0) fails Refusal.name_is_taken
  book.relabel(1, label(8))
  expect book.put_batch_back(0) succeeds
}

test "the most empty places that she can type are added to the blocks standing" {
  var book = book_of([10])
  book.set_shelf_size(4)
  book.set_empty_places(99_999)
  expect (book.shelf_size, book.empty_places(), book.blocks_over()) == (100_009, 99_999, 0)
}

test "a batch that's struck out leaves the book as it was before, and its name is free" {
  var book = book_of([10, 8])
  book.add_tray(1, 500, 10)
  before = copy book
  id = book.shelve(label(12))
  book.keep(id, 10)
  book.mark_pins(id, 10)
  book.strike_out(id)
  expect book == before
  expect book.shelve(label(12)) succeeds
}

test "the trays of later batches move down with them" {
  var book = book_of([10, 8, 6, 4])
  for id in [3, 0, 2] { book.add_tray(id, 100 + id, 10) }
  book.strike_out(1)
  expect book.trays.map(tray => (book.batches[tray.batch].label.name, tray.grams))
    == [("Rack 3", 103), ("Rack 0", 100), ("Rack 2", 102)]
}

test "a batch isn't struck out while it has a tray or a spoiled block, or is off the shelves" {
  var book = book_of([10])
  expect book.strike_out(1) fails Refusal.not_on_shelf
  book.add_tray(0, 500, 10)
  book.begin_flush(0)
  expect book.strike_out(0) fails Refusal.has_trays
  _ = book.undo()
  book.throw_out_block(0, 10)
  expect book.strike_out(0) fails Refusal.has_spoiled_blocks
  book.put_block_back(0)
  book.clear_batch(0, 10)
  expect book.strike_out(0) fails Refusal.not_on_shelf
  book.put_batch_back(0)
  book.strike_out(0)
  expect book == Book()
}

test "striking out keeps the shelves' size, and rubbing that out finds the same places empty" {
  var book = book_of([10, 8])
  book.set_empty_places(3)
  book.set_shelf_size(15)
  book.set_arriving(4)
  book.strike_out(1)
  expect (book.shelf_size, book.empty_places(), book.blocks_over(), book.arriving) == (15, 5, 0, 4)
  book.set_shelf_size(0)
  expect book.empty_places() == 3
}
