import ./helpers { book_of }
import ./sample { sample_book }

expect read_backup(write_backup(sample_book(20_000))) == sample_book(20_000)
expect read_backup(each("", `{}`, `{"trays":[]}`)) is none

test "a file with a tray outside any flush isn't a book" {
  var book = book_of([10])
  book.add_tray(0, 500, 10)
  astray = each(`"batch":0,"flush":2`, `"batch":1,"flush":1`)
  expect read_backup(write_backup(book).replace(`"batch":0,"flush":1`, astray)) is none
}

test "a copy whose shelves hold an absurdly low number has no empty places" {
  text = write_backup(book_of([10]))
  damaged = text.replace(`"places":10`, `"places":-9223372036854775807`)
  expect damaged != text
  expect read_backup(damaged)?.empty_places() == 0
  var book = read_backup(damaged) else panic("it has just been read")
  book.strike_out(0)
  expect book == Book()
}

test "a copy from before the shelves had a size opens with it blank, and with no marks" {
  older = `{"flush_tally":{"batches":[{"label":{"name":"Rack 0","variety":"pearl","blocks":10,`
    + `"shelved":0,"has_fruited_before":false},"flush":1,"spoiled":[]}],"trays":[],"places":13,"arriving":0}}`
  expect read_backup(older) is some(book) and book.given_size() is none and book.empty_places() == 3
  expect read_backup(older)?.batches.all(batch => batch.kept is none and batch.pins is none) == true
}

test "a copy gives the shelves' two sizes under the names that older pages read" {
  var book = Book()
  book.set_empty_places(3)
  blank = `{"flush_tally":{"batches":[],"trays":[],"places":3,"arriving":0,"shelf_size":0}}`
  expect write_backup(book) == blank and read_backup(blank) == book
  book.set_given_size(20)
  given = blank.replace(`"shelf_size":0`, `"shelf_size":20`)
  expect write_backup(book) == given and read_backup(given) == book
}
