// The Pick keeps an open sheet with its own batch, whatever happens to the book.
import test_tabs { css }
import ../fixtures {
  day_total, open_with, store_book, tap_through, three_batches, three_unpicked_batches,
}
import ../rules/batch { Label }

with test_tabs

test "the sheet keeps its batch and its weight when another tab strikes out an earlier one" {
  var book = three_unpicked_batches()
  tab = open_with(book)
  tap_through(tab, ["Weigh Fir", "7"])
  book.strike_out(3)
  is_heard = each(true, false)
  store_book(tab, book, is_heard: is_heard)
  if not is_heard {
    tab.click("Add tray")
    expect tab.is_visible("The book was changed in another tab, so nothing was written.")
  }

  expect tab.texts(css("dialog h2")) == ["Fir"]
  tab.click("Add tray")
  expect tab.texts(css("dialog .undo")) == ["Undo 7 g from Fir"]
  expect day_total(tab) == "407 g picked today in 2 trays"
}

test "the sheet closes when another tab strikes out its batch, and doesn't turn to the next" {
  var book = three_unpicked_batches()
  tab = open_with(book)
  tap_through(tab, ["Weigh Elm", "7"])
  elm = copy book.batches[3].label
  book.strike_out(3)
  store_book(tab, book)
  expect tab.count(css(".keys")) == 0 and tab.is_visible("7 g was not added.")
  book.shelve(elm)
  store_book(tab, book)
  expect tab.count(css(".keys")) == 0
}

test "the sheet follows its batch through new names, here or in another tab, and then a move" {
  var book = three_unpicked_batches()
  tab = open_with(book)
  tap_through(tab, ["Weigh Fir", "7", "Tend", "Correct the label"])
  tab.type("Name", "Pine")
  tab.click("Write it in")
  expect tab.texts(css("dialog h2")) == ["Pine"]
  book.relabel(4, Label { ..book.batches[4].label, name: "Larch" })
  store_book(tab, book)
  book.strike_out(3)
  store_book(tab, book)
  expect tab.texts(css("dialog h2")) == ["Larch"] and tab.texts(css("#weight")) == ["7 g"]
}

test "a sheet that closed when its batch was cleared stays closed when that's put back" {
  var book = three_batches()
  tab = open_with(book)
  tap_through(tab, ["Weigh Ash", "Tend", "Clear the whole batch", "Clear it"])
  store_book(tab, book)
  expect tab.count(css(".batch")) == 3 and tab.count(css(".keys")) == 0
}
