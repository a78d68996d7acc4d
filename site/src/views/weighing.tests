import test_tabs { BrowserTab, css, open_tab }
import ../fixtures {
  day_total, days_ago, open_with, store_book, tap_through, three_batches, thumb_in, wait_for_undo,
  weigh,
}
import ../rules/batch { Label }
import ../rules/book { Book }

with test_tabs

test "trays add to their flush, their batch and the day, and outlast a reload" {
  tab = open_with(three_batches())
  tab.click("Weigh Cedar")
  thumb_in(tab, "03509")
  tab.click("Erase a digit")
  expect tab.texts(css("#weight")) == ["350 g"]
  tab.double_click("Add tray")
  expect tab.is_disabled("Add tray")
  expect tab.texts(css(".tally p")) == ["Trays here: 400 + 350 750 g", "All batches today 750 g"]
  expect tab.texts(css("dialog .score")) == ["27.0"]
  tab.reload()
  expect day_total(tab) == "750 g picked today in 2 trays"
}

test "marking a flush finishes the last one, counts once if it's tapped twice, and can be taken back" {
  tab = open_with(three_batches())
  tab.click("Weigh Cedar")
  tab.double_click("New flush")
  expect tab.texts(css("dialog .numeral")) == ["Flush II"]
  tab.click("Close")
  expect tab.texts(css("#legend b")) == ["37.1"]
  tab.click("Weigh Cedar")
  tab.click("Back to flush I")
  expect tab.texts(css("dialog .beside")) == ["so far"]
}

test "a half-typed weight isn't carried to the next batch, and she's told" {
  tab = open_with(three_batches())
  tab.click("Weigh Cedar")
  thumb_in(tab, "42")
  tab.press("escape")
  expect tab.is_visible("42 g was not added.")
  expect day_total(tab) == "400 g picked today in 1 tray"
  tab.click("Weigh Ash")
  expect tab.texts(css("#weight")) == ["0 g"]
}

test "she's told of a weight that wasn't added before she cleared the batch" {
  tab = open_with(three_batches())
  tap_through(tab, ["Weigh Cedar", "4", "Tend", "Clear the whole batch", "Clear it"])
  expect tab.is_visible("4 g was not added.")
}

type Exit = close | escape | cleared_elsewhere | book_replaced | sample_opened

test "however the sheet goes away, she's told once of a weight that's left in it" {
  var book = three_batches()
  tab = open_with(book)
  tab.click("Weigh Cedar")
  typed = each("", "4")
  thumb_in(tab, typed)
  match Exit.all[each(0..Exit.all.size)] {
    :close => tab.click("Close")
    :escape => tab.press("escape")
    :cleared_elsewhere => {
      book.clear_batch(2, days_ago(0))
      store_book(tab, book)
    }
    :book_replaced => store_book(tab, Book())
    :sample_opened => store_book(tab, book, sample: book)
  }

  expect tab.count(css(".keys")) == 0
  expect tab.count(css(".toast"), showing: "g was not added.") == typed.size
}

test "two tabs share one book, and a late yes doesn't undo the other's tray" {
  tab = open_with(three_batches())
  other = open_tab("/")
  tab.click("Undo 400 g from Cedar")
  wait_for_undo()
  tab.click("Undo 600 g from Cedar")
  weigh(other, "Cedar", "120")
  tab.click("Remove it")
  weigh(tab, "Cedar", "30")
  expect day_total(tab) == "150 g picked today in 2 trays"
  expect day_total(other) == "150 g picked today in 2 trays"
}

// Another tab has added 120 g to Ash while this one was frozen in the background.
fn miss_a_tray() -> BrowserTab {
  var book = three_batches()
  tab = open_with(book)
  book.add_tray(0, 120, days_ago(0))
  store_book(tab, book, is_heard: false)
  expect day_total(tab) == "400 g picked today in 1 tray"
  tab
}

test "a tab that has missed a tray doesn't write over it" {
  tab = miss_a_tray()
  weigh(tab, "Cedar", "30")
  expect day_total(tab) == "550 g picked today in 3 trays"
}

test "a tab that has missed a tray doesn't undo it in place of the one that it names" {
  tab = miss_a_tray()
  tab.click("Undo 400 g from Cedar")
  expect day_total(tab) == "520 g picked today in 2 trays"
  expect tab.is_visible("The last tray has changed, so nothing was removed.")
  wait_for_undo()
  tab.click("Undo 120 g from Ash")
  expect day_total(tab) == "400 g picked today in 1 tray"
}

// Elm, Fir and Gum are batches 3, 4 and 5, and have no trays.
fn three_unpicked_batches() -> Book {
  var book = three_batches()
  for name in ["Elm", "Fir", "Gum"] {
    book.shelve(Label { name, variety: :pearl, blocks: 6, shelved: days_ago(0) })
  }

  book
}

test "the sheet keeps its batch and its weight when another tab strikes out an earlier one" {
  var book = three_unpicked_batches()
  tab = open_with(book)
  tap_through(tab, ["Weigh Fir", "7"])
  book.strike_out(3)
  is_heard = each(true, false)
  store_book(tab, book, is_heard: is_heard)
  if not is_heard {
    tab.click("Add tray")
    expect tab.is_visible("The book was changed in another tab, so nothing was written.")
  }

  expect tab.texts(css("dialog h2")) == ["Fir"]
  tab.click("Add tray")
  expect tab.texts(css("dialog .undo")) == ["Undo 7 g from Fir"]
  expect day_total(tab) == "407 g picked today in 2 trays"
}

test "the sheet closes when another tab strikes out its batch, and doesn't turn to the next" {
  var book = three_unpicked_batches()
  tab = open_with(book)
  tap_through(tab, ["Weigh Elm", "7"])
  elm = copy book.batches[3].label
  book.strike_out(3)
  store_book(tab, book)
  expect tab.count(css(".keys")) == 0 and tab.is_visible("7 g was not added.")
  book.shelve(elm)
  store_book(tab, book)
  expect tab.count(css(".keys")) == 0
}

test "the sheet follows its batch through new names, here or in another tab, and then a move" {
  var book = three_unpicked_batches()
  tab = open_with(book)
  tap_through(tab, ["Weigh Fir", "7", "Tend", "Correct the label"])
  tab.type("Name", "Pine")
  tab.click("Write it in")
  expect tab.texts(css("dialog h2")) == ["Pine"]
  book.relabel(4, Label { ..book.batches[4].label, name: "Larch" })
  store_book(tab, book)
  book.strike_out(3)
  store_book(tab, book)
  expect tab.texts(css("dialog h2")) == ["Larch"] and tab.texts(css("#weight")) == ["7 g"]
}

test "a sheet that closed when its batch was cleared stays closed when that's put back" {
  var book = three_batches()
  tab = open_with(book)
  tap_through(tab, ["Weigh Ash", "Tend", "Clear the whole batch", "Clear it"])
  store_book(tab, book)
  expect tab.count(css(".batch")) == 3 and tab.count(css(".keys")) == 0
}

test "undo doesn't take a tray of the same weight from a batch that has moved into its batch's place" {
  var book = three_unpicked_batches()
  book.add_tray(4, 250, days_ago(0))
  tab = open_with(book)
  book.strike_out(3)
  book.add_tray(4, 250, days_ago(0))
  store_book(tab, book, is_heard: false)
  tab.click("Undo 250 g from Fir")
  expect tab.is_visible("The last tray has changed, so nothing was removed.")
  expect day_total(tab) == "900 g picked today in 3 trays"
}
