import test_tabs { css }
import ../fixtures {
  day_total, days_ago, four_batches, open_with, store_book, stored_book, tap_through, three_batches,
  thumb_in, wait_for_undo,
}
import ../rules/book { Book }

with test_tabs

test "trays add to their flush, their batch and the day, and outlast a reload" {
  tab = open_with(three_batches())
  tab.click("Weigh Cedar")
  thumb_in(tab, "03509")
  tab.click("Erase a digit")
  expect tab.texts(css("#weight")) == ["350 g"]
  tab.double_click("Add tray")
  expect tab.is_disabled("Add tray")
  expect tab.texts(css(".tally p")) == ["Trays here: 400 + 350 750 g", "All batches today 750 g"]
  expect tab.texts(css("dialog .score")) == ["27.0"]
  tab.reload()
  expect day_total(tab) == "750 g picked today in 2 trays"
}

test "marking a flush finishes the last one, counts once if it's tapped twice, and can be taken back" {
  tab = open_with(three_batches())
  tab.click("Weigh Cedar")
  tab.double_click("New flush")
  expect tab.texts(css("dialog .numeral")) == ["Flush II"]
  tab.click("Close")
  expect tab.texts(css("#legend b")) == ["37.1"]
  tab.click("Weigh Cedar")
  tab.click("Back to flush I")
  expect tab.texts(css("dialog .beside")) == ["so far"]
}

test "after Undo has emptied a flush, each Back to flush goes back just one" {
  tab = open_with(four_batches())
  tap_through(tab, ["Weigh Cedar", "New flush", "7", "0", "Add tray", "Yes, flush II", "New flush"])
  wait_for_undo()
  tab.click(css("dialog .undo", text: "Undo 70 g from Cedar"))
  expect tab.texts(css("dialog .numeral")) == ["Flush III"]
  expect tab.texts(css("#legend b")) == ["37.1"]
  tab.click("Back to flush II")
  expect tab.texts(css("dialog .numeral")) == ["Flush II"]
  expect tab.texts(css("#legend b")) == ["37.1"]
  tab.click("Back to flush I")
  expect tab.texts(css("dialog .score, dialog .beside")) == ["20.0", "so far"]
  expect tab.texts(css("#legend b")) == ["40.0"]
}

test "Back to flush is refused once another tab has weighed a tray to the new one" {
  var book = four_batches()
  book.begin_flush(2)
  tab = open_with(book)
  tab.click("Weigh Cedar")
  book.add_tray(2, 70, days_ago(0))
  store_book(tab, book, is_heard: false)
  tab.click("Back to flush I")
  expect tab.is_visible("That flush already has trays.") and stored_book(tab) == book
}

test "a half-typed weight isn't carried to the next batch, and she's told" {
  tab = open_with(three_batches())
  tab.click("Weigh Cedar")
  thumb_in(tab, "42")
  tab.press("escape")
  expect tab.is_visible("42 g was not added.")
  expect day_total(tab) == "400 g picked today in 1 tray"
  tab.click("Weigh Ash")
  expect tab.texts(css("#weight")) == ["0 g"]
}

test "she's told of a weight that wasn't added before she cleared the batch" {
  tab = open_with(three_batches())
  tap_through(tab, ["Weigh Cedar", "4", "Tend", "Clear the whole batch", "Clear it"])
  expect tab.is_visible("4 g was not added.")
}

type Exit = close | escape | cleared_elsewhere | book_replaced | sample_opened

test "however the sheet goes away, she's told once of a weight that's left in it" {
  var book = three_batches()
  tab = open_with(book)
  tab.click("Weigh Cedar")
  typed = each("", "4")
  thumb_in(tab, typed)
  match Exit.all[each(0..Exit.all.size)] {
    :close => tab.click("Close")
    :escape => tab.press("escape")
    :cleared_elsewhere => {
      book.clear_batch(2, days_ago(0))
      store_book(tab, book)
    }
    :book_replaced => store_book(tab, Book())
    :sample_opened => store_book(tab, book, sample: book)
  }

  expect tab.count(css(".keys")) == 0
  expect tab.count(css(".toast"), showing: "g was not added.") == typed.size
}
