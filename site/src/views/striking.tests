// Striking out a batch, from the Tend menu.
import test_tabs { BrowserTab, css, open_tab }
import ../fixtures {
  advice, counts, day_total, days_ago, four_batches, headline, offer_copy_to_phone, open_with,
  spared, store_book, stored_book, stored_text, tap_through, tend, type_count, wait_for_undo, weigh,
  write_in,
}
import ../rules/backup { read_backup, write_backup }
import ../rules/batch { Label }
import ../rules/book { Book }

with test_tabs

fn offer_to_strike(tab: BrowserTab, name: Str) {
  tap_through(tab, ["The Pick", "Weigh {name}"])
  tend(tab, "Strike it from the book")
}

fn strike(tab: BrowserTab, name: Str) {
  offer_to_strike(tab, name)
  tab.click("Strike it out")
  expect tab.count(css("dialog")) == 0 and tab.is_visible("{name} is struck out.")
}

test "a batch that's struck out is on no leaf, and leaves no places empty" {
  tab = open_with(four_batches())
  write_in(tab, "Elm", 12)
  expect tab.has_text(css("main"), "Elm") and counts(tab) == ["", "", ""]
  type_count(tab, "Blocks arriving", "10")
  strike(tab, "Elm")
  expect tab.texts(css("#legend b")) == ["40.0"]
  expect counts(tab) == ["10", "", ""] and headline(tab) == "Clear Ash."
  for leaf in ["The Pick", "Make Room", "The Ledger"] {
    tab.click(leaf)
    expect not tab.has_text(css("main"), "Elm") and not tab.is_visible("Cleared Away")
  }

  expect stored_book(tab) == four_batches()
}

test "striking out leaves the shelves' size and the blocks arriving, and the room follows" {
  tab = open_with(four_batches())
  type_count(tab, "Places on the shelves", "50")
  write_in(tab, "Elm", 12)
  tab.click("Make Room")
  expect tab.texts(css(".overfull")) == ["You are 7 over, with 57 blocks in 50 places."]
  strike(tab, "Elm")
  expect counts(tab) == ["", "5", "50"] and tab.count(css(".overfull")) == 0
  expect headline(tab) == "No blocks are due."
}

test "striking out asks first, and Not now or Escape leaves the book as it was" {
  tab = open_with(four_batches())
  write_in(tab, "Elm", 12)
  saved = stored_text(tab)
  tap_through(tab, ["Weigh Elm", "Tend"])
  expect tab.texts(css("[role=menuitem]"))[2..]
    == ["Clear the whole batch", "Strike it from the book"]
  tab.click("Strike it from the book")
  expect tab.is_visible("Strike Elm from the book?")
  expect tab.has_text(css(".confirm"), "This can't be undone.")
  expect tab.texts(css(".confirm button")) == ["Not now", "Strike it out"]
  if each(true, false) { tab.click("Not now") } else { tab.press("escape") }
  expect stored_text(tab) == saved and tab.texts(css("dialog h2")) == ["Elm"]
  expect tab.texts(css(".batch h3")) == ["Ash", "Birch", "Cedar", "Dale", "Elm"]
}

fn expect_all_but_elm(tab: BrowserTab) {
  tab.click("The Pick")
  expect tab.texts(css(".batch h3")) == ["Ash", "Birch", "Cedar", "Dale", "Fir"]
  expect tab.texts(css(".about"))[4] == "Pearl oyster · 6 blocks · day 0"
  expect spared(tab)
    == ["Spared: kept through Mar 7", "Spared: being picked", "Spared: in pins through Mar 7"]
  tab.click("Make Room")
  expect tab.texts(css(".heading"))
    == ["Ash 10 blocks 12.0", "Dale 10 blocks 20.0", "Birch 20 blocks 35.0"]
}

test "after a strike, the other batches keep their labels, marks and standings, in a copy too" {
  set_time_limit(120s)
  tab = open_with(four_batches())
  write_in(tab, "Elm", 12)
  write_in(tab, "Fir", 6)
  tap_through(tab, ["Weigh Fir", "Pins showing", "Close", "Make Room", "Keep Ash"])
  strike(tab, "Elm")
  expect_all_but_elm(tab)
  tab.reload()
  expect_all_but_elm(tab)
  phone = offer_copy_to_phone(tab)
  expect not tab.downloads()[0].text().contains("Elm")
  phone.click("Replace it")
  expect_all_but_elm(phone)
  write_in(tab, "Elm", 12)
  expect tab.texts(css(".batch h3"))[4..] == ["Fir", "Elm"]
}

test "a batch that was cleared can be put back and struck out, which takes back its room" {
  tab = open_with(four_batches())
  write_in(tab, "Elm", 12)
  tap_through(tab, ["Weigh Elm", "Tend", "Clear the whole batch", "Clear it"])
  type_count(tab, "Blocks arriving", "10")
  expect counts(tab) == ["10", "12", ""]
  expect advice(tab) == "There is room for the 10 blocks arriving."
  tab.click("The Ledger")
  expect tab.is_visible("Cleared Away") and tab.texts(css(".gone button")) == ["Put back"]
  tab.click("Put back Elm")
  strike(tab, "Elm")
  expect counts(tab) == ["10", "", ""] and headline(tab) == "Clear Ash."
  tab.click("The Ledger")
  expect not tab.is_visible("Cleared Away")
}

test "with the shelves' size blank, striking out leaves the same places empty" {
  tab = open_with(four_batches())
  type_count(tab, "Places empty now", "15")
  write_in(tab, "Elm", 12)
  expect counts(tab) == ["", "3", ""]
  strike(tab, "Elm")
  expect counts(tab) == ["", "3", ""]
}

test "with its only batch struck out, a new book looks new again" {
  tab = open_with(Book())
  untouched = tab.texts(css("main"))
  write_in(tab, "Elm", 12)
  expect tab.texts(css("main")) != untouched
  strike(tab, "Elm")
  expect tab.texts(css("main")) == untouched
}

test "a batch with a tray or a spoiled block is only struck out once that's taken back" {
  tab = open_with(four_batches())
  write_in(tab, "Elm", 12)
  tap_through(tab, ["Weigh Elm", "7", "Add tray", "Tend", "Throw out a spoiled block"])
  saved = stored_text(tab)
  tend(tab, "Strike it from the book")
  expect tab.is_visible("It can't be struck out while it has trays. Undo them, or clear it.")
  expect stored_text(tab) == saved and tab.count(css(".confirm")) == 0
  wait_for_undo()
  tab.click(css("dialog .undo"))
  tend(tab, "Strike it from the book")
  expect tab.is_visible("It can't be struck out until its spoiled blocks are put back.")
  tend(tab, "Put back the block from Mar 1")
  tab.click("Close")
  strike(tab, "Elm")
  expect day_total(tab) == "400 g picked today in 1 tray"
}

test "a late yes doesn't strike out a batch that another tab has weighed a tray to" {
  tab = open_with(four_batches())
  write_in(tab, "Elm", 12)
  offer_to_strike(tab, "Elm")
  weigh(open_tab("/"), "Elm", "90")
  saved = stored_text(tab)
  tab.click("Strike it out")
  expect tab.is_visible("It can't be struck out while it has trays. Undo them, or clear it.")
  expect stored_text(tab) == saved
}

test "two tabs that both strike out Elm don't strike out the next batch too" {
  tab = open_with(four_batches())
  for name in ["Elm", "Fir"] { write_in(tab, name, 12) }
  var book = stored_book(tab)
  offer_to_strike(tab, "Elm")
  book.strike_out(4)
  store_book(tab, book, is_heard: each(true, false))
  tab.click("Strike it out")
  expect tab.is_visible("The book was changed in another tab, so nothing was written.")
  expect stored_book(tab) == book and tab.count(css("dialog")) == 0
}

test "a late yes doesn't strike out a batch whose label another tab has corrected" {
  tab = open_with(four_batches())
  write_in(tab, "Elm", 12)
  var book = stored_book(tab)
  offer_to_strike(tab, "Elm")
  book.relabel(4, Label { ..book.batches[4].label, name: "Fir" })
  store_book(tab, book)
  tab.click("Strike it out")
  expect tab.is_visible("The book was changed in another tab, so nothing was written.")
  expect stored_book(tab) == book and tab.texts(css("dialog h2")) == ["Fir"]
}

test "after a strike, a later batch keeps its trays on every leaf of another tab" {
  tab = open_with(four_batches())
  for name in ["Elm", "Fir"] { write_in(tab, name, 6) }
  weigh(tab, "Fir", "90")
  tap_through(tab, ["Weigh Fir", "New flush", "Close"])
  other = open_tab("/")
  leaf = each("Make Room", "The Ledger")
  other.click(leaf)
  list = css(if leaf == "Make Room" { "ol li" } else { ".trays li, tbody tr" })
  shown = other.texts(list)
  expect shown.any(line => line.starts_with("Fir"))
  strike(tab, "Elm")
  expect other.texts(list) == shown
  wait_for_undo()
  tab.click("Undo 90 g from Fir")
  expect day_total(tab) == "400 g picked today in 1 tray"
}

test "of an older book's two batches with the same label, one is struck out and the sheet closes" {
  var book = Book()
  for name in ["Elm", "Twin"] {
    book.shelve(Label { name, variety: :pearl, blocks: 12, shelved: days_ago(0) })
  }

  tab = open_with(read_backup(write_backup(book).replace("Twin", "Elm")) else panic("it's a copy"))
  tab.click(css(".batch:first-child .open"))
  tend(tab, "Strike it from the book")
  tab.click("Strike it out")
  expect tab.texts(css(".batch h3")) == ["Elm"] and tab.count(css("dialog")) == 0
}

test "striking out one of the sample's batches leaves her own book alone" {
  tab = open_with(four_batches())
  write_in(tab, "Potting Bench", 8)
  own = stored_book(tab)
  tap_through(tab, ["The Ledger", "Look at the sample"])
  strike(tab, "Potting Bench")
  expect tab.texts(css(".batch h3")).last() == "Top Shelf"
  expect stored_book(tab) == own
}

test "writing in an old batch and striking it out leaves the delivery and the empty places" {
  tab = open_with(four_batches())
  type_count(tab, "Places empty now", "15")
  write_in(tab, "Oak", 12, last_picked: "2027-02-20")
  strike(tab, "Oak")
  expect counts(tab) == ["10", "15", ""]
  expect tab.texts(css("figcaption")) == ["15 empty, 0 to clear and 45 staying."]
}
