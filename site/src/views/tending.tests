import test_tabs { BrowserTab, css, open_tab, wait }
import ../fixtures {
  advice, counts, day_total, days_ago, four_batches, headline, offer_copy_to_phone, open_with,
  spared, store_book, stored_book, stored_text, tap_through, tend, three_batches, thumb_in,
  type_count, wait_for_undo, weigh, write_in,
}
import ../rules/backup { read_backup, write_backup }
import ../rules/batch { Label }
import ../rules/book { Book }

with test_tabs

test "throwing out a block changes no score so far, and it's not charged for later days" {
  tab = open_with(three_batches())
  tab.click("Weigh Cedar")
  tend(tab, "Throw out a spoiled block")
  tab.click("Close")
  expect tab.texts(css(".score")) == ["50.0", "12.0", "35.0", "20.0"]
  expect tab.texts(css(".spoiled")) == ["1 of its 5 blocks thrown out"]
  expect tab.texts(css(".about"))[2] == "Pearl oyster · 4 blocks · day 10"
  wait(48h)
  tab.click("Weigh Cedar")
  thumb_in(tab, "740")
  tab.click("Add tray")
  expect tab.texts(css("dialog .score")) == ["30.0"]  // That's 1,740 g over 5 × 10 + 4 × 2.
  tend(tab, "Put back the block from Mar 1")
  tab.click("Put it back")
  expect tab.texts(css("dialog .score")) == ["29.0"]
}

test "putting back a block from an earlier day asks first" {
  var book = three_batches()
  book.throw_out_block(0, days_ago(20))
  tab = open_with(book)
  saved = stored_text(tab)
  tab.click("Weigh Ash")
  tend(tab, "Put back the block from Feb 9")
  expect tab.texts(css("dialog .score")) == ["13.3"]
  expect tab.is_visible("Put back the block from Feb 9?")
  expect tab.is_visible("It will count as if it had never left, so scores since then will change.")
  tab.click("Leave it out")
  expect stored_text(tab) == saved
  tend(tab, "Put back the block from Feb 9")
  tab.click("Put it back")
  expect tab.texts(css("dialog .score")) == ["12.0"]
}

test "a block that was thrown out today comes back at once" {
  tab = open_with(three_batches())
  tab.click("Weigh Ash")
  tend(tab, "Throw out a spoiled block")
  tend(tab, "Put back the block from Mar 1")
  tab.click("Close")
  expect tab.texts(css(".about"))[0] == "Blue oyster · 10 blocks · day 30"
}

test "clearing a batch asks first, and keeps its trays in the day's total" {
  tab = open_with(three_batches())
  tab.click("Weigh Cedar")
  tend(tab, "Clear the whole batch")
  tab.click("Not now")
  tend(tab, "Clear the whole batch")
  tab.click("Clear it")
  expect tab.texts(css(".batch h3")) == ["Ash", "Birch"]
  expect day_total(tab) == "400 g picked today in 1 tray"
}

test "throwing out the last block offers to clear the batch" {
  tab = open_with(three_batches())
  tab.click("Weigh Cedar")
  for _ in 0..5 { tend(tab, "Throw out a spoiled block") }
  expect tab.is_visible(
    "It is spared because it is being picked. That frees 1 place. Its harvests stay in the book."
  )
}

test "a corrected label changes the scores, unless it contradicts the trays" {
  tab = open_with(three_batches())
  tab.click("Weigh Cedar")
  tend(tab, "Correct the label")
  tab.type("Blocks shelved", "10")
  tab.type("Shelved on", "2027-03-01")
  tab.click("Write it in")
  expect tab.is_visible("It was already picked, or had lost a block, before that day.")
  tab.type("Shelved on", "2027-02-21")
  tab.click("Write it in")
  expect tab.texts(css("dialog .score")) == ["12.5"]
  expect tab.texts(css("#weight")) == ["0 g"]
}

test "the question before clearing says why a batch is spared, if it is" {
  tab = open_with(three_batches())
  tap_through(tab, ["Make Room", "Clear Ash"])
  expect tab.is_visible("That frees 10 places. Its harvests stay in the book.")
  tap_through(tab, ["Not now", "Keep Ash", "Clear Ash"])
  expect tab.is_visible(
    "It is spared because it is kept through Mar 7. That frees 10 places. Its harvests stay in the book."
  )
}

test "Not now calls off clearing a batch, and doesn't spare it" {
  tab = open_with(four_batches())
  saved = stored_text(tab)
  tap_through(tab, ["Make Room", "Clear Ash"])
  expect tab.texts(css(".confirm button")) == ["Not now", "Clear it"]
  tab.click("Not now")
  expect spared(tab).is_empty() and headline(tab) == "Clear Ash."
  expect stored_text(tab) == saved
}

fn offer_to_strike(tab: BrowserTab, name: Str) {
  tap_through(tab, ["The Pick", "Weigh {name}"])
  tend(tab, "Strike it from the book")
}

fn strike(tab: BrowserTab, name: Str) {
  offer_to_strike(tab, name)
  tab.click("Strike it out")
  expect tab.count(css("dialog")) == 0 and tab.is_visible("{name} is struck out.")
}

test "a batch that's struck out is on no leaf, and leaves no places empty" {
  tab = open_with(four_batches())
  write_in(tab, "Elm", 12)
  expect tab.has_text(css("main"), "Elm") and counts(tab) == ["", "", ""]
  type_count(tab, "Blocks arriving", "10")
  strike(tab, "Elm")
  expect tab.texts(css("#legend b")) == ["40.0"]
  expect counts(tab) == ["10", "", ""] and headline(tab) == "Clear Ash."
  for leaf in ["The Pick", "Make Room", "The Ledger"] {
    tab.click(leaf)
    expect not tab.has_text(css("main"), "Elm") and not tab.is_visible("Cleared Away")
  }

  expect stored_book(tab) == four_batches()
}

test "striking out leaves the shelves' size and the blocks arriving, and the room follows" {
  tab = open_with(four_batches())
  type_count(tab, "Places on the shelves", "50")
  write_in(tab, "Elm", 12)
  tab.click("Make Room")
  expect tab.texts(css(".overfull")) == ["You are 7 over, with 57 blocks in 50 places."]
  strike(tab, "Elm")
  expect counts(tab) == ["", "5", "50"] and tab.count(css(".overfull")) == 0
  expect headline(tab) == "No blocks are due."
}

test "striking out asks first, and Not now or Escape leaves the book as it was" {
  tab = open_with(four_batches())
  write_in(tab, "Elm", 12)
  saved = stored_text(tab)
  tap_through(tab, ["Weigh Elm", "Tend"])
  expect tab.texts(css("[role=menuitem]"))[2..]
    == ["Clear the whole batch", "Strike it from the book"]
  tab.click("Strike it from the book")
  expect tab.is_visible("Strike Elm from the book?")
  expect tab.has_text(css(".confirm"), "This can't be undone.")
  expect tab.texts(css(".confirm button")) == ["Not now", "Strike it out"]
  if each(true, false) { tab.click("Not now") } else { tab.press("escape") }
  expect stored_text(tab) == saved and tab.texts(css("dialog h2")) == ["Elm"]
  expect tab.texts(css(".batch h3")) == ["Ash", "Birch", "Cedar", "Dale", "Elm"]
}

fn expect_all_but_elm(tab: BrowserTab) {
  tab.click("The Pick")
  expect tab.texts(css(".batch h3")) == ["Ash", "Birch", "Cedar", "Dale", "Fir"]
  expect tab.texts(css(".about"))[4] == "Pearl oyster · 6 blocks · day 0"
  expect spared(tab)
    == ["Spared: kept through Mar 7", "Spared: being picked", "Spared: in pins through Mar 7"]
  tab.click("Make Room")
  expect tab.texts(css(".heading"))
    == ["Ash 10 blocks 12.0", "Dale 10 blocks 20.0", "Birch 20 blocks 35.0"]
}

test "the other batches keep their labels, marks and standings, after a reload and in a copy" {
  set_time_limit(120s)
  tab = open_with(four_batches())
  write_in(tab, "Elm", 12)
  write_in(tab, "Fir", 6)
  tap_through(tab, ["Weigh Fir", "Pins showing", "Close", "Make Room", "Keep Ash"])
  strike(tab, "Elm")
  expect_all_but_elm(tab)
  tab.reload()
  expect_all_but_elm(tab)
  phone = offer_copy_to_phone(tab)
  expect not tab.downloads()[0].text().contains("Elm")
  phone.click("Replace it")
  expect_all_but_elm(phone)
  write_in(tab, "Elm", 12)
  expect tab.texts(css(".batch h3"))[4..] == ["Fir", "Elm"]
}

test "a batch that was cleared can be put back and struck out, which takes back its room" {
  tab = open_with(four_batches())
  write_in(tab, "Elm", 12)
  tap_through(tab, ["Weigh Elm", "Tend", "Clear the whole batch", "Clear it"])
  type_count(tab, "Blocks arriving", "10")
  expect counts(tab) == ["10", "12", ""]
  expect advice(tab) == "There is room for the 10 blocks arriving."
  tab.click("The Ledger")
  expect tab.is_visible("Cleared Away") and tab.texts(css(".gone button")) == ["Put back"]
  tab.click("Put back Elm")
  strike(tab, "Elm")
  expect counts(tab) == ["10", "", ""] and headline(tab) == "Clear Ash."
  tab.click("The Ledger")
  expect not tab.is_visible("Cleared Away")
}

test "with the shelves' size blank, striking out leaves the same places empty" {
  tab = open_with(four_batches())
  type_count(tab, "Places empty now", "15")
  write_in(tab, "Elm", 12)
  expect counts(tab) == ["", "3", ""]
  strike(tab, "Elm")
  expect counts(tab) == ["", "3", ""]
}

test "with its only batch struck out, a new book looks new again" {
  tab = open_with(Book())
  untouched = tab.texts(css("main"))
  write_in(tab, "Elm", 12)
  expect tab.texts(css("main")) != untouched
  strike(tab, "Elm")
  expect tab.texts(css("main")) == untouched
}

test "a batch with a tray or a spoiled block is only struck out once that's taken back" {
  tab = open_with(four_batches())
  write_in(tab, "Elm", 12)
  tap_through(tab, ["Weigh Elm", "7", "Add tray", "Tend", "Throw out a spoiled block"])
  saved = stored_text(tab)
  tend(tab, "Strike it from the book")
  expect tab.is_visible("It can't be struck out while it has trays. Undo them, or clear it.")
  expect stored_text(tab) == saved and tab.count(css(".confirm")) == 0
  wait_for_undo()
  tab.click(css("dialog .undo"))
  tend(tab, "Strike it from the book")
  expect tab.is_visible("It can't be struck out until its spoiled blocks are put back.")
  tend(tab, "Put back the block from Mar 1")
  tab.click("Close")
  strike(tab, "Elm")
  expect day_total(tab) == "400 g picked today in 1 tray"
}

test "a late yes doesn't strike out a batch that another tab has weighed a tray to" {
  tab = open_with(four_batches())
  write_in(tab, "Elm", 12)
  offer_to_strike(tab, "Elm")
  weigh(open_tab("/"), "Elm", "90")
  saved = stored_text(tab)
  tab.click("Strike it out")
  expect tab.is_visible("It can't be struck out while it has trays. Undo them, or clear it.")
  expect stored_text(tab) == saved
}

test "two tabs that both strike out Elm don't strike out the next batch too" {
  tab = open_with(four_batches())
  for name in ["Elm", "Fir"] { write_in(tab, name, 12) }
  var book = stored_book(tab)
  offer_to_strike(tab, "Elm")
  book.strike_out(4)
  store_book(tab, book, is_heard: each(true, false))
  tab.click("Strike it out")
  expect tab.is_visible("The book was changed in another tab, so nothing was written.")
  expect stored_book(tab) == book and tab.count(css("dialog")) == 0
}

test "a late yes doesn't strike out a batch whose label another tab has corrected" {
  tab = open_with(four_batches())
  write_in(tab, "Elm", 12)
  var book = stored_book(tab)
  offer_to_strike(tab, "Elm")
  book.relabel(4, Label { ..book.batches[4].label, name: "Fir" })
  store_book(tab, book)
  tab.click("Strike it out")
  expect tab.is_visible("The book was changed in another tab, so nothing was written.")
  expect stored_book(tab) == book and tab.texts(css("dialog h2")) == ["Fir"]
}

test "a later batch keeps its trays on every leaf of another tab" {
  tab = open_with(four_batches())
  for name in ["Elm", "Fir"] { write_in(tab, name, 6) }
  weigh(tab, "Fir", "90")
  tap_through(tab, ["Weigh Fir", "New flush", "Close"])
  other = open_tab("/")
  leaf = each("Make Room", "The Ledger")
  other.click(leaf)
  list = css(if leaf == "Make Room" { "ol li" } else { ".trays li, tbody tr" })
  shown = other.texts(list)
  expect shown.any(line => line.starts_with("Fir"))
  strike(tab, "Elm")
  expect other.texts(list) == shown
  wait_for_undo()
  tab.click("Undo 90 g from Fir")
  expect day_total(tab) == "400 g picked today in 1 tray"
}

test "of an older book's two batches with the same label, one is struck out and the sheet closes" {
  var book = Book()
  for name in ["Elm", "Twin"] {
    book.shelve(Label { name, variety: :pearl, blocks: 12, shelved: days_ago(0) })
  }

  tab = open_with(read_backup(write_backup(book).replace("Twin", "Elm")) else panic("it's a copy"))
  tab.click(css(".batch:first-child .open"))
  tend(tab, "Strike it from the book")
  tab.click("Strike it out")
  expect tab.texts(css(".batch h3")) == ["Elm"] and tab.count(css("dialog")) == 0
}

test "striking out one of the sample's batches leaves her own book alone" {
  tab = open_with(four_batches())
  write_in(tab, "Potting Bench", 8)
  own = stored_book(tab)
  tap_through(tab, ["The Ledger", "Look at the sample"])
  strike(tab, "Potting Bench")
  expect tab.texts(css(".batch h3")).last() == "Top Shelf"
  expect stored_book(tab) == own
}

test "writing in a batch that's older than the book leaves the delivery and the empty places" {
  tab = open_with(four_batches())
  (empty, expected) = each(("", "Clear Ash."), ("15", "There is room for the 10 blocks arriving."))
  type_count(tab, "Places empty now", empty)
  write_in(tab, "Oak", 12, last_picked: "2027-02-20")
  expect counts(tab) == ["10", empty, ""] and headline(tab) == expected
}

test "an old batch takes its room from the shelves' size, and only a new one is the delivery" {
  tab = open_with(four_batches())
  type_count(tab, "Places on the shelves", "60")
  write_in(tab, "Oak", 12, last_picked: "2027-02-20")
  expect counts(tab) == ["10", "3", "60"] and headline(tab) == "Clear Ash."
  write_in(tab, "Elm", 4)
  expect counts(tab) == ["6", "", "60"]
  expect tab.texts(css(".overfull")) == ["You are 1 over, with 61 blocks in 60 places."]
}
