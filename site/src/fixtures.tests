// What the page's tests share: a few small books, with figures that are easy to work out by hand,
// and the runs of taps that several tests need.
import json
import test_tabs { BrowserTab, css, open_blank_tab, open_tab, wait }
import time
import ./rules/batch { Day, Label }
import ./rules/book { Book }

// A test's clock starts on Monday, March 1, 2027, at 9:00 UTC.
pub fn days_ago(count: Int) -> Day { time.date(Clock.now()).day_number() - count }

// Ash has 10 blocks. Its flushes gave 5,000 g in 10 days (50.0) and 1,800 g in 15 days (12.0).
// Birch has 20 blocks, and its flush gave 7,000 g in 10 days (35.0).
// Cedar has 5 blocks, and is being picked: 600 g yesterday and 400 g today, which is day 10 (20.0).
// So the fresh average is 12,000 g over 300 block-days, which is 40.0.
pub fn three_batches() -> Book {
  var book = Book()
  ash = book.shelve(Label { name: "Ash", variety: :blue, blocks: 10, shelved: days_ago(30) })
  birch = book.shelve(Label { name: "Birch", variety: :pink, blocks: 20, shelved: days_ago(18) })
  cedar = book.shelve(Label { name: "Cedar", variety: :pearl, blocks: 5, shelved: days_ago(10) })
  book.add_tray(ash, 3000, days_ago(21))
  book.add_tray(ash, 2000, days_ago(20))
  book.add_tray(birch, 7000, days_ago(8))
  book.begin_flush(ash)
  book.add_tray(ash, 1800, days_ago(5))
  book.add_tray(cedar, 600, days_ago(1))
  book.add_tray(cedar, 400, days_ago(0))
  book
}

// Dale has 10 blocks, and is older than the book. Its flush gave 2,000 g in 10 days (20.0).
// No place is empty, 10 blocks are arriving, and Cedar's 400 g is still the last tray.
pub fn four_batches() -> Book {
  var book = three_batches()
  last = book.undo() else panic("the book has trays")
  dale = book.shelve(Label {
    name: "Dale",
    variety: :king,
    blocks: 10,
    shelved: days_ago(15),
    has_fruited_before: true,
  })

  book.add_tray(dale, 2000, days_ago(5))
  book.add_tray(last.batch, last.grams, last.day)
  book.set_arriving(10)
  book
}

// Elm, Fir and Gum are batches 3, 4 and 5, and have no trays.
pub fn three_unpicked_batches() -> Book {
  var book = three_batches()
  for name in ["Elm", "Fir", "Gum"] {
    book.shelve(Label { name, variety: :pearl, blocks: 6, shelved: days_ago(0) })
  }

  book
}

// The advice ends with this when three_batches() has too few places.
pub const birch_is_next = "Your next choice is Birch, at 88% of fresh."

pub fn open_with(book: Book, zone: Str = "UTC") -> BrowserTab {
  tab = open_blank_tab()
  tab.set_time_zone(zone)
  tab.visit("/")
  store_book(tab, book)
  tab
}

pub fn open_room(book: Book) -> BrowserTab {
  tab = open_with(book)
  tab.click("Make Room")
  tab
}

// Saves her book as another tab would.
pub fn store_book(tab: BrowserTab, book: Book, sample: Book? = none, is_heard: Bool = true) {
  text = "\{\"own\":{json.encode(book)},\"sample\":{json.encode(sample)}}"
  tab.store(:unsent, "flush-tally", text, is_heard: is_heard)
}

pub fn stored_text(tab: BrowserTab) -> Text? { tab.stored(:unsent, "flush-tally") }

data Stored { own: Book }
Stored is json.Json

pub fn stored_book(tab: BrowserTab) -> Book {
  json.decode<Stored>(stored_text(tab) else panic("nothing is saved")).own
}

pub fn thumb_in(tab: BrowserTab, digits: Str) {
  for digit in digits.chars { tab.click(css(".keys button", text: "{digit}")) }
}

pub fn tap_through(tab: BrowserTab, steps: [Str]) {
  for step in steps { tab.click(step) }
}

// Opens a batch, adds one tray and closes it again.
pub fn weigh(tab: BrowserTab, batch: Str, digits: Str) {
  tab.click("Weigh {batch}")
  thumb_in(tab, digits)
  tab.click("Add tray")
  tab.click("Close")
}

// The same, for a tray that's asked about.
pub fn weigh_and_answer(tab: BrowserTab, batch: Str, digits: Str, answer: Str) {
  tab.click("Weigh {batch}")
  thumb_in(tab, digits)
  tap_through(tab, ["Add tray", answer, "Close"])
}

// Outlasts both of Undo's pauses, which views/undo.stet explains. A test's taps take no time.
pub fn wait_for_undo() { wait(1s) }

// A sheet or a question slides in, so it has to stop before it's measured or tapped twice.
pub fn wait_for_dialog() { wait(1s) }

// Does a chore from the open sheet's Tend menu.
pub fn tend(tab: BrowserTab, chore: Str) { tap_through(tab, ["Tend", chore]) }

// Giving a last pick ticks the batch as one that's older than the book.
pub fn write_in(tab: BrowserTab, name: Str, blocks: Int, last_picked: Str? = none) {
  tap_through(tab, ["The Pick", "Shelve a batch"])
  tab.type("Name", name)
  tab.type("Blocks shelved", "{blocks}")
  if last_picked is some(date) {
    tab.click("It had fruited before I began this book")
    tab.type("Last picked on", date)
  }

  tab.click("Write it in")
}

pub fn correct_label(tab: BrowserTab, batch: Str, field: Str, typed: Str) {
  tap_through(tab, ["The Pick", "Weigh {batch}", "Tend", "Correct the label"])
  tab.type(field, typed)
  tap_through(tab, ["Write it in", "Close"])
}

pub fn type_count(tab: BrowserTab, field: Str, count: Str) {
  tab.click("Make Room")
  tab.type(field, count)
}

// The page then asks whether the copy should replace her book, or says that it isn't one.
pub fn choose_copy(tab: BrowserTab, text: Str) {
  tab.click("The Ledger")
  tab.add_file("copy.json", "application/json", text.bytes)
  tab.type(css("input[type=file]"), "copy.json")
}

// Saves a copy, and returns another phone that's asking whether to open it.
pub fn offer_copy_to_phone(tab: BrowserTab) -> BrowserTab {
  tap_through(tab, ["The Ledger", "Save a copy"])
  phone = open_tab("/", browser: "phone")
  choose_copy(phone, tab.downloads()[0].text())
  phone
}

// These are the blocks arriving, the places empty and the shelves' size. A 0 shows as a blank.
pub fn counts(tab: BrowserTab) -> List<Text> {
  tab.click("Make Room")
  ["Blocks arriving", "Places empty now", "Places on the shelves"].map(field => tab.value(field))
}

pub fn day_total(tab: BrowserTab) -> Text { tab.texts(css(".day-total")).join("") }
pub fn advice(tab: BrowserTab) -> Text { tab.texts(css(".advice")).join("") }
pub fn headline(tab: BrowserTab) -> Text { tab.texts(css(".headline")).join("") }
pub fn spared(tab: BrowserTab) -> List<Text> { tab.texts(css(".spared")) }

// The places in Make Room's picture that are empty, to be cleared and staying.
pub fn drawn(tab: BrowserTab) -> List<Int> {
  [".vacant", ".leaving", ".staying"].map(kind => tab.count(css(kind)))
}

pub fn why_ash_is_spared(tab: BrowserTab) -> Text {
  tab.texts(css("li:first-child .spared")).join("")
}
