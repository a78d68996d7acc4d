import test_tabs { css, open_tab }
import ../fixtures {
  choose_copy, day_total, days_ago, offer_copy_to_phone, open_with, store_book, tap_through,
  three_batches, weigh,
}

with test_tabs

test "she starts a book of her own, and every leaf copes with it being empty" {
  tab = open_tab("/")
  tab.click("Open my own book")
  tab.click("Keep looking")
  expect tab.count(css(".batch")) == 6
  tab.click("Open my own book")
  tab.click("Put it away")
  tab.reload()
  expect tab.count(css(".batch")) == 0 and tab.is_disabled("Nothing to undo")
  tab.click("Make Room")
  expect tab.is_visible("No batch can be judged yet.")
  tab.click("The Ledger")
  expect tab.is_visible("No flush has finished yet.")
}

test "playing with the sample leaves her own book alone" {
  tab = open_with(three_batches())
  tap_through(tab, ["The Ledger", "Look at the sample", "The Pick"])
  weigh(tab, "Top Shelf", "900")
  tab.click("Open my own book")
  tab.click("Put it away")
  expect day_total(tab) == "400 g picked today in 1 tray"
}

test "a copy carries the book to another phone" {
  tab = open_with(three_batches())
  phone = offer_copy_to_phone(tab)
  expect tab.downloads()[0].name == "flush-tally-2027-03-01.json"
  expect phone.is_visible("Yours has 0 trays, and the copy has 6.")
  phone.click("Replace it")
  phone.click("The Pick")
  expect phone.texts(css(".score")) == ["50.0", "12.0", "35.0", "20.0"]
}

test "a copy that's saved while the sample is open is of her own book" {
  tab = open_with(three_batches())
  tap_through(tab, ["The Ledger", "Look at the sample", "Save a copy"])
  expect read_backup(tab.downloads()[0].text())?.trays.size == 6
}

test "a copy has a tray that its tab had missed" {
  var book = three_batches()
  tab = open_with(book)
  book.add_tray(0, 120, days_ago(0))
  store_book(tab, book, is_heard: false)
  tap_through(tab, ["The Ledger", "Save a copy"])
  expect read_backup(tab.downloads()[0].text()) == book
}

test "there's no copy to save until she has begun her own book" {
  tab = open_tab("/")
  tab.click("The Ledger")
  expect tab.is_disabled("Save a copy")
}

test "the wrong file replaces nothing" {
  tab = open_with(three_batches())
  choose_copy(tab, `{}`)
  expect tab.is_visible("That file isn't a copy of a Flush Tally book.")
  expect tab.texts(css(".turner h3")) == ["Mar 1: 400 g"]
}

test "a tray that can't be saved is still counted, and she's warned" {
  tab = open_with(three_batches())
  tab.set_storage_full(true)
  weigh(tab, "Cedar", "100")
  weigh(tab, "Cedar", "50")
  expect day_total(tab) == "550 g picked today in 3 trays"
  expect tab.has_text(css(".alert"), "This browser isn't saving.")
  tap_through(tab, ["The Ledger", "Save a copy"])
  expect read_backup(tab.downloads()[0].text())?.total_on(days_ago(0)) == 550
}

test "a damaged book is reported" {
  tab = open_tab("/")
  tab.store(:unsent, "flush-tally", "smudged")
  tab.reload()
  expect tab.has_text(css(".alert"), "Your saved book can't be read.")
}

test "a damaged book is still reported after she has tried to weigh a tray" {
  tab = open_tab("/")
  tab.store(:unsent, "flush-tally", "smudged")
  weigh(tab, "Top Shelf", "900")
  tab.reload()
  expect tab.count(css(".alert"), showing: "Your saved book can't be read.") == 1
}

test "a damaged book is saved to a file before a new one takes its place" {
  tab = open_tab("/")
  tab.store(:unsent, "flush-tally", "smudged")
  tap_through(tab, ["Begin a new book", "Not yet", "Begin a new book", "Begin it"])
  expect tab.downloads().map(file => file.text()) == ["smudged"]
  expect tab.count(css(".alert")) == 0 and tab.is_disabled("Nothing to undo")
}

test "a damaged book is saved to a file before a copy takes its place" {
  tab = open_tab("/")
  tab.store(:unsent, "flush-tally", "smudged")
  choose_copy(tab, write_backup(three_batches()))
  expect tab.is_visible("Yours can't be read, and the copy has 6.")
  tab.click("Replace it")
  expect tab.downloads().map(file => file.text()) == ["smudged"]
  expect tab.texts(css(".turner h3")) == ["Mar 1: 400 g"]
}

test "a copy with a flush number in the millions doesn't stall the page" {
  tab = open_tab("/")
  choose_copy(tab, write_backup(three_batches()).replace(`"flush":2`, `"flush":3000000`))
  tap_through(tab, ["Replace it", "The Pick"])
  expect tab.texts(css(".score")) == ["50.0", "12.0", "35.0", "20.0"]
}

const number_labels: List<Text> = [
  `"places":`,
  `"shelf_size":`,
  `"arriving":`,
  `"blocks":`,
  `"shelved":`,
  `"spoiled":[`,
  `"cleared":`,
  `"batch":`,
  `"day":`,
  `"grams":`,
  `"flush":`,
]

// These are the ends of the integers and of the calendar.
const extremes: List<Int> = [Int.min_value(), -719_528, 2_932_896, Int.max_value()]

const digits = ascii_set("0123456789")

fn with_each_number(text: Str, label: Str, number: Int) -> Text {
  parts = text.split_text(label).list().map(part => {
    end = part.bytes.skip(0, digits)
    if end == 0 { "{part}" } else { "{number}{part[end..]}" }
  })

  parts.join(label)
}

test "whatever a copy's numbers are, it's refused or else every leaf can be used" {
  set_time_limit(120s)
  var book = three_batches()
  book.throw_out_block(0, days_ago(9))
  book.clear_batch(1, days_ago(1))
  text = write_backup(book)
  label = number_labels[each(0..number_labels.size)]
  damaged = with_each_number(text, label, extremes[each(0..extremes.size)])
  expect damaged != text
  if read_backup(damaged) is none { return }
  tab = open_with(book)
  choose_copy(tab, damaged)
  tap_through(tab, ["Replace it", "Make Room", "The Pick", "Weigh Ash"])
  expect tab.texts(css(".batch h3")) == ["Ash", "Cedar"]
}
