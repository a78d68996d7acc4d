import test_tabs { BrowserTab, css, open_tab, wait }
import ../fixtures {
  advice, day_total, days_ago, four_batches, headline, open_with, store_book, stored_book,
  stored_text, tap_through, three_batches, thumb_in, wait_for_undo, weigh, weigh_and_answer,
  why_ash_is_spared,
}
import ../rules/batch { Label }
import ../rules/book { Book, Tray }

with test_tabs

test "trays add to their flush, their batch and the day, and outlast a reload" {
  tab = open_with(three_batches())
  tab.click("Weigh Cedar")
  thumb_in(tab, "03509")
  tab.click("Erase a digit")
  expect tab.texts(css("#weight")) == ["350 g"]
  tab.double_click("Add tray")
  expect tab.is_disabled("Add tray")
  expect tab.texts(css(".tally p")) == ["Trays here: 400 + 350 750 g", "All batches today 750 g"]
  expect tab.texts(css("dialog .score")) == ["27.0"]
  tab.reload()
  expect day_total(tab) == "750 g picked today in 2 trays"
}

test "a tray after a rest asks whether it's a new flush, and Escape keeps its weight" {
  tab = open_with(three_batches())
  tab.click("Weigh Birch")
  thumb_in(tab, "800")
  tab.click("Add tray")
  expect tab.is_visible("This batch was last picked 8 days ago.")
  expect tab.texts(css(".confirm .primary")) == ["Yes, flush II"]
    and tab.is_focused("Yes, flush II")
  tab.press("escape")
  expect tab.texts(css("#weight")) == ["800 g"]
  tab.click("Add tray")
  tab.click("Yes, flush II")
  expect tab.texts(css("dialog .working")) == ["800 g in 8 days, 7 of them idle"]
}

test "a straggler can still join the old flush" {
  tab = open_with(three_batches())
  tab.click("Weigh Birch")
  thumb_in(tab, "200")
  tab.click("Add tray")
  tab.click("No, still flush I")
  expect tab.texts(css("dialog .score")) == ["36.0"]  // That's 7,200 g, 20 blocks and 10 days.

  // She's asked only once that day, and the batch is still ranked.
  tap_through(tab, ["9", "Add tray", "Close", "Make Room"])
  expect tab.texts(css(".reason"))[1]
    == "The score of flush I, the last it finished. Pick it clean before clearing."
}

test "a straggler counts in its flush's grams, and its days go to the next flush" {
  tab = open_with(three_batches())
  weigh_and_answer(tab, "Birch", "10", "No, still flush I")
  expect tab.texts(css(".working"))[2] == "7,010 g in 10 days, 9 of them idle"
  expect tab.texts(css(".score"))[2] == "35.1"
  expect tab.texts(css("#legend b")) == ["40.0"]
  expect day_total(tab) == "410 g picked today in 2 trays"
  tab.click("The Ledger")
  expect tab.texts(css("tr:nth-child(2) td")) == ["Birch I", "Feb 21", "7,010", "200", "35.1"]
  tab.click("The Pick")
  wait(48h)

  // These go by the last tray.
  expect tab.texts(css(".lately"))[1] == "Last picked 2 days ago"
  tap_through(tab, ["Weigh Birch", "5", "Add tray"])
  expect tab.is_visible("This batch was last picked 2 days ago.")
  tab.click("No, still flush I")
  wait_for_undo()
  tab.click(css("dialog .undo", text: "Undo 5 g from Birch"))

  tab.click("New flush")
  thumb_in(tab, "4000")
  tap_through(tab, ["Add tray", "Yes, flush II"])
  expect tab.texts(css("dialog .working")) == ["4,000 g in 10 days, 9 of them idle"]
  expect tab.texts(css("dialog .score")) == ["20.0"]
}

test "a late tray stretches its flush only if it's over a tenth of it, and Undo takes that back" {
  (grams, days, score) = each((777, 10, "38.9"), (778, 18, "21.6"))
  tab = open_with(three_batches())
  weigh_and_answer(tab, "Birch", "{grams}", "No, still flush I")
  expect tab.texts(css(".working"))[2] == "7,{grams} g in {days} days, 9 of them idle"
  expect tab.texts(css(".score"))[2] == score
  wait_for_undo()
  tab.click("Undo {grams} g from Birch")
  expect tab.texts(css(".score"))[2] == "35.0"
}

test "a tired batch that gives a little more is still tired" {
  tab = open_with(three_batches())
  expect tab.texts(css(".stamp"))[0] == "Tired 30% of fresh"
  weigh_and_answer(tab, "Ash", "10", "No, still flush II")

  // That's 1,810 g, 10 blocks and 15 days, which scores 12.1.
  expect tab.texts(css(".stamp"))[0] == "Tired 30% of fresh"
}

test "marking a flush finishes the last one, counts once if it's tapped twice, and can be taken back" {
  tab = open_with(three_batches())
  tab.click("Weigh Cedar")
  tab.double_click("New flush")
  expect tab.texts(css("dialog .numeral")) == ["Flush II"]
  tab.click("Close")
  expect tab.texts(css("#legend b")) == ["37.1"]
  tab.click("Weigh Cedar")
  tab.click("Back to flush I")
  expect tab.texts(css("dialog .beside")) == ["so far"]
}

test "a half-typed weight isn't carried to the next batch, and she's told" {
  tab = open_with(three_batches())
  tab.click("Weigh Cedar")
  thumb_in(tab, "42")
  tab.press("escape")
  expect tab.is_visible("42 g was not added.")
  expect day_total(tab) == "400 g picked today in 1 tray"
  tab.click("Weigh Ash")
  expect tab.texts(css("#weight")) == ["0 g"]
}

test "she's told of a weight that wasn't added before she cleared the batch" {
  tab = open_with(three_batches())
  tap_through(tab, ["Weigh Cedar", "4", "Tend", "Clear the whole batch", "Clear it"])
  expect tab.is_visible("4 g was not added.")
}

type Exit = close | escape | cleared_elsewhere | book_replaced | sample_opened

test "however the sheet goes away, she's told once of a weight that's left in it" {
  var book = three_batches()
  tab = open_with(book)
  tab.click("Weigh Cedar")
  typed = each("", "4")
  thumb_in(tab, typed)
  match Exit.all[each(0..Exit.all.size)] {
    :close => tab.click("Close")
    :escape => tab.press("escape")
    :cleared_elsewhere => {
      book.clear_batch(2, days_ago(0))
      store_book(tab, book)
    }
    :book_replaced => store_book(tab, Book())
    :sample_opened => store_book(tab, book, sample: book)
  }

  expect tab.count(css(".keys")) == 0
  expect tab.count(css(".toast"), showing: "g was not added.") == typed.size
}

test "two tabs share one book, and a late yes doesn't undo the other's tray" {
  tab = open_with(three_batches())
  other = open_tab("/")
  tab.click("Undo 400 g from Cedar")
  wait_for_undo()
  tab.click("Undo 600 g from Cedar")
  weigh(other, "Cedar", "120")
  tab.click("Remove it")
  weigh(tab, "Cedar", "30")
  expect day_total(tab) == "150 g picked today in 2 trays"
  expect day_total(other) == "150 g picked today in 2 trays"
}

// Another tab has added 120 g to Ash while this one was frozen in the background.
fn miss_a_tray() -> BrowserTab {
  var book = three_batches()
  tab = open_with(book)
  book.add_tray(0, 120, days_ago(0))
  store_book(tab, book, is_heard: false)
  expect day_total(tab) == "400 g picked today in 1 tray"
  tab
}

test "a tab that has missed a tray doesn't write over it" {
  tab = miss_a_tray()
  weigh(tab, "Cedar", "30")
  expect day_total(tab) == "550 g picked today in 3 trays"
}

test "a tab that has missed a tray doesn't undo it in place of the one that it names" {
  tab = miss_a_tray()
  tab.click("Undo 400 g from Cedar")
  expect day_total(tab) == "520 g picked today in 2 trays"
  expect tab.is_visible("The last tray has changed, so nothing was removed.")
  wait_for_undo()
  tab.click("Undo 120 g from Ash")
  expect day_total(tab) == "400 g picked today in 1 tray"
}

// Elm, Fir and Gum are batches 3, 4 and 5, and have no trays.
fn three_unpicked_batches() -> Book {
  var book = three_batches()
  for name in ["Elm", "Fir", "Gum"] {
    book.shelve(Label { name, variety: :pearl, blocks: 6, shelved: days_ago(0) })
  }

  book
}

test "the sheet keeps its batch and its weight when another tab strikes out an earlier one" {
  var book = three_unpicked_batches()
  tab = open_with(book)
  tap_through(tab, ["Weigh Fir", "7"])
  book.strike_out(3)
  is_heard = each(true, false)
  store_book(tab, book, is_heard: is_heard)
  if not is_heard {
    tab.click("Add tray")
    expect tab.is_visible("The book was changed in another tab, so nothing was written.")
  }

  expect tab.texts(css("dialog h2")) == ["Fir"]
  tab.click("Add tray")
  expect tab.texts(css("dialog .undo")) == ["Undo 7 g from Fir"]
  expect day_total(tab) == "407 g picked today in 2 trays"
}

test "the sheet closes when another tab strikes out its batch, and doesn't turn to the next" {
  var book = three_unpicked_batches()
  tab = open_with(book)
  tap_through(tab, ["Weigh Elm", "7"])
  elm = copy book.batches[3].label
  book.strike_out(3)
  store_book(tab, book)
  expect tab.count(css(".keys")) == 0 and tab.is_visible("7 g was not added.")
  book.shelve(elm)
  store_book(tab, book)
  expect tab.count(css(".keys")) == 0
}

test "the sheet follows its batch through new names, here or in another tab, and then a move" {
  var book = three_unpicked_batches()
  tab = open_with(book)
  tap_through(tab, ["Weigh Fir", "7", "Tend", "Correct the label"])
  tab.type("Name", "Pine")
  tab.click("Write it in")
  expect tab.texts(css("dialog h2")) == ["Pine"]
  book.relabel(4, Label { ..book.batches[4].label, name: "Larch" })
  store_book(tab, book)
  book.strike_out(3)
  store_book(tab, book)
  expect tab.texts(css("dialog h2")) == ["Larch"] and tab.texts(css("#weight")) == ["7 g"]
}

test "a sheet that closed when its batch was cleared stays closed when that's put back" {
  var book = three_batches()
  tab = open_with(book)
  tap_through(tab, ["Weigh Ash", "Tend", "Clear the whole batch", "Clear it"])
  store_book(tab, book)
  expect tab.count(css(".batch")) == 3 and tab.count(css(".keys")) == 0
}

test "undo doesn't take a tray of the same weight from a batch that has moved into its batch's place" {
  var book = three_unpicked_batches()
  book.add_tray(4, 250, days_ago(0))
  tab = open_with(book)
  book.strike_out(3)
  book.add_tray(4, 250, days_ago(0))
  store_book(tab, book, is_heard: false)
  tab.click("Undo 250 g from Fir")
  expect tab.is_visible("The last tray has changed, so nothing was removed.")
  expect day_total(tab) == "900 g picked today in 3 trays"
}

// Birch gives 6,000 g in flush II and is picked clean. Some nights later, she weighs it 100 g.
fn weigh_missed_tray(nights: Int) -> BrowserTab {
  tab = open_with(four_batches())
  weigh_and_answer(tab, "Birch", "6000", "Yes, flush II")
  tap_through(tab, ["Make Room", "Picked clean: Birch", "The Pick"])
  wait(24h * nights)
  tap_through(tab, ["Weigh Birch", "1", "0", "0", "Add tray"])
  tab
}

fn answers(tab: BrowserTab) -> List<Text> { tab.texts(css(".confirm-buttons button")) }
fn last_tray(tab: BrowserTab) -> Tray? { stored_book(tab).trays.last() }

test "a tray that was missed when its flush was picked clean can still join that flush" {
  set_time_limit(120s)
  tab = weigh_missed_tray(1)
  expect answers(tab) == ["No, still flush II", "Yes, flush III"]
  expect tab.is_visible("Has a new flush begun?")
  expect tab.is_visible("This batch was last picked 1 day ago.")
  expect tab.texts(css(".confirm .primary")) == ["No, still flush II"]
  expect tab.is_focused("No, still flush II")
  tap_through(tab, ["No, still flush II", "Close"])
  expect tab.texts(css(".batch:nth-child(2) .numeral")) == ["Flush I", "Flush II"]
  expect tab.texts(css(".batch:nth-child(2) .working"))[1] == "6,100 g in 9 days, 7 of them idle"
  expect tab.texts(css(".batch:nth-child(2) .spared")) == ["Spared: being picked"]
  wait(24h * 4)
  expect tab.texts(css(".stamp"))[1] == "Earning 91% of fresh"
  expect tab.texts(css("#legend b")) == ["37.1"] and headline(tab) == "Clear Ash."
  tab.click("Make Room")
  expect tab.texts(css(".heading")).last() == "Birch 20 blocks 33.9"
}

test "calling that question off changes nothing, and Yes adds to the flush that's already marked" {
  tab = weigh_missed_tray(1)
  saved = stored_text(tab)
  expect answers(tab).size == 2 and stored_book(tab).batches[1].flush == 3
  tab.press("escape")
  expect answers(tab).is_empty() and tab.texts(css("#weight")) == ["100 g"]
  expect stored_text(tab) == saved and last_tray(tab)?.grams == 6000
  tap_through(tab, ["Add tray", "Yes, flush III"])
  expect last_tray(tab) == Tray { batch: 1, flush: 3, day: days_ago(0), grams: 100 }
  expect tab.texts(css("dialog .numeral")) == ["Flush III"]
}

test "the first tray of a flush is asked about for three days after the last, and not on the fourth" {
  set_time_limit(120s)
  nights = each(0, 3, 4)
  tab = weigh_missed_tray(nights)
  expect answers(tab).is_empty() == (nights == 4)
  if nights < 4 { tab.click("Yes, flush III") }
  expect last_tray(tab) == Tray { batch: 1, flush: 3, day: days_ago(0), grams: 100 }
}

test "No goes back over every flush that Undo has emptied, and Yes goes to the one that's marked" {
  var book = four_batches()
  book.begin_flush(2)
  book.add_tray(2, 70, days_ago(0))
  book.begin_flush(2)
  _ = book.undo()
  tab = open_with(book)
  (answer, flush) = each(("No, still flush I", 1), ("Yes, flush III", 3))
  weigh_and_answer(tab, "Cedar", "9", answer)
  expect last_tray(tab)?.flush == flush and stored_book(tab).batches[2].flush == flush
}

test "a tab that has missed an undo doesn't begin a flush without asking" {
  var book = four_batches()
  book.begin_flush(2)
  book.add_tray(2, 70, days_ago(0))
  tab = open_with(book)
  tap_through(tab, ["Weigh Cedar", "9"])
  _ = book.undo()
  store_book(tab, book, is_heard: false)
  tab.click("Add tray")
  expect tab.is_visible("The book was changed in another tab, so nothing was written.")
  expect stored_book(tab) == book
  tab.click("Add tray")
  expect answers(tab) == ["No, still flush I", "Yes, flush II"]
}

test "a late No writes nothing once another tab has begun the flush, and keeps the weight" {
  tab = weigh_missed_tray(0)
  var book = stored_book(tab)
  book.add_tray(1, 70, days_ago(0))
  store_book(tab, book, is_heard: false)
  tab.click("No, still flush II")
  expect tab.is_visible("The book was changed in another tab, so nothing was written.")
  expect stored_book(tab) == book and tab.texts(css("#weight")) == ["100 g"]
}

test "a straggler doesn't silence the question when the next crop comes" {
  set_time_limit(120s)
  tab = open_with(four_batches())
  tab.click("Make Room")
  tab.type("Blocks arriving", "20")
  tab.click("The Pick")
  weigh_and_answer(tab, "Ash", "50", "No, still flush II")
  weigh(tab, "Ash", "20")
  expect last_tray(tab) == Tray { batch: 0, flush: 2, day: days_ago(0), grams: 20 }
  wait(24h * 3)
  tap_through(tab, ["Weigh Ash", "3", "0", "0", "0", "Add tray"])
  expect answers(tab) == ["No, still flush II", "Yes, flush III"]
  expect tab.is_focused("Yes, flush III")
  tap_through(tab, ["Yes, flush III", "Close"])
  expect tab.texts(css(".stamp"))[0] == "Earning 94% of fresh"
  expect why_ash_is_spared(tab) == "Spared: being picked"
  expect headline(tab) == "Clear Dale." and advice(tab).contains("still be 10 places short")
  tab.click("Make Room")
  expect tab.texts(css(".heading")).has("Ash 10 blocks 37.5")
}

test "once the day's only straggler is undone, here or in another tab, the next is asked about" {
  var book = four_batches()
  for ago in [1, 0] { book.add_tray(0, 50, days_ago(ago)) }
  tab = open_with(book)
  _ = book.undo()
  if each(true, false) {
    tap_through(tab, ["Undo 50 g from Ash", "Weigh Ash", "9"])
  } else {
    store_book(tab, book, is_heard: false)
    tap_through(tab, ["Weigh Ash", "9", "Add tray"])
    expect tab.is_visible("The book was changed in another tab, so nothing was written.")
  }

  tab.click("Add tray")
  expect answers(tab) == ["No, still flush II", "Yes, flush III"] and stored_book(tab) == book
}
