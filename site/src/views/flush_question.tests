import test_tabs { BrowserTab, css, wait }
import ../fixtures {
  advice, days_ago, four_batches, headline, open_with, store_book, stored_book, stored_text,
  tap_through, three_batches, three_unpicked_batches, thumb_in, weigh, weigh_and_answer,
  why_ash_is_spared,
}
import ../rules/book { Book, Tray }

with test_tabs

fn answers(tab: BrowserTab) -> List<Text> { tab.texts(css(".confirm-buttons button")) }

fn last_tray(tab: BrowserTab) -> Tray? { stored_book(tab).trays.last() }

test "a tray after a rest asks whether it's a new flush, and Escape keeps its weight" {
  tab = open_with(three_batches())
  tab.click("Weigh Birch")
  thumb_in(tab, "800")
  tab.click("Add tray")
  expect tab.is_visible("This batch was last picked 8 days ago.")
  expect tab.texts(css(".confirm .primary")) == ["Yes, flush II"]
    and tab.is_focused("Yes, flush II")
  tab.press("escape")
  expect tab.texts(css("#weight")) == ["800 g"]
  tab.click("Add tray")
  tab.click("Yes, flush II")
  expect tab.texts(css("dialog .working")) == ["800 g in 8 days, 7 of them idle"]
}

test "a straggler doesn't silence the question when the next crop comes" {
  set_time_limit(120s)
  tab = open_with(four_batches())
  tab.click("Make Room")
  tab.type("Blocks arriving", "20")
  tab.click("The Pick")
  weigh_and_answer(tab, "Ash", "50", "No, still flush II")
  weigh(tab, "Ash", "20")
  expect last_tray(tab) == Tray { batch: 0, flush: 2, day: days_ago(0), grams: 20 }
  wait(24h * 3)
  tap_through(tab, ["Weigh Ash", "3", "0", "0", "0", "Add tray"])
  expect answers(tab) == ["No, still flush II", "Yes, flush III"]
  expect tab.is_focused("Yes, flush III")
  tap_through(tab, ["Yes, flush III", "Close"])
  expect tab.texts(css(".stamp"))[0] == "Earning 94% of fresh"
  expect why_ash_is_spared(tab) == "Spared: being picked"
  expect headline(tab) == "Clear Dale." and advice(tab).contains("still be 10 places short")
  tab.click("Make Room")
  expect tab.texts(css(".heading")).has("Ash 10 blocks 37.5")
}

test "once the day's only straggler is undone, here or in another tab, the next is asked about" {
  var book = four_batches()
  for ago in [1, 0] { book.add_tray(0, 50, days_ago(ago)) }
  tab = open_with(book)
  _ = book.undo()
  if each(true, false) {
    tap_through(tab, ["Undo 50 g from Ash", "Weigh Ash", "9"])
  } else {
    store_book(tab, book, is_heard: false)
    tap_through(tab, ["Weigh Ash", "9", "Add tray"])
    expect tab.is_visible("The book was changed in another tab, so nothing was written.")
  }

  tab.click("Add tray")
  expect answers(tab) == ["No, still flush II", "Yes, flush III"] and stored_book(tab) == book
}

// Birch gives 6,000 g in flush II and is picked clean. Some nights later, she weighs it 100 g.
fn weigh_missed_tray(nights: Int) -> BrowserTab {
  tab = open_with(four_batches())
  weigh_and_answer(tab, "Birch", "6000", "Yes, flush II")
  tap_through(tab, ["Make Room", "Picked clean: Birch", "The Pick"])
  wait(24h * nights)
  tap_through(tab, ["Weigh Birch", "1", "0", "0", "Add tray"])
  tab
}

test "a tray that was missed when its flush was picked clean can still join that flush" {
  set_time_limit(120s)
  tab = weigh_missed_tray(1)
  expect answers(tab) == ["No, still flush II", "Yes, flush III"]
  expect tab.is_visible("Has a new flush begun?")
  expect tab.is_visible("This batch was last picked 1 day ago.")
  expect tab.texts(css(".confirm .primary")) == ["No, still flush II"]
  expect tab.is_focused("No, still flush II")
  tap_through(tab, ["No, still flush II", "Close"])
  expect tab.texts(css(".batch:nth-child(2) .numeral")) == ["Flush I", "Flush II"]
  expect tab.texts(css(".batch:nth-child(2) .working"))[1] == "6,100 g in 9 days, 7 of them idle"
  expect tab.texts(css(".batch:nth-child(2) .spared")) == ["Spared: being picked"]
  wait(24h * 4)
  expect tab.texts(css(".stamp"))[1] == "Earning 91% of fresh"
  expect tab.texts(css("#legend b")) == ["37.1"] and headline(tab) == "Clear Ash."
  tab.click("Make Room")
  expect tab.texts(css(".heading")).last() == "Birch 20 blocks 33.9"
}

test "calling off the question changes nothing, and Yes adds to a flush that's already marked" {
  tab = weigh_missed_tray(1)
  saved = stored_text(tab)
  expect answers(tab).size == 2 and stored_book(tab).batches[1].flush == 3
  tab.press("escape")
  expect answers(tab).is_empty() and tab.texts(css("#weight")) == ["100 g"]
  expect stored_text(tab) == saved and last_tray(tab)?.grams == 6000
  tap_through(tab, ["Add tray", "Yes, flush III"])
  expect last_tray(tab) == Tray { batch: 1, flush: 3, day: days_ago(0), grams: 100 }
  expect tab.texts(css("dialog .numeral")) == ["Flush III"]
}

test "the first tray of a flush is asked about for three days after the last, and not on the fourth" {
  set_time_limit(120s)
  nights = each(0, 3, 4)
  tab = weigh_missed_tray(nights)
  expect answers(tab).is_empty() == (nights == 4)
  if nights < 4 { tab.click("Yes, flush III") }
  expect last_tray(tab) == Tray { batch: 1, flush: 3, day: days_ago(0), grams: 100 }
}

test "answering No goes back over every flush that Undo has emptied, and Yes keeps the marked one" {
  var book = four_batches()
  book.begin_flush(2)
  book.add_tray(2, 70, days_ago(0))
  book.begin_flush(2)
  _ = book.undo()
  tab = open_with(book)
  (answer, flush) = each(("No, still flush I", 1), ("Yes, flush III", 3))
  weigh_and_answer(tab, "Cedar", "9", answer)
  expect last_tray(tab)?.flush == flush and stored_book(tab).batches[2].flush == flush
}

test "in pins with a flush just marked, the question suggests No, and only Yes ends the pins" {
  tab = open_with(four_batches())
  tap_through(tab, ["Weigh Cedar", "New flush", "Pins showing", "5", "0", "Add tray"])
  expect tab.is_visible("This batch is in pins, and was last picked today.")
  expect tab.texts(css(".confirm .primary")) == ["No, still flush I"]
  (answer, flush, score, working, reason) = each(
    ("No, still flush I", "I", "21.0", "1,050 g in 10 days, 8", "in pins through Mar 7"),
    ("Yes, flush II", "II", "10.0", "50 g in 1 day, 0", "being picked"),
  )
  tab.click(answer)
  expect tab.texts(css("dialog .numeral, dialog .score, dialog .working"))
    == ["Flush {flush}", score, "{working} of them idle"]
  tab.click("Close")
  expect tab.texts(css(".batch:nth-child(3) .spared")) == ["Spared: {reason}"]
}

test "a tab that has missed an undo doesn't begin a flush without asking" {
  var book = four_batches()
  book.begin_flush(2)
  book.add_tray(2, 70, days_ago(0))
  tab = open_with(book)
  tap_through(tab, ["Weigh Cedar", "9"])
  _ = book.undo()
  store_book(tab, book, is_heard: false)
  tab.click("Add tray")
  expect tab.is_visible("The book was changed in another tab, so nothing was written.")
  expect stored_book(tab) == book
  tab.click("Add tray")
  expect answers(tab) == ["No, still flush I", "Yes, flush II"]
}

test "answering No writes nothing once another tab has begun the flush, and keeps the weight" {
  tab = weigh_missed_tray(0)
  var book = stored_book(tab)
  book.add_tray(1, 70, days_ago(0))
  store_book(tab, book, is_heard: false)
  tab.click("No, still flush II")
  expect tab.is_visible("The book was changed in another tab, so nothing was written.")
  expect stored_book(tab) == book and tab.texts(css("#weight")) == ["100 g"]
}

test "answering Yes writes nothing once another tab has emptied the flush that it would follow" {
  var book = four_batches()
  book.begin_flush(2)
  book.add_tray(2, 70, days_ago(0))
  book.mark_pins(2, days_ago(0))
  tab = open_with(book)
  tap_through(tab, ["Weigh Cedar", "9", "Add tray"])
  _ = book.undo()
  store_book(tab, book, is_heard: false)
  tab.click("Yes, flush III")
  expect tab.is_visible("This flush has no trays yet.") and stored_book(tab) == book
}

test "an open question follows what another tab does, and stays though it's no longer needed" {
  var book = four_batches()
  tab = open_with(book)
  tap_through(tab, ["Weigh Birch", "9", "Add tray"])
  book.begin_flush(1)
  store_book(tab, book)
  expect answers(tab) == ["No, still flush I", "Yes, flush II"]
  expect tab.texts(css(".confirm .primary")) == ["No, still flush I"]
  book.add_tray(1, 70, days_ago(0))
  store_book(tab, book)
  expect tab.is_visible("This batch was last picked today.")
  expect answers(tab) == ["No, still flush II", "Yes, flush III"]
  expect tab.texts(css(".confirm .primary")) == ["Yes, flush III"]
}

test "an open question moves down with its batch, and goes when its batch does" {
  var book = three_unpicked_batches()
  book.add_tray(5, 70, days_ago(0))
  book.begin_flush(5)
  tab = open_with(book)
  tap_through(tab, ["Weigh Gum", "9", "Add tray"])
  book.strike_out(3)
  store_book(tab, book)
  expect answers(tab) == ["No, still flush I", "Yes, flush II"]
  store_book(tab, Book())
  expect tab.count(css("dialog")) == 0
}
