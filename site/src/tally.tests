import random
import test_tabs { BrowserTab, css, open_tab, wait }
import ./fixtures {
  day_total, days_ago, open_with, store_book, stored_book, stored_text, tap_through, three_batches,
  thumb_in, wait_for_undo, weigh,
}

with test_tabs

type Rack = ash | birch
type Deed = weigh | new_flush | spoil | undo | sleep

// Weighing is the likeliest, so that trays pile up.
const deeds: List<Deed> = [:weigh, :weigh, :weigh, :weigh, :undo, :undo, :new_flush, :spoil, :sleep]

data Chalked { rack: Rack, grams: Int, night: Int }

fn click_if_shown(tab: BrowserTab, target: Str) {
  if tab.count(target) > 0 { tab.click(target) }
}

test "the day's total and Undo agree with a plain list of trays, in both of two tabs" {
  set_time_limit(120s)
  var book = Book()
  for rack in Rack.all {
    book.shelve(Label { name: rack.name, variety: :pearl, blocks: 60, shelved: days_ago(9) })
  }

  tabs = [open_with(book), open_tab("/")]
  var slate = List<Chalked>(), night = 0, dice = random.new(each(1, 2, 3))
  for _ in 0..50 {
    tab = tabs[dice.below(2)]
    rack = Rack.all[dice.below(2)]
    match deeds[dice.below(deeds.size)] {
      :weigh => {
        grams = 1 + dice.below(9999)
        tab.click("Weigh {rack.name}")
        thumb_in(tab, "{grams}")
        tab.click("Add tray")
        click_if_shown(tab, css("button", showing: "Yes, flush"))
        tab.click("Close")
        slate.push(Chalked { rack, grams, night })
      }
      :new_flush => {
        tab.click("Weigh {rack.name}")
        if tab.is_enabled("New flush") { tab.click("New flush") }
        tab.click("Close")
      }
      :spoil =>
        tap_through(tab, ["Weigh {rack.name}", "Tend", "Throw out a spoiled block", "Close"])
      :undo => if slate.pop() is some(last) {
        wait_for_undo()
        tab.click("Undo {last.grams.with_commas()} g from {last.rack.name}")
        if last.night < night { tab.click("Remove it") }
      }
      :sleep => {
        wait(24h)
        night += 1
      }
    }

    todays = slate.filter(tray => tray.night == night)
    total = todays.sum(tray => tray.grams).with_commas()
    for shown in tabs {
      expect day_total(shown)
        == "{total} g picked today in {todays.size.with_noun("tray", "trays")}"
      expect shown.is_disabled(css(".undo")) == slate.is_empty()
    }
  }
}

test "two tabs share one book, and a late yes doesn't undo the other's tray" {
  tab = open_with(three_batches())
  other = open_tab("/")
  tab.click("Undo 400 g from Cedar")
  wait_for_undo()
  tab.click("Undo 600 g from Cedar")
  weigh(other, "Cedar", "120")
  tab.click("Remove it")
  weigh(tab, "Cedar", "30")
  expect day_total(tab) == "150 g picked today in 2 trays"
  expect day_total(other) == "150 g picked today in 2 trays"
}

// Another tab has added 120 g to Ash while this one was frozen in the background.
fn miss_a_tray() -> BrowserTab {
  var book = three_batches()
  tab = open_with(book)
  book.add_tray(0, 120, days_ago(0))
  store_book(tab, book, is_heard: false)
  expect day_total(tab) == "400 g picked today in 1 tray"
  tab
}

test "a tab that has missed a tray doesn't write over it" {
  tab = miss_a_tray()
  weigh(tab, "Cedar", "30")
  expect day_total(tab) == "550 g picked today in 3 trays"
}

test "a tab that has missed a tray doesn't undo it in place of the one that it names" {
  tab = miss_a_tray()
  tab.click("Undo 400 g from Cedar")
  expect day_total(tab) == "520 g picked today in 2 trays"
  expect tab.is_visible("The last tray has changed, so nothing was removed.")
  wait_for_undo()
  tab.click("Undo 120 g from Ash")
  expect day_total(tab) == "400 g picked today in 1 tray"
}

test "a yes to clearing one of the sample's batches doesn't clear one of hers" {
  tab = open_with(three_batches())
  tap_through(tab, ["The Ledger", "Look at the sample", "Make Room", "Clear Cellar Door"])

  other = open_tab("/")
  tap_through(other, ["Open my own book", "Put it away"])
  tab.click("Clear it")
  expect other.texts(css(".batch h3")) == ["Ash", "Birch", "Cedar"]
}

// Ash is kept and in pins, has lost a block and has a new flush marked. Damson has been cleared,
// and Elm has only been written in.
fn tended_batches() -> Book {
  var book = three_batches()
  book.throw_out_block(0, days_ago(1))
  book.begin_flush(0)
  book.keep(0, days_ago(1))
  book.mark_pins(0, days_ago(1))
  damson = book.shelve(Label { name: "Damson", variety: :king, blocks: 4, shelved: days_ago(3) })
  book.clear_batch(damson, days_ago(1))
  book.shelve(Label { name: "Elm", variety: :pearl, blocks: 12, shelved: days_ago(0) })
  book
}

// These are all the ways to change a batch. The last tap of each is the one that writes.
const batch_chores: List<List<Text>> = [
  ["Weigh Cedar", "7", "Add tray"],
  ["Weigh Birch", "7", "Add tray", "Yes, flush II"],
  ["Weigh Birch", "7", "Add tray", "No, still flush I"],
  ["Weigh Cedar", "New flush"],
  ["Weigh Ash", "Back to flush II"],
  ["Weigh Birch", "Pins showing"],
  ["Weigh Ash", "Unmark pins"],
  ["Weigh Ash", "Tend", "Throw out a spoiled block"],
  ["Weigh Ash", "Tend", "Put back the block from Feb 28", "Put it back"],
  ["Weigh Ash", "Tend", "Correct the label", "Write it in"],
  ["Weigh Elm", "Tend", "Strike it from the book", "Strike it out"],
  ["Make Room", "Clear Ash", "Clear it"],
  ["Make Room", "Keep Birch"],
  ["Make Room", "Let go of Ash"],
  ["The Ledger", "Put back Damson"],
]

type Upheaval = sample_opened | copy_opened | blocks_spoiled | flushes_begun

// Saves what another tab did, without this one hearing of it.
fn miss(tab: BrowserTab, upheaval: Upheaval) {
  var book = tended_batches()
  book.put_batch_back(3)
  for id in 0..5 {
    match upheaval {
      :sample_opened => {}
      :copy_opened => book.relabel(id, Label { ..book.batches[id].label, name: "Other {id}" })
      :blocks_spoiled => book.throw_out_block(id, days_ago(0))
      :flushes_begun => {
        book.add_tray(id, 100, days_ago(0))
        book.begin_flush(id)
        book.add_tray(id, 100, days_ago(0))
      }
    }
  }

  book.clear_batch(3, days_ago(1))
  sample = if upheaval == :sample_opened { some(book) } else { none }
  store_book(tab, book, sample: sample, is_heard: false)
}

test "a tap changes the batch that the page showed, or else says that it changed nothing" {
  set_time_limit(120s)
  taps = batch_chores[each(0..batch_chores.size)]
  tab = open_with(tended_batches())
  tap_through(tab, taps[..taps.size - 1])
  miss(tab, Upheaval.all[each(0..Upheaval.all.size)])
  saved = stored_text(tab)
  tab.click(taps[taps.size - 1])
  expect stored_text(tab) == saved
  expect tab.is_visible("The book was changed in another tab, so nothing was written.")
}

test "a tray that's turned down keeps its weight, and goes in at the next tap" {
  tab = open_with(tended_batches())
  tap_through(tab, ["Weigh Cedar", "7"])
  miss(tab, :blocks_spoiled)
  tab.click("Add tray")
  expect day_total(tab) == "400 g picked today in 1 tray"
  tab.click("Add tray")
  expect day_total(tab) == "407 g picked today in 2 trays"
}

test "a label's form that was left open doesn't write over another tab's correction" {
  var book = three_batches()
  tab = open_with(book)
  tap_through(tab, ["Weigh Ash", "Tend", "Correct the label"])
  book.relabel(0, Label { ..book.batches[0].label, blocks: 11 })
  store_book(tab, book)
  tab.click("Write it in")
  expect tab.texts(css(".about"))[0] == "Blue oyster · 11 blocks · day 30"
}

// These are the other taps that save, apart from a yes to replacing her book.
const book_chores: List<List<Text>> = [
  ["Undo 400 g from Cedar"],
  ["The Ledger", "Look at the sample"],
  ["The Ledger", "Look at the sample", "Open my own book", "Put it away"],
]

test "no tap writes over a book that can't be read" {
  set_time_limit(120s)
  chores = batch_chores + book_chores
  taps = chores[each(0..chores.size)]
  tab = open_with(tended_batches())
  tap_through(tab, taps[..taps.size - 1])
  tab.store(:unsent, "flush-tally", "smudged", is_heard: false)
  tab.click(taps[taps.size - 1])
  expect stored_text(tab) == "smudged"
  expect tab.is_visible("Nothing can be written while your saved book can't be read.")
}

test "no tap changes the shelves' size, and only weighing and undo change her trays" {
  set_time_limit(120s)
  chores = batch_chores + book_chores
  taps = chores[each(0..chores.size)]
  var book = tended_batches()
  book.set_given_size(30)
  tab = open_with(book)
  tap_through(tab, taps)
  now = stored_book(tab)
  expect now.given_size() == 30
  if taps.has("Add tray") {
    expect now.trays[..6] == book.trays and now.trays[6..].map(tray => tray.grams) == [7]
  } else if taps.has("Undo 400 g from Cedar") {
    expect now.trays == book.trays[..5]
  } else {
    expect now.trays == book.trays
  }
}
