import test_tabs { BrowserTab, css, wait }
import ../fixtures {
  day_total, days_ago, four_batches, open_with, store_book, stored_book, tap_through, three_batches,
  three_unpicked_batches, thumb_in, wait_for_dialog, wait_for_undo, weigh,
}
import ../rules/batch { Label }

with test_tabs

const with_cedars_tray = "400 g picked today in 1 tray"
const without_it = "0 g picked today in 0 trays"

test "undo takes the last tray, whichever batch is open" {
  tab = open_with(three_batches())
  tab.click("Weigh Ash")
  tab.click("New flush")
  thumb_in(tab, "90")
  tab.click("Add tray")
  tab.click("Close")
  weigh(tab, "Cedar", "250")
  tab.click("Weigh Ash")
  wait_for_undo()
  tab.click("Undo 250 g from Cedar")
  expect tab.texts(css(".tally p")) == ["Trays here: 90 90 g", "All batches today 490 g"]
  expect tab.texts(css("dialog .undo")) == ["Undo 90 g from Ash"]
  tab.click("Close")
  tab.click("Weigh Cedar")
  expect tab.texts(css(".here")) == ["Trays here: 400 400 g"]
}

test "undo takes the last tray even if its batch has been cleared" {
  tab = open_with(four_batches())
  tap_through(tab, ["Weigh Cedar", "Tend", "Clear the whole batch", "Clear it"])
  expect tab.texts(css("#legend b")) == ["37.1"]
  wait_for_undo()
  tab.click("Undo 400 g from Cedar")
  expect day_total(tab) == without_it and tab.texts(css("#legend b")) == ["36.5"]
  tab.click("The Ledger")
  expect tab.texts(css(".gone p")) == ["Cedar gave 600 g, and was cleared on Mar 1."]
}

test "a double tap on undo removes one tray, and says which" {
  tab = open_with(three_batches())
  weigh(tab, "Cedar", "250")
  wait_for_undo()
  tab.double_click(css(".undo"))
  expect day_total(tab) == "400 g picked today in 1 tray"
  expect tab.is_visible("Removed 250 g from Cedar.")
}

test "after Undo has taken a tray, it does nothing for four-tenths of a second" {
  var book = four_batches()
  book.add_tray(2, 70, days_ago(0))
  tab = open_with(book)
  for pause in [0ms, 200ms, 150ms] {
    wait(pause)
    tab.press_in(css(".undo"), "enter")
    expect day_total(tab) == with_cedars_tray
  }

  wait(60ms)
  tab.press_in(css(".undo"), "enter")
  expect day_total(tab) == without_it
}

test "undo asks before it takes a tray from an earlier day" {
  tab = open_with(three_batches())
  tab.click("Undo 400 g from Cedar")
  wait_for_undo()
  tab.click("Undo 600 g from Cedar")
  expect tab.is_visible("Undo a tray from Feb 28?")
  tab.click("Keep it")
  tab.click("Undo 600 g from Cedar")
  tab.click("Remove it")
  expect tab.is_visible("Undo 1,800 g from Ash")
}

test "a second tap that lands on Undo as the sheet opens or closes removes nothing" {
  tab = open_with(four_batches())
  tab.click("Weigh Ash")
  wait(300ms)
  tab.click(css("dialog .undo"))
  expect day_total(tab) == with_cedars_tray
  wait_for_undo()
  tab.click("Close")
  wait(300ms)
  tab.click(css(".undo"))
  expect day_total(tab) == with_cedars_tray
  wait_for_undo()
  tab.click(css(".undo"))
  expect day_total(tab) == without_it
}

// Taps a point of the screen, and fails unless that's on the target.
fn tap_at(tab: BrowserTab, target: Str, x: F64, y: F64) {
  box = tab.bounding_box(target)
  tab.finger_down(target, x - box.x, y - box.y)
  tab.finger_up()
}

test "on a phone, tapping Ash's card and again 30 pixels higher leaves Cedar's tray" {
  tab = open_with(four_batches())
  tab.resize(390, 844)
  card = tab.bounding_box(css(".batch:first-child"))
  (x, y) = (card.x + card.width / 2.0, card.y + card.height / 2.0)
  tap_at(tab, css(".batch:first-child"), x, y)
  wait(300ms)
  tap_at(tab, css("dialog .undo"), x, y - 30.0)
  expect day_total(tab) == with_cedars_tray
}

test "on a small phone, tapping Close and again 30 pixels aside leaves Cedar's tray" {
  tab = open_with(four_batches())
  tab.resize(360, 800)
  tab.click("Weigh Ash")
  wait_for_dialog()
  close = tab.bounding_box("Close")
  (x, y) = (close.x + close.width / 2.0, close.y + close.height / 2.0)
  tap_at(tab, "Close", x, y)
  wait(300ms)
  tap_at(tab, css(".undo"), x - 30.0, y)
  expect day_total(tab) == with_cedars_tray
}

test "on a phone, a second tap just above an answer leaves the tray that the answer added" {
  tab = open_with(four_batches())
  tab.resize(390, 844)
  tap_through(tab, ["Weigh Ash", "9", "Add tray"])
  wait_for_dialog()
  yes = tab.bounding_box("Yes, flush III")
  tap_at(tab, "Yes, flush III", yes.x + 40.0, yes.y + 5.0)
  wait(300ms)
  tap_at(tab, css("dialog .undo"), yes.x + 40.0, yes.y - 25.0)
  expect day_total(tab) == "409 g picked today in 2 trays"
}

// The sheet or its question comes or goes in these ways, and each last step uncovers an Undo.
const uncoverings: List<List<Text>> = [
  ["Weigh Ash"],
  ["Weigh Ash", "Close"],
  ["Weigh Ash", "escape"],
  ["Weigh Ash", "Close", "Weigh Birch"],
  ["Weigh Ash", "Tend", "Clear the whole batch", "Clear it"],
  ["Weigh Elm", "Tend", "Strike it from the book", "Strike it out"],
  ["Weigh Ash", "cleared in another tab"],
  ["Weigh Ash", "9", "Add tray", "No, still flush II"],
  ["Weigh Ash", "9", "Add tray", "Yes, flush III"],
  ["Weigh Ash", "9", "Add tray", "escape"],
]

fn take_step(tab: BrowserTab, step: Str) {
  match step {
    "escape" => tab.press("escape")
    "cleared in another tab" => {
      var book = stored_book(tab)
      book.clear_batch(0, days_ago(0))
      store_book(tab, book)
    }
    else => tab.click(step)
  }
}

test "however Undo is uncovered, it does nothing for half a second, and then takes one tray" {
  set_time_limit(120s)
  var book = four_batches()
  book.shelve(Label { name: "Elm", variety: :pearl, blocks: 6, shelved: days_ago(0) })
  tab = open_with(book)
  for step in uncoverings[each(0..uncoverings.size)] {
    wait(400ms)
    take_step(tab, step)
  }

  trays = stored_book(tab).trays
  undo = css(if tab.count(css("dialog")) > 0 { "dialog .undo" } else { ".undo" })
  for pause in [0ms, 250ms, 200ms] {
    wait(pause)
    tab.press_in(undo, "enter")
    expect stored_book(tab).trays == trays
  }

  wait(60ms)
  tab.press_in(undo, "enter")
  expect stored_book(tab).trays == trays[..trays.size - 1]
}

test "just after the sheet opens, Undo doesn't even ask about a tray from an earlier day" {
  var book = four_batches()
  _ = book.undo()
  tab = open_with(book)
  tab.click("Weigh Ash")
  for is_asked in [false, true] {
    wait(300ms)
    tab.click(css("dialog .undo"))
    expect tab.is_visible("Undo a tray from Feb 24?") == is_asked
  }
}

test "a tray that's added with no question can be undone at once" {
  tab = open_with(four_batches())
  tab.click("Weigh Cedar")
  wait_for_undo()
  tap_through(tab, ["9", "Add tray", "Undo 9 g from Cedar"])
  expect tab.is_visible("Removed 9 g from Cedar.") and day_total(tab) == with_cedars_tray
}

test "undo doesn't take a tray of the same weight from a batch that has moved into its batch's place" {
  var book = three_unpicked_batches()
  book.add_tray(4, 250, days_ago(0))
  tab = open_with(book)
  book.strike_out(3)
  book.add_tray(4, 250, days_ago(0))
  store_book(tab, book, is_heard: false)
  tab.click("Undo 250 g from Fir")
  expect tab.is_visible("The last tray has changed, so nothing was removed.")
  expect day_total(tab) == "900 g picked today in 3 trays"
}
