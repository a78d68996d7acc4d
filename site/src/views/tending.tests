import test_tabs { css, wait }
import ../fixtures {
  day_total, days_ago, four_batches, headline, open_with, spared, stored_text, tap_through, tend,
  three_batches, thumb_in,
}

with test_tabs

test "throwing out a block changes no score so far, and it's not charged for later days" {
  tab = open_with(three_batches())
  tab.click("Weigh Cedar")
  tend(tab, "Throw out a spoiled block")
  tab.click("Close")
  expect tab.texts(css(".score")) == ["50.0", "12.0", "35.0", "20.0"]
  expect tab.texts(css(".spoiled")) == ["1 of its 5 blocks thrown out"]
  expect tab.texts(css(".about"))[2] == "Pearl oyster · 4 blocks · day 10"
  wait(48h)
  tab.click("Weigh Cedar")
  thumb_in(tab, "740")
  tab.click("Add tray")
  expect tab.texts(css("dialog .score")) == ["30.0"]  // That's 1,740 g over 5 × 10 + 4 × 2.
  tend(tab, "Put back the block from Mar 1")
  tab.click("Put it back")
  expect tab.texts(css("dialog .score")) == ["29.0"]
}

test "putting back a block from an earlier day asks first" {
  var book = three_batches()
  book.throw_out_block(0, days_ago(20))
  tab = open_with(book)
  saved = stored_text(tab)
  tab.click("Weigh Ash")
  tend(tab, "Put back the block from Feb 9")
  expect tab.texts(css("dialog .score")) == ["13.3"]
  expect tab.is_visible("Put back the block from Feb 9?")
  expect tab.is_visible("It will count as if it had never left, so scores since then will change.")
  tab.click("Leave it out")
  expect stored_text(tab) == saved
  tend(tab, "Put back the block from Feb 9")
  tab.click("Put it back")
  expect tab.texts(css("dialog .score")) == ["12.0"]
}

test "a block that was thrown out today comes back at once" {
  tab = open_with(three_batches())
  tab.click("Weigh Ash")
  tend(tab, "Throw out a spoiled block")
  tend(tab, "Put back the block from Mar 1")
  tab.click("Close")
  expect tab.texts(css(".about"))[0] == "Blue oyster · 10 blocks · day 30"
}

test "clearing a batch asks first, and keeps its trays in the day's total" {
  tab = open_with(three_batches())
  tab.click("Weigh Cedar")
  tend(tab, "Clear the whole batch")
  tab.click("Not now")
  tend(tab, "Clear the whole batch")
  tab.click("Clear it")
  expect tab.texts(css(".batch h3")) == ["Ash", "Birch"]
  expect day_total(tab) == "400 g picked today in 1 tray"
}

test "throwing out the last block offers to clear the batch" {
  tab = open_with(three_batches())
  tab.click("Weigh Cedar")
  for _ in 0..5 { tend(tab, "Throw out a spoiled block") }
  expect tab.is_visible(
    "It is spared because it is being picked. That frees 1 place. Its harvests stay in the book."
  )
}

test "the question before clearing says why a batch is spared, if it is" {
  tab = open_with(three_batches())
  tap_through(tab, ["Make Room", "Clear Ash"])
  expect tab.is_visible("That frees 10 places. Its harvests stay in the book.")
  tap_through(tab, ["Not now", "Keep Ash", "Clear Ash"])
  expect tab.is_visible(
    "It is spared because it is kept through Mar 7. That frees 10 places. Its harvests stay in the book."
  )
}

test "Not now calls off clearing a batch, and doesn't spare it" {
  tab = open_with(four_batches())
  saved = stored_text(tab)
  tap_through(tab, ["Make Room", "Clear Ash"])
  expect tab.texts(css(".confirm button")) == ["Not now", "Clear it"]
  tab.click("Not now")
  expect spared(tab).is_empty() and headline(tab) == "Clear Ash."
  expect stored_text(tab) == saved
}
