import test_tabs { css }
import ../fixtures {
  counts, four_batches, headline, open_with, tap_through, tend, three_batches, type_count, weigh,
  write_in,
}

with test_tabs

test "a new batch is shelved once, however eagerly it's written in" {
  tab = open_with(three_batches())
  tab.click("Shelve a batch")
  tab.type("Name", " Damson ")
  tab.type("Variety", "Golden oyster")
  tab.type("Blocks shelved", "7")
  tab.type("Shelved on", "2027-02-26")
  tab.double_click("Write it in")
  expect tab.texts(css(".batch h3")) == ["Ash", "Birch", "Cedar", "Damson"]
  expect tab.texts(css(".about"))[3] == "Golden oyster · 7 blocks · day 3"
}

test "each mistake in a label is explained" {
  tab = open_with(three_batches())
  for (field, typed, problem) in [
    ("Name", " ", "Give the batch a name."),
    ("Name", "Ash", "Another batch on the shelves has that name."),
    ("Blocks shelved", "", "A batch has from 1 to 999 blocks."),
    ("Blocks shelved", "1000", "A batch has from 1 to 999 blocks."),
    ("Shelved on", "", "Give the date too."),
    ("Shelved on", "2027-03-02", "That day hasn't come yet."),
    ("Shelved on", "2026-02-02", "That is over a year ago."),
  ] {
    tab.click("Shelve a batch")
    tab.type("Name", "Damson")
    tab.type(field, typed)
    tab.click("Write it in")
    expect tab.texts(css("form [role=alert]")) == [problem]
    tab.click("Cancel")
  }

  expect tab.count(css(".batch")) == 3
}

test "a batch that's older than the book is scored, but isn't taken for a fresh one" {
  tab = open_with(three_batches())
  tab.click("Shelve a batch")
  tab.type("Name", "Elder")
  tab.click("It had fruited before I began this book")
  tab.type("Last picked on", "2027-02-19")
  tab.click("Write it in")
  weigh(tab, "Elder", "960")
  tap_through(tab, ["Weigh Elder", "New flush", "Close"])
  expect tab.texts(css("#legend b")) == ["40.0"]
  expect tab.texts(css(".stamp"))[3] == "Tired 20% of fresh"  // That's 12 blocks for 10 days.
  expect tab.is_visible("Its earlier flushes are not in this book")
}

test "writing in a batch that's older than the book leaves the delivery and the empty places" {
  tab = open_with(four_batches())
  (empty, expected) = each(("", "Clear Ash."), ("15", "There is room for the 10 blocks arriving."))
  type_count(tab, "Places empty now", empty)
  write_in(tab, "Oak", 12, last_picked: "2027-02-20")
  expect counts(tab) == ["10", empty, ""] and headline(tab) == expected
}

test "an old batch takes its room from the shelves' size, and only a new one is the delivery" {
  tab = open_with(four_batches())
  type_count(tab, "Places on the shelves", "60")
  write_in(tab, "Oak", 12, last_picked: "2027-02-20")
  expect counts(tab) == ["10", "3", "60"] and headline(tab) == "Clear Ash."
  write_in(tab, "Elm", 4)
  expect counts(tab) == ["6", "", "60"]
  expect tab.texts(css(".overfull")) == ["You are 1 over, with 61 blocks in 60 places."]
}

test "a corrected label changes the scores, unless it contradicts the trays" {
  tab = open_with(three_batches())
  tab.click("Weigh Cedar")
  tend(tab, "Correct the label")
  tab.type("Blocks shelved", "10")
  tab.type("Shelved on", "2027-03-01")
  tab.click("Write it in")
  expect tab.is_visible("It was already picked, or had lost a block, before that day.")
  tab.type("Shelved on", "2027-02-21")
  tab.click("Write it in")
  expect tab.texts(css("dialog .score")) == ["12.5"]
  expect tab.texts(css("#weight")) == ["0 g"]
}

test "a corrected count has to be more than the blocks thrown out, and their places stay empty" {
  tab = open_with(four_batches())
  tab.click("Weigh Cedar")
  for _ in 0..2 { tend(tab, "Throw out a spoiled block") }
  tend(tab, "Correct the label")
  tab.type("Blocks shelved", "2")
  tab.click("Write it in")
  expect tab.is_visible("It has to have more blocks than you have thrown out.")
  tab.type("Blocks shelved", "3")
  tap_through(tab, ["Write it in", "Close"])
  expect tab.texts(css(".batch:nth-child(3) .score")) == ["33.3"]
  expect tab.texts(css(".about"))[2] == "Pearl oyster · 1 block · day 10"
  expect counts(tab) == ["10", "2", ""]
}
