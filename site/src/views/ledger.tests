import test_tabs { BrowserTab, css, wait }
import ../fixtures { day_total, open_with, stored_book, tap_through, three_batches, weigh }

with test_tabs

fn column(tab: BrowserTab, number: Int) -> List<Text> { tab.texts(css("td:nth-child({number})")) }

test "a day's total is listed with the trays that make it up" {
  tab = open_with(three_batches())
  weigh(tab, "Cedar", "725")
  tab.click("The Ledger")
  expect tab.texts(css(".turner h3")) == ["Mar 1: 1,125 g"]
  expect tab.texts(css(".trays li")) == ["Cedar, flush I 400 g", "Cedar, flush I 725 g"]
  expect tab.is_disabled("Day after")
  for _ in 0..5 { tab.click("Day before") }
  expect tab.texts(css(".turner h3")) == ["Feb 24: 1,800 g"]
  expect tab.texts(css(".trays li")) == ["Ash, flush II 1,800 g"]
  tab.click("Day after")
  expect tab.is_visible("Nothing was picked.")
}

test "the chart has a stalk in proportion for each day that had trays" {
  tab = open_with(three_batches())
  tab.click("The Ledger")
  expect tab.texts(css("figcaption span")) == ["Feb 2", "The tallest is 7,000 g", "Mar 1"]
  expect tab.count(css(".stalk")) == 6
  for (place, height) in [(7, 42), (8, 28), (20, 100), (23, 25), (27, 8), (28, 5)] {
    style = tab.attribute(css(".column:nth-child({place}) .stalk"), "style")
    expect style?.contains(" {height}%") == true
  }

  tab.click(css(".column:nth-child(20)"))
  expect tab.texts(css(".turner h3")) == ["Feb 21: 7,000 g"]
}

test "the chart turns back four weeks to follow the chosen day" {
  tab = open_with(three_batches())
  wait(24h * 8)
  tab.click("The Ledger")
  tab.click(css(".column:nth-child(1)"))
  tab.click("Day before")
  expect tab.texts(css(".turner h3")) == ["Feb 9: 2,000 g"]
  expect tab.texts(css("figcaption span")) == ["Jan 13", "The tallest is 3,000 g", "Feb 9"]
}

test "the table shows the working for each finished flush, newest first" {
  tab = open_with(three_batches())
  tab.click("The Ledger")
  expect column(tab, 1) == ["Ash II", "Birch I", "Ash I"]
  expect column(tab, 2) == ["Feb 24", "Feb 21", "Feb 9"]
  expect column(tab, 3) == ["1,800", "7,000", "5,000"]
  expect column(tab, 4) == ["150", "200", "100"]
  expect column(tab, 5) == ["12.0", "35.0", "50.0"]
  expect tab.texts(css("tr:first-child td.numeric")) == ["1,800", "150", "12.0"]
}

test "a cleared batch stays in the record, and can be put back" {
  tab = open_with(three_batches())
  tap_through(tab, ["Weigh Ash", "Tend", "Clear the whole batch", "Clear it"])
  expect tab.texts(css("#legend b")) == ["40.0"]
  tab.click("The Ledger")
  expect tab.texts(css(".gone p")) == ["Ash gave 6,800 g, and was cleared on Mar 1."]
  tab.click("Put back Ash")
  tab.click("The Pick")
  expect tab.texts(css(".batch h3")) == ["Ash", "Birch", "Cedar"]
}

test "clearing a batch and putting it back leaves the trays and the day's total alone" {
  tab = open_with(three_batches())
  tap_through(tab, ["Make Room", "Clear Ash", "Clear it", "The Ledger", "Put back Ash", "The Pick"])

  expect stored_book(tab) == three_batches() and stored_book(tab).trays.size == 6
  expect day_total(tab) == "400 g picked today in 1 tray"
}

test "a batch isn't put back beside another of the same name" {
  tab = open_with(three_batches())
  tap_through(tab, ["Make Room", "Clear Ash", "Clear it", "The Pick", "Shelve a batch"])

  tab.type("Name", "Ash")
  tap_through(tab, ["Write it in", "The Ledger", "Put back Ash", "The Pick"])
  expect tab.texts(css(".batch h3")) == ["Birch", "Cedar", "Ash"]
  expect tab.is_visible("Another batch on the shelves has that name.")
}

test "the reckoning gives the rules' own figures" {
  tab = open_with(three_batches())
  tab.click("The Ledger")
  for phrase in [
    "nine-tenths of its grams",
    "4 or more days",
    "not judged for 28 days",
    "under 7 days old",
    "begins under 4 days after",
    "over the shelves' size",
    "spared for 7 days",
    "due within 3 days",
  ] {
    expect tab.has_text(css(".reckoning"), phrase)
  }
}
