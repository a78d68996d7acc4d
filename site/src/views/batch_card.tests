import test_tabs { css, wait }
import ../fixtures { open_with, three_batches }

with test_tabs

test "each finished flush is scored beside the fresh average" {
  tab = open_with(three_batches())
  expect tab.texts(css("#legend b")) == ["40.0"]
  expect tab.texts(css(".score")) == ["50.0", "12.0", "35.0", "20.0"]
  expect tab.texts(css(".beside")) == ["vs. 40.0", "vs. 40.0", "vs. 40.0", "so far"]
  expect tab.texts(css(".working")) == [
    "5,000 g in 10 days, 8 of them idle",
    "1,800 g in 15 days, 14 of them idle",
    "7,000 g in 10 days, 9 of them idle",
    "1,000 g in 10 days, 8 of them idle",
  ]
}

test "a card says what the batch is and how it stands" {
  tab = open_with(three_batches())
  expect tab.texts(css(".about"))[0] == "Blue oyster · 10 blocks · day 30"
  expect tab.texts(css(".stamp")) == ["Tired 30% of fresh", "Earning 88% of fresh", "New"]
  expect tab.texts(css(".lately"))
    == ["Last picked 5 days ago", "Last picked 8 days ago", "400 g today"]
}

test "a cap is drawn for each tenth of the fresh average" {
  tab = open_with(three_batches())
  expect [1, 2].map(row => tab.count(css(".flush:nth-of-type({row}) .wash-blue .cap"))) == [13, 3]
  expect tab.count(css(".wash-pink .cap")) == 9 and tab.count(css(".wash-pink .missing")) == 1
  expect tab.count(css(".wash-pearl .cap")) == 5
}

test "as the days pass, a quiet flush is finished and an idle batch slips" {
  tab = open_with(three_batches())
  wait(24h * 6)
  expect tab.texts(css("#legend b")) == ["37.1"]  // That's 13,000 g over 350 block-days.

  // Birch's 7,000 g would now have taken 14 days, which scores 25.0.
  expect tab.texts(css(".stamp"))[1] == "Slowing 67% of fresh"
  expect tab.texts(css(".overdue")) == ["The long wait brings it down to 25.0"]
}

test "a card has a row for each flush with trays, and one for the flush that's awaited" {
  var book = three_batches()
  book.begin_flush(0)
  tab = open_with(book)
  expect tab.texts(css(".batch:first-child .numeral")) == ["Flush I", "Flush II", "Flush III"]
  expect tab.texts(css(".working"))[2] == "No trays"
}
