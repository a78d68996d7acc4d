import test_tabs { BrowserTab, css, wait }
import ../fixtures {
  correct_label, days_ago, four_batches, open_with, tap_through, three_batches, weigh_and_answer,
}
import ../rules/batch { Label }

with test_tabs

test "each finished flush is scored beside the fresh average" {
  tab = open_with(three_batches())
  expect tab.texts(css("#legend b")) == ["40.0"]
  expect tab.texts(css(".score")) == ["50.0", "12.0", "35.0", "20.0"]
  expect tab.texts(css(".beside")) == ["vs. 40.0", "vs. 40.0", "vs. 40.0", "so far"]
  expect tab.texts(css(".working")) == [
    "5,000 g in 10 days, 8 of them idle",
    "1,800 g in 15 days, 14 of them idle",
    "7,000 g in 10 days, 9 of them idle",
    "1,000 g in 10 days, 8 of them idle",
  ]
}

test "a card says what the batch is and how it stands" {
  tab = open_with(three_batches())
  expect tab.texts(css(".about"))[0] == "Blue oyster · 10 blocks · day 30"
  expect tab.texts(css(".stamp")) == ["Tired 30% of fresh", "Earning 88% of fresh", "New"]
  expect tab.texts(css(".lately"))
    == ["Last picked 5 days ago", "Last picked 8 days ago", "400 g today"]
}

test "a cap is drawn for each tenth of the fresh average" {
  tab = open_with(three_batches())
  expect [1, 2].map(row => tab.count(css(".flush:nth-of-type({row}) .wash-blue .cap"))) == [13, 3]
  expect tab.count(css(".wash-pink .cap")) == 9 and tab.count(css(".wash-pink .missing")) == 1
  expect tab.count(css(".wash-pearl .cap")) == 5
}

test "as the days pass, a quiet flush is finished and an idle batch slips" {
  tab = open_with(three_batches())
  wait(24h * 6)
  expect tab.texts(css("#legend b")) == ["37.1"]  // That's 13,000 g over 350 block-days.

  // Birch's 7,000 g would now have taken 14 days, which scores 25.0.
  expect tab.texts(css(".stamp"))[1] == "Slowing 67% of fresh"
  expect tab.texts(css(".overdue")) == ["The long wait brings it down to 25.0"]
}

test "the standing of a batch that's being picked isn't put down to a wait, even if it's kept" {
  tab = open_with(three_batches())
  wait(24h * 6)
  if each(false, true) { tap_through(tab, ["Make Room", "Keep Birch", "The Pick"]) }
  weigh_and_answer(tab, "Birch", "500", "Yes, flush II")
  expect tab.texts(css(".overdue")) == [
    "Until this flush is finished or does better, it stands at 25.0: flush I spread over the 14 days since",
  ]
}

test "a card has a row for each flush with trays, and one for the flush that's awaited" {
  var book = three_batches()
  book.begin_flush(0)
  tab = open_with(book)
  expect tab.texts(css(".batch:first-child .numeral")) == ["Flush I", "Flush II", "Flush III"]
  expect tab.texts(css(".working"))[2] == "No trays"
}

fn open_with_oak() -> BrowserTab {
  var book = three_batches()
  oak = book.shelve(Label {
    name: "Oak",
    variety: :king,
    blocks: 10,
    shelved: days_ago(5),
    has_fruited_before: true,
  })

  book.add_tray(oak, 1500, days_ago(4))
  open_with(book)
}

fn on_oaks_card(tab: BrowserTab) -> List<Text> {
  [".score", ".working", ".stamp"].flat_map(part => tab.texts(css(".batch:last-child {part}")))
}

test "an old batch that's entered in mid-flush isn't judged by that part of a flush" {
  tab = open_with_oak()
  expect on_oaks_card(tab)
    == ["150.0", "Part of a flush: 1,500 g in 1 day, 0 of them idle", "Unranked"]
  tab.click("The Ledger")
  expect tab.texts(css("tr:first-child td")) == ["Oak I (part)", "Feb 25", "1,500", "10", "150.0"]
  correct_label(tab, "Oak", "Last picked on", "2027-02-22")
  expect on_oaks_card(tab)
    == ["50.0", "Part of a flush: 1,500 g in 3 days, 2 of them idle", "Unranked"]
  correct_label(tab, "Oak", "Last picked on", "2027-02-21")
  expect on_oaks_card(tab) == ["37.5", "1,500 g in 4 days, 3 of them idle", "Earning 94% of fresh"]
}

fn due(tab: BrowserTab) -> List<Text> {
  lines = [1, 2, 3, 4].map(at => tab.texts(css(".batch:nth-child({at}) .due")).join(""))
  lines.map(line => line.replace("Its next flush is ", ""))
}

test "the next flush is due after the same wait again, whatever stragglers come" {
  tab = open_with(four_batches())
  expect due(tab) == ["due in 10 days", "due in 2 days", "", "due in 5 days"]
  weigh_and_answer(tab, "Birch", "10", "No, still flush I")
  expect due(tab)[1] == "due in 2 days"
  wait(48h)
  expect due(tab) == ["due in 8 days", "due today", "", "due in 3 days"]
  wait(96h)
  expect due(tab) == ["due in 4 days", "4 days late", "due in 3 days", "1 day late"]
}

test "a batch in pins shows no due day, even if it's kept too" {
  var book = four_batches()
  for id in 0..2 { book.keep(id, days_ago(0)) }
  for id in [0, 3] { book.mark_pins(id, days_ago(0)) }
  expect due(open_with(book)) == ["", "due in 2 days", "", ""]
}

test "the due day goes by the latest flush with trays, if that's finished and whole" {
  tab = open_with_oak()
  weigh_and_answer(tab, "Ash", "300", "Yes, flush III")
  tap_through(tab, ["Weigh Cedar", "New flush", "Close"])
  expect due(tab) == ["", "due in 2 days", "due in 9 days", ""]
}
