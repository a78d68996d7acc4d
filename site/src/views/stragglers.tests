// What the page shows once a late tray has joined a finished flush.
import test_tabs { css, wait }
import ../fixtures {
  day_total, open_with, tap_through, three_batches, thumb_in, wait_for_undo, weigh_and_answer,
}

with test_tabs

test "a straggler can still join the old flush" {
  tab = open_with(three_batches())
  tab.click("Weigh Birch")
  thumb_in(tab, "200")
  tab.click("Add tray")
  tab.click("No, still flush I")
  expect tab.texts(css("dialog .score")) == ["36.0"]  // That's 7,200 g, 20 blocks and 10 days.

  // She's asked only once that day, and the batch is still ranked.
  tap_through(tab, ["9", "Add tray", "Close", "Make Room"])
  expect tab.texts(css(".reason"))[1]
    == "The score of flush I, the last it finished. Pick it clean before clearing."
}

test "a straggler counts in its flush's grams, and its days go to the next flush" {
  tab = open_with(three_batches())
  weigh_and_answer(tab, "Birch", "10", "No, still flush I")
  expect tab.texts(css(".working"))[2] == "7,010 g in 10 days, 9 of them idle"
  expect tab.texts(css(".score"))[2] == "35.1"
  expect tab.texts(css("#legend b")) == ["40.0"]
  expect day_total(tab) == "410 g picked today in 2 trays"
  tab.click("The Ledger")
  expect tab.texts(css("tr:nth-child(2) td")) == ["Birch I", "Feb 21", "7,010", "200", "35.1"]
  tab.click("The Pick")
  wait(48h)

  // These go by the last tray.
  expect tab.texts(css(".lately"))[1] == "Last picked 2 days ago"
  tap_through(tab, ["Weigh Birch", "5", "Add tray"])
  expect tab.is_visible("This batch was last picked 2 days ago.")
  tab.click("No, still flush I")
  wait_for_undo()
  tab.click(css("dialog .undo", text: "Undo 5 g from Birch"))

  tab.click("New flush")
  thumb_in(tab, "4000")
  tap_through(tab, ["Add tray", "Yes, flush II"])
  expect tab.texts(css("dialog .working")) == ["4,000 g in 10 days, 9 of them idle"]
  expect tab.texts(css("dialog .score")) == ["20.0"]
}

test "a late tray stretches its flush only if it's over a tenth of it, and Undo takes that back" {
  (grams, days, score) = each((777, 10, "38.9"), (778, 18, "21.6"))
  tab = open_with(three_batches())
  weigh_and_answer(tab, "Birch", "{grams}", "No, still flush I")
  expect tab.texts(css(".working"))[2] == "7,{grams} g in {days} days, 9 of them idle"
  expect tab.texts(css(".score"))[2] == score
  wait_for_undo()
  tab.click("Undo {grams} g from Birch")
  expect tab.texts(css(".score"))[2] == "35.0"
}

test "a tired batch that gives a little more is still tired" {
  tab = open_with(three_batches())
  expect tab.texts(css(".stamp"))[0] == "Tired 30% of fresh"
  weigh_and_answer(tab, "Ash", "10", "No, still flush II")

  // That's 1,810 g, 10 blocks and 15 days, which scores 12.1.
  expect tab.texts(css(".stamp"))[0] == "Tired 30% of fresh"
}
