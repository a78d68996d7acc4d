// Pins, Keep and being picked, which each spare a batch on several leaves at once.
import test_tabs { BrowserTab, css, wait }
import ../fixtures {
  day_total, days_ago, four_batches, headline, open_room, open_with, spared, tap_through,
  wait_for_dialog, wait_for_undo, weigh_and_answer, why_ash_is_spared,
}

with test_tabs

fn mark_pins_on_ash() -> BrowserTab {
  tab = open_with(four_batches())
  tap_through(tab, ["Weigh Ash", "Pins showing", "Close"])
  tab
}

test "pins spare a batch that day and the next six, and leave its flush and its standing alone" {
  set_time_limit(120s)
  tab = mark_pins_on_ash()
  expect why_ash_is_spared(tab) == "Spared: in pins through Mar 7"
  expect tab.texts(css(".batch:first-child .numeral")) == ["Flush I", "Flush II"]
  expect tab.texts(css(".stamp"))[0] == "Tired 30% of fresh"
  tab.click("Make Room")
  expect tab.texts(css("ol h3"))[0] == "Ash 10 blocks"
  expect why_ash_is_spared(tab) == "Spared: in pins through Mar 7"
  for (nights, expected) in [(0, "Clear Dale."), (6, "Clear Dale."), (1, "Clear Ash.")] {
    wait(24h * nights)
    expect headline(tab) == expected
  }
}

test "a double tap leaves the pins marked, and Unmark pins takes them off" {
  tab = open_with(four_batches())
  tab.click("Weigh Ash")
  wait_for_dialog()
  for _ in 0..2 {
    tab.double_click("Pins showing")
    expect why_ash_is_spared(tab) == "Spared: in pins through Mar 7"
  }

  tab.double_click("Unmark pins")
  expect why_ash_is_spared(tab) == "" and headline(tab) == "Clear Ash."
}

test "in pins, each tray is asked about until one begins a flush, and Undo brings the pins back" {
  set_time_limit(120s)
  tab = mark_pins_on_ash()
  wait(48h)
  weigh_and_answer(tab, "Ash", "50", "No, still flush II")
  expect why_ash_is_spared(tab) == "Spared: in pins through Mar 7"
  tap_through(tab, ["Weigh Ash", "9", "0", "0", "Add tray"])
  expect tab.is_visible("This batch is in pins, and was last picked today.")
  tap_through(tab, ["Yes, flush III", "Close"])
  expect why_ash_is_spared(tab) == "Spared: being picked"
  wait_for_undo()
  tab.click("Undo 900 g from Ash")
  expect why_ash_is_spared(tab) == "Spared: in pins through Mar 7"

  // Flush III has no trays now, and the last tray is today's.
  weigh_and_answer(tab, "Ash", "800", "Yes, flush III")
  expect why_ash_is_spared(tab) == "Spared: being picked"
}

test "undoing a tray from before the mark leaves the pins, and a new flush still ends them" {
  tab = mark_pins_on_ash()
  wait_for_undo()
  tab.click("Undo 400 g from Cedar")
  expect day_total(tab) == "0 g picked today in 0 trays"
  expect why_ash_is_spared(tab) == "Spared: in pins through Mar 7"
  weigh_and_answer(tab, "Ash", "900", "Yes, flush III")
  expect why_ash_is_spared(tab) == "Spared: being picked"
}

test "a batch in pins can be cleared, and is put back with the same last day" {
  tab = mark_pins_on_ash()
  tap_through(tab, ["Make Room", "Clear Ash"])
  expect tab.has_text(css("dialog"), "It is spared because it is in pins through Mar 7.")
  tab.click("Clear it")
  wait(24h)
  tap_through(tab, ["The Ledger", "Put back Ash", "The Pick"])
  expect why_ash_is_spared(tab) == "Spared: in pins through Mar 7"
}

test "Keep spares a batch that day and the next six, and leaves its standing alone" {
  set_time_limit(120s)
  tab = open_room(four_batches())
  tab.double_click("Keep Ash")
  expect tab.texts(css("li:first-child .spared")) == ["Spared: kept through Mar 7"]
  expect tab.texts(css(".pace")) == ["12.0", "20.0", "35.0"]
  tab.click("The Pick")
  expect spared(tab) == ["Spared: kept through Mar 7", "Spared: being picked"]
  expect tab.texts(css(".stamp"))[0] == "Tired 30% of fresh"
  for (nights, expected) in [(0, "Clear Dale."), (6, "Clear Dale."), (1, "Clear Ash.")] {
    wait(24h * nights)
    expect headline(tab) == expected
  }

  expect spared(tab).is_empty()
}

test "keeping a batch again counts from that day, and Let go ends it" {
  var book = four_batches()
  book.keep(0, days_ago(4))
  tab = open_room(book)
  expect spared(tab) == ["Spared: kept through Mar 3"]
  tab.click("Keep Ash")
  expect spared(tab) == ["Spared: kept through Mar 7"]
  tab.click("Let go of Ash")
  expect headline(tab) == "Clear Ash." and spared(tab).is_empty()
  expect tab.count("Let go of Ash") == 0
}

test "a batch that's being picked is spared today and tomorrow" {
  tab = open_with(four_batches())
  expect headline(tab) == "Clear Ash."
  weigh_and_answer(tab, "Ash", "300", "Yes, flush III")
  expect tab.texts(css(".batch:first-child .spared")) == ["Spared: being picked"]
  expect tab.texts(css(".stamp b")) == ["Tired", "Earning", "New", "To clear"]
  for expected in ["Clear Dale.", "Clear Dale.", "Clear Ash."] {
    expect headline(tab) == expected
    wait(24h)
  }
}

test "Picked clean finishes the flush, and going back to that flush spares the batch again" {
  tab = open_with(four_batches())
  weigh_and_answer(tab, "Ash", "300", "Yes, flush III")
  tab.click("Make Room")
  expect spared(tab) == ["Spared: being picked"] and tab.count(css(".clean")) == 1
  tab.click("Picked clean: Ash")
  expect tab.texts(css(".pace")) == ["6.0", "20.0", "35.0"]
  expect spared(tab).is_empty() and tab.count(css(".clean")) == 0
  tab.click("The Pick")
  expect tab.texts(css(".stamp"))[0] == "To clear 15% of fresh"
  tap_through(tab, ["Weigh Ash", "Back to flush III", "Close"])
  expect headline(tab) == "Clear Dale."
}

test "a straggler doesn't spare its batch" {
  tab = open_with(four_batches())
  weigh_and_answer(tab, "Ash", "50", "No, still flush II")
  tab.click("Make Room")
  expect headline(tab) == "Clear Ash." and spared(tab).is_empty()
}

test "a double tap on Picked clean finishes one flush, though the rows change places under it" {
  var book = four_batches()
  for id in [0, 3] {
    book.begin_flush(id)
    book.add_tray(id, 300, days_ago(0))
  }

  tab = open_room(book)
  tab.double_click("Picked clean: Dale")
  expect tab.texts(css("ol h3"))[..2] == ["Dale 10 blocks", "Ash 10 blocks"]
  expect tab.texts(css(".pace")) == ["6.0", "12.0", "35.0"]
}

test "a batch that's spared for three reasons gives the first, and the others still take effect" {
  tab = open_with(four_batches())
  weigh_and_answer(tab, "Ash", "300", "Yes, flush III")
  tap_through(tab, ["Weigh Ash", "Pins showing", "Close", "Make Room", "Keep Ash", "The Pick"])
  weigh_and_answer(tab, "Ash", "50", "No, still flush III")
  tab.click("Make Room")
  expect why_ash_is_spared(tab) == "Spared: kept through Mar 7"
  expect tab.is_visible("Picked clean: Ash")
  tab.click("Let go of Ash")
  expect why_ash_is_spared(tab) == "Spared: in pins through Mar 7"
  tap_through(tab, ["The Pick", "Weigh Ash", "Unmark pins", "Close"])
  expect why_ash_is_spared(tab) == "Spared: being picked"
}
