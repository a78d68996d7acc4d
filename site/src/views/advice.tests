import test_tabs { css, wait }
import ../fixtures {
  advice, birch_is_next, days_ago, four_batches, offer_copy_to_phone, open_room, open_with, spared,
  tap_through, three_batches, weigh,
}
import ../rules/batch { Label }

with test_tabs

test "the advice's first sentence is short, and the rest is in smaller type" {
  var book = three_batches()
  book.set_arriving(10)
  tab = open_with(book)
  expect tab.texts(css(".advice .headline")) == ["Clear Ash."]
  expect tab.texts(css(".advice small")) == ["That makes room for the 10 blocks arriving."]
}

test "the advice follows the number arriving and the room that there is" {
  tab = open_room(three_batches())
  tab.type("Blocks arriving", "10")
  expect advice(tab) == "Clear Ash. That makes room for the 10 blocks arriving."
  tab.type("Blocks arriving", "13")
  expect advice(tab)
    == "Clear Ash. You will still be 3 places short for the 13 blocks arriving. {birch_is_next}"
  tab.type("Places empty now", "13")
  expect advice(tab) == "There is room for the 13 blocks arriving."
  tab.type("Blocks arriving", "")
  expect advice(tab) == "No blocks are due. Ash earns least, at 30% of fresh."
}

test "the batch to clear is stamped in the aisle" {
  tab = open_room(three_batches())
  tab.type("Blocks arriving", "10")
  tab.click("The Pick")
  expect tab.texts(css(".stamp b")) == ["To clear", "Earning", "New"]
}

test "two batches to clear are both named and stamped, and each button clears its own" {
  var book = three_batches()
  book.shelve(Label { name: "Damson", variety: :king, blocks: 4, shelved: days_ago(29) })
  book.set_arriving(12)
  tab = open_with(book)
  expect advice(tab) == "Clear Damson and Ash. That makes room for the 12 blocks arriving."
  expect tab.texts(css(".stamp b")) == ["To clear", "Earning", "New", "To clear"]
  tap_through(tab, ["Make Room", "Clear Damson", "Clear it"])
  expect tab.texts(css("ol h3")) == ["Ash 10 blocks", "Birch 20 blocks"]
  expect advice(tab) == "Clear Ash. That makes room for the 12 blocks arriving."
}

test "once she has cleared a batch and shelved the arrivals, the advice says that none are due" {
  tab = open_room(three_batches())
  tab.type("Blocks arriving", "12")
  tab.click("Clear Ash")
  tab.click("Clear it")
  expect advice(tab)
    == "You are 2 places short. You need room for the 12 blocks arriving, but no batch is worth clearing yet. {birch_is_next}"
  tab.click("The Pick")
  tab.click("Shelve a batch")
  expect tab.value("Blocks shelved") == "12"
  tab.type("Name", "Ash")
  tab.click("Write it in")
  expect advice(tab) == "No blocks are due. Birch earns least, at 88% of fresh."
}

test "being over marks no batch that's earning" {
  tab = open_room(three_batches())
  tab.type("Places on the shelves", "20")
  tap_through(tab, ["Clear Ash", "Clear it", "The Pick"])
  expect advice(tab)
    == "You are 5 places short. You need room for the 5 blocks without a place, but no batch is worth clearing yet. {birch_is_next}"
  expect tab.texts(css(".stamp b")) == ["Earning", "New"]
}

test "with only batches that are older than the book, Make Room says why none is ranked" {
  var book = three_batches()
  for id in 0..3 {
    book.relabel(id, Label { ..book.batches[id].label, has_fruited_before: true })
  }

  tab = open_room(book)
  expect advice(tab) == "No batch can be judged yet."
  expect tab.is_visible("Nothing is ranked until a fresh batch has finished its first flush.")
}

test "with no fresh average, she's still told which batch earns least" {
  var book = three_batches()
  for id in 0..2 {
    book.relabel(id, Label { ..book.batches[id].label, has_fruited_before: true })
  }

  book.shelve(Label { ..book.batches[0].label, name: "Elder", shelved: days_ago(25) })
  book.set_arriving(10)
  tab = open_with(book)
  expect advice(tab)
    == "You are 10 places short. You need room for the 10 blocks arriving. There is no fresh average to go by, but Ash earns least, at 12.0."
  expect tab.texts(css(".stamp")) == ["Unranked", "Unranked", "New", "Unranked"]
  expect tab.texts(css(".lately"))[3] == "Last picked 25 days ago"
}

test "the aisle names the tired batch, whichever batches are older than the book" {
  var book = three_batches()
  for id in 0..3 {
    book.relabel(id, Label { ..book.batches[id].label, has_fruited_before: each(false, true) })
  }

  book.set_arriving(each(1, 99))
  tab = open_with(book)
  expect advice(tab).contains("Ash") and tab.texts(css(".stamp b"))[0] != "New"
}

test "with only a new batch, she isn't told that it has been judged" {
  var book = three_batches()
  for id in 0..2 { book.clear_batch(id, days_ago(0)) }
  book.set_arriving(31)
  expect advice(open_with(book))
    == "You are 1 place short. You need room for the 31 blocks arriving, and no batch can be judged yet."
}

test "a slow batch has a week from its first tray before it's judged" {
  var book = three_batches()
  book.shelve(Label { name: "Elm", variety: :king, blocks: 10, shelved: days_ago(29) })
  book.set_arriving(10)
  tab = open_with(book)
  for (nights, grams) in [(0, "1500"), (3, "100"), (3, "200")] {
    wait(24h * nights)
    weigh(tab, "Elm", grams)
    expect tab.texts(css(".stamp"))[3] == "New"
    expect advice(tab) == "Clear Ash. That makes room for the 10 blocks arriving."
  }

  wait(24h)
  expect tab.texts(css("#legend b")) == ["37.1"]
  expect tab.texts(css(".stamp"))[3] == "Tired 13% of fresh"
  tab.click("Make Room")
  expect tab.texts(css(".pace"))[0] == "5.0"  // That's 1,800 g, 10 blocks and 36 days.

  // Yesterday's tray spares it for one more day.
  wait(24h)
  tab.click("The Pick")
  expect tab.texts(css(".stamp"))[3] == "To clear 13% of fresh"
  expect advice(tab) == "Clear Elm. That makes room for the 10 blocks arriving."
}

test "the advice names the batch that it passed over, with the reason" {
  var book = four_batches()
  reason = each("kept", "in pins", "being picked")
  match reason {
    "kept" => book.keep(0, days_ago(0))
    "in pins" => book.mark_pins(0, days_ago(0))
    else => {
      book.begin_flush(0)
      book.add_tray(0, 300, days_ago(0))
    }
  }

  expect advice(open_with(book))
    == "Clear Dale. That makes room for the 10 blocks arriving. Passed over: Ash is {reason}."
}

test "with the weak batches spared she has a next choice, after a reload and in a copy too" {
  tab = open_with(four_batches())
  tap_through(tab, ["Weigh Ash", "Pins showing", "Close", "Make Room", "Keep Dale"])
  expected = "You are 10 places short. You need room for the 10 blocks arriving. "
    + "Passed over: Ash is in pins and Dale is kept. Your next choice is Birch, at 88% of fresh."
  expect advice(tab) == expected

  phone = offer_copy_to_phone(tab)
  tap_through(phone, ["Replace it", "The Pick"])
  tab.reload()
  for shown in [tab, phone] {
    expect advice(shown) == expected
    expect shown.texts(css(".stamp b")) == ["Tired", "Earning", "New", "Slowing"]
    expect spared(shown)
      == ["Spared: in pins through Mar 7", "Spared: being picked", "Spared: kept through Mar 7"]
  }

  tap_through(tab, ["Make Room", "Let go of Dale"])
  expect advice(tab)
    == "Clear Dale. That makes room for the 10 blocks arriving. Passed over: Ash is in pins."
}

test "a spared batch is only named if the advice would have come to it" {
  tab = open_with(four_batches())
  tap_through(tab, ["Make Room", "Keep Dale"])
  expect advice(tab) == "Clear Ash. That makes room for the 10 blocks arriving."
  tab.type("Blocks arriving", "15")
  short = "Clear Ash. You will still be 5 places short for the 15 blocks arriving. Passed over: Dale is kept."
  expect advice(tab) == "{short} Your next choice is Birch, at 88% of fresh."
  tab.click("Keep Birch")
  expect advice(tab) == short
  tab.click("Keep Ash")
  tab.type("Places empty now", "15")
  expect advice(tab) == "There is room for the 15 blocks arriving."
  tab.type("Blocks arriving", "")
  expect advice(tab) == "No blocks are due. Ash earns least, at 30% of fresh, and is kept."
}

test "with no fresh average, the advice still names the batch that earns least if that's spared" {
  var book = four_batches()
  for id in 0..2 {
    book.relabel(id, Label { ..book.batches[id].label, has_fruited_before: true })
  }

  book.mark_pins(0, days_ago(0))
  expect advice(open_with(book)).ends_with("but Ash earns least, at 12.0, and is in pins.")
}

test "she's told to look for pins on a marked batch that's late, or due within three days" {
  var book = four_batches()
  book.keep(0, days_ago(0))
  tab = open_with(book)
  for night in 0..=6 {
    // For two days after its flush is finished, Cedar ties with Dale at 20.0.
    marked = if 4 <= night <= 5 { "Cedar and Dale" } else { "Dale" }
    look = if night < 2 { "" } else { " Look at Dale for pins first." }
    expect advice(tab)
      == "Clear {marked}. That makes room for the 10 blocks arriving.{look} Passed over: Ash is kept."
    wait(24h)
  }
}

test "of several marked batches, she's told to look at just those that are nearly due" {
  var book = four_batches()
  book.set_arriving(45)
  tab = open_with(book)
  wait(24h * 6)
  expect advice(tab)
    == "Clear Ash, Dale, Cedar, and Birch. That makes room for the 45 blocks arriving. "
      + "Look at Dale, Cedar, and Birch for pins first."
}
