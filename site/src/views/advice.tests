import test_tabs { css, wait }
import ../fixtures {
  advice, days_ago, four_batches, offer_copy_to_phone, open_with, spared, tap_through,
  three_batches,
}
import ../rules/batch { Label }

with test_tabs

test "the first sentence is short, and the rest is in smaller type" {
  var book = three_batches()
  book.set_arriving(10)
  tab = open_with(book)
  expect tab.texts(css(".advice .headline")) == ["Clear Ash."]
  expect tab.texts(css(".advice small")) == ["That makes room for the 10 blocks arriving."]
}

test "it names the batch that it passed over, with the reason" {
  var book = four_batches()
  reason = each("kept", "in pins", "being picked")
  match reason {
    "kept" => book.keep(0, days_ago(0))
    "in pins" => book.mark_pins(0, days_ago(0))
    else => {
      book.begin_flush(0)
      book.add_tray(0, 300, days_ago(0))
    }
  }

  expect advice(open_with(book))
    == "Clear Dale. That makes room for the 10 blocks arriving. Passed over: Ash is {reason}."
}

test "with the weak batches spared she has a next choice, after a reload and in a copy too" {
  tab = open_with(four_batches())
  tap_through(tab, ["Weigh Ash", "Pins showing", "Close", "Make Room", "Keep Dale"])
  expected = "You are 10 places short. You need room for the 10 blocks arriving. "
    + "Passed over: Ash is in pins and Dale is kept. Your next choice is Birch, at 88% of fresh."
  expect advice(tab) == expected

  phone = offer_copy_to_phone(tab)
  tap_through(phone, ["Replace it", "The Pick"])
  tab.reload()
  for shown in [tab, phone] {
    expect advice(shown) == expected
    expect shown.texts(css(".stamp b")) == ["Tired", "Earning", "New", "Slowing"]
    expect spared(shown)
      == ["Spared: in pins through Mar 7", "Spared: being picked", "Spared: kept through Mar 7"]
  }

  tap_through(tab, ["Make Room", "Let go of Dale"])
  expect advice(tab)
    == "Clear Dale. That makes room for the 10 blocks arriving. Passed over: Ash is in pins."
}

test "a spared batch is only named if the advice would have come to it" {
  tab = open_with(four_batches())
  tap_through(tab, ["Make Room", "Keep Dale"])
  expect advice(tab) == "Clear Ash. That makes room for the 10 blocks arriving."
  tab.type("Blocks arriving", "15")
  short = "Clear Ash. You will still be 5 places short for the 15 blocks arriving. Passed over: Dale is kept."
  expect advice(tab) == "{short} Your next choice is Birch, at 88% of fresh."
  tab.click("Keep Birch")
  expect advice(tab) == short
  tab.click("Keep Ash")
  tab.type("Places empty now", "15")
  expect advice(tab) == "There is room for the 15 blocks arriving."
  tab.type("Blocks arriving", "")
  expect advice(tab) == "No blocks are due. Ash earns least, at 30% of fresh, and is kept."
}

test "with no fresh average, it still names the batch that earns least if that's spared" {
  var book = four_batches()
  for id in 0..2 {
    book.relabel(id, Label { ..book.batches[id].label, has_fruited_before: true })
  }

  book.mark_pins(0, days_ago(0))
  expect advice(open_with(book)).ends_with("but Ash earns least, at 12.0, and is in pins.")
}

test "she's told to look for pins on a marked batch that's late, or due within three days" {
  var book = four_batches()
  book.keep(0, days_ago(0))
  tab = open_with(book)
  for night in 0..=6 {
    // For two days after its flush is finished, Cedar ties with Dale at 20.0.
    marked = if 4 <= night <= 5 { "Cedar and Dale" } else { "Dale" }
    look = if night < 2 { "" } else { " Look at Dale for pins first." }
    expect advice(tab)
      == "Clear {marked}. That makes room for the 10 blocks arriving.{look} Passed over: Ash is kept."
    wait(24h)
  }
}

test "of several marked batches, she's told to look at just those that are nearly due" {
  var book = four_batches()
  book.set_arriving(45)
  tab = open_with(book)
  wait(24h * 6)
  expect advice(tab)
    == "Clear Ash, Dale, Cedar, and Birch. That makes room for the 45 blocks arriving. "
      + "Look at Dale, Cedar, and Birch for pins first."
}
