import test_tabs { css, open_tab, wait }
import ./fixtures {
  advice, counts, day_total, days_ago, headline, open_with, store_book, tap_through, three_batches,
  wait_for_dialog,
}
import ./rules/batch { Label }

with test_tabs

test "README.md's example of a morning's pick runs as it's shown" {
  tab = open_tab("/")
  expect day_total(tab) == "3,842 g picked today in 6 trays"
  expect tab.texts(css("#legend b")) == ["45.3"]

  tab.click("Weigh Top Shelf")
  expect tab.texts(css("dialog .score")) == ["33.8"]
  tap_through(tab, ["8", "5", "0", "Add tray"])
  expect tab.texts(css("dialog .score, dialog .working"))
    == ["39.7", "5,714 g in 12 days, 10 of them idle"]
  tap_through(tab, ["Close", "Weigh Long Rack", "1", "5", "0", "Add tray", "Close"])
  expect tab.texts(css(".batch:nth-child(2) .score"))[3] == "6.4"
  expect day_total(tab) == "4,842 g picked today in 8 trays"

  expect counts(tab) == ["11", "2", ""]
  expect advice(tab)
    == "Clear Window Side. That makes room for the 11 blocks arriving. "
      + "Passed over: Cellar Door is in pins and Long Rack is being picked."
  tab.click("Picked clean: Long Rack")
  expect tab.texts(css(".heading"))[0] == "Long Rack 12 blocks 6.4"
  expect headline(tab) == "Clear Long Rack."
  tap_through(tab, ["Clear Long Rack", "Clear it"])
  expect counts(tab) == ["11", "14", ""]
  expect advice(tab) == "There is room for the 11 blocks arriving."
}

test "every leaf fits a narrow phone, and the keys are large and in sight" {
  tab = open_tab("/")
  tab.resize(340, 620)
  for leaf in ["Make Room", "The Ledger", "The Pick"] {
    tab.click(leaf)
    expect not tab.overflows_horizontally(css("html"))
  }

  tab.click("Weigh Top Shelf")
  wait_for_dialog()
  keys = tab.bounding_boxes(css(".keys button"))
  expect keys.size == 12
  expect keys.all(key => key.width >= 90.0 and key.height >= 55.0 and key.y + key.height <= 620.0)
}

test "Add tray is still in sight after a dozen trays" {
  var book = three_batches()
  for _ in 0..12 { book.add_tray(2, 1234, days_ago(0)) }
  tab = open_with(book)
  tab.resize(340, 620)
  tab.click("Weigh Cedar")
  wait_for_dialog()
  key = tab.bounding_box("Add tray")
  expect key.y + key.height <= 620.0
}

test "the keys keep their places and every leaf fits, whatever the name and however many trays" {
  set_time_limit(120s)
  tab = open_tab("/")
  tab.resize(340, 620)
  tab.click("Weigh Top Shelf")
  wait_for_dialog()
  keys = tab.bounding_boxes(css(".keys button"))
  tab.click("Close")
  for name in ["Cedar", "W".repeat(30)] {
    for count in [0, 60] {
      var book = three_batches()
      book.relabel(2, Label { ..book.batches[2].label, name })
      for _ in 0..count { book.add_tray(2, 9999, days_ago(0)) }
      book.begin_flush(2)
      store_book(tab, book)
      for leaf in ["Make Room", "The Ledger", "The Pick"] {
        tab.click(leaf)
        expect not tab.overflows_horizontally(css("html"))
      }

      tab.click("Weigh {name}")
      wait_for_dialog()
      expect tab.bounding_boxes(css(".keys button")) == keys
      tab.click("Close")
    }
  }
}

test "a press anywhere on a card opens its batch" {
  tab = open_with(three_batches())
  tab.point_at(css(".batch:nth-child(2)"), 40.0, 30.0)
  tab.pointer_down()
  wait(200ms)
  tab.pointer_up()
  expect tab.texts(css("dialog h2")) == ["Birch"]
}

test "no run of stray taps breaks the page" {
  set_time_limit(120s)
  tab = open_with(three_batches())
  tab.run_random_steps(120)
}

test "on a phone, the sample's first batch begins in the top half, under the ornament" {
  tab = open_tab("/")
  tab.resize(390, 800)
  expect tab.bounding_box(css(".batch:first-child")).y < 400.0
  expect tab.bounding_box(css(".plate:first-child")).width >= 100.0
  expect tab.has_text(css(".advice small"), "Cellar Door is in pins")
}
