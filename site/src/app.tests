import test_tabs { css, open_tab, wait }
import ./fixtures { days_ago, open_with, three_batches }

with test_tabs

test "every leaf fits a narrow phone, and the keys are large and in sight" {
  tab = open_tab("/")
  tab.resize(340, 620)
  for leaf in ["Make Room", "The Ledger", "The Pick"] {
    tab.click(leaf)
    expect not tab.overflows_horizontally(css("html"))
  }

  tab.click("Weigh Top Shelf")
  wait(1s)
  keys = tab.bounding_boxes(css(".keys button"))
  expect keys.size == 12
  expect keys.all(key => key.width >= 90.0 and key.height >= 55.0 and key.y + key.height <= 620.0)
}

test "Add tray is still in sight after a dozen trays" {
  var book = three_batches()
  for _ in 0..12 { book.add_tray(2, 1234, days_ago(0)) }
  tab = open_with(book)
  tab.resize(340, 620)
  tab.click("Weigh Cedar")
  wait(1s)
  key = tab.bounding_box("Add tray")
  expect key.y + key.height <= 620.0
}

test "a press anywhere on a card opens its batch" {
  tab = open_with(three_batches())
  tab.point_at(css(".batch:nth-child(2)"), 40.0, 30.0)
  tab.pointer_down()
  wait(200ms)
  tab.pointer_up()
  expect tab.texts(css("dialog h2")) == ["Birch"]
}

test "no run of stray taps breaks the page" {
  set_time_limit(120s)
  tab = open_with(three_batches())
  tab.run_random_steps(120)
}
