import test_tabs { BrowserTab, css, wait }
import ../fixtures { day_total, four_batches, open_with }

with test_tabs

const with_cedars_tray = "400 g picked today in 1 tray"
const without_it = "0 g picked today in 0 trays"

test "a second tap that lands on Undo as the sheet opens or closes removes nothing" {
  tab = open_with(four_batches())
  tab.click("Weigh Ash")
  wait(300ms)
  tab.click(css("dialog .undo"))
  expect day_total(tab) == with_cedars_tray
  wait(1s)
  tab.click("Close")
  wait(300ms)
  tab.click(css(".undo"))
  expect day_total(tab) == with_cedars_tray
  wait(1s)
  tab.click(css(".undo"))
  expect day_total(tab) == without_it
}

// Taps a point of the screen, and fails unless that's on the target.
fn tap_at(tab: BrowserTab, target: Str, x: F64, y: F64) {
  box = tab.bounding_box(target)
  tab.finger_down(target, x - box.x, y - box.y)
  tab.finger_up()
}

test "on a phone, tapping Ash's card and again 30 pixels higher leaves Cedar's tray" {
  tab = open_with(four_batches())
  tab.resize(390, 844)
  card = tab.bounding_box(css(".batch:first-child"))
  (x, y) = (card.x + card.width / 2.0, card.y + card.height / 2.0)
  tap_at(tab, css(".batch:first-child"), x, y)
  wait(300ms)
  tap_at(tab, css("dialog .undo"), x, y - 30.0)
  expect day_total(tab) == with_cedars_tray
}

test "on a smaller one, so does a second tap beside Close" {
  tab = open_with(four_batches())
  tab.resize(360, 800)
  tab.click("Weigh Ash")
  wait(1s)
  close = tab.bounding_box("Close")
  (x, y) = (close.x + close.width / 2.0, close.y + close.height / 2.0)
  tap_at(tab, "Close", x, y)
  wait(300ms)
  tap_at(tab, css(".undo"), x - 30.0, y)
  expect day_total(tab) == with_cedars_tray
}
