import test_tabs { wait }
import ../fixtures { day_total, open_with, three_batches, weigh }

with test_tabs

test "the day's total starts again at midnight" {
  tab = open_with(three_batches())
  wait(15h + 1m)
  expect day_total(tab) == "0 g picked today in 0 trays"
  weigh(tab, "Cedar", "75")
  expect day_total(tab) == "75 g picked today in 1 tray"
}
