import test_tabs { BrowserTab, css, wait }
import ./fixtures { day_total, open_with, tap_through, three_batches, thumb_in, weigh }

with test_tabs

// A test can't stop the page's timers, as sleep does. So this loads the page five seconds before
// midnight, and its first timer is then a minute away.
fn open_before_midnight(nights: Int) -> BrowserTab {
  tab = open_with(three_batches())
  wait(24h * nights - 9h - 5s)
  tab.reload()
  tab
}

// It's a new day, and the page still shows the one before.
fn wake_after(nights: Int) -> BrowserTab {
  tab = open_before_midnight(nights)
  wait(10s)
  expect tab.texts(css(".about"))[2] == "Pearl oyster · 5 blocks · day {9 + nights}"
  tab
}

test "the morning's first tray isn't put in yesterday's total" {
  tab = wake_after(1)
  weigh(tab, "Cedar", "75")
  expect day_total(tab) == "75 g picked today in 1 tray"
  tab.click("The Ledger")
  expect tab.texts(css(".turner h3")) == ["Mar 2: 75 g"]
  tab.click("Day before")
  expect tab.texts(css(".turner h3")) == ["Mar 1: 400 g"]
}

test "a tray whose question is answered after midnight belongs to the new day" {
  tab = open_before_midnight(1)
  tab.click("Weigh Birch")
  thumb_in(tab, "75")
  tab.click("Add tray")
  wait(10s)
  expect day_total(tab) == "400 g picked today in 1 tray"
  tab.click("Yes, flush II")
  expect day_total(tab) == "75 g picked today in 1 tray"
}

test "No still means the last flush if its rest ends while the question is open" {
  tab = open_before_midnight(4)
  tap_through(tab, ["Weigh Cedar", "New flush", "7", "Add tray"])
  wait(10s)
  tab.click("No, still flush I")
  expect tab.texts(css("dialog .working")) == ["1,007 g in 10 days, 8 of them idle"]
}

test "a block that's thrown out first thing counts through that morning" {
  tab = wake_after(1)
  tap_through(tab, ["Weigh Cedar", "Tend", "Throw out a spoiled block", "Tend"])
  expect tab.is_visible("Put back the block from Mar 2")
}

test "putting back yesterday's block first thing asks" {
  tab = open_before_midnight(1)
  tap_through(tab, ["Weigh Cedar", "Tend", "Throw out a spoiled block", "Tend"])
  wait(10s)
  expect day_total(tab) == "400 g picked today in 1 tray"
  tab.click("Put back the block from Mar 1")
  expect tab.is_visible("Put back the block from Mar 1?")
}

test "a batch that's cleared first thing is dated that morning" {
  tab = wake_after(1)
  tap_through(tab, ["Make Room", "Clear Ash", "Clear it", "The Ledger"])
  expect tab.texts(css(".gone p")) == ["Ash gave 6,800 g, and was cleared on Mar 2."]
}

test "a batch that's kept first thing has its week from that morning" {
  tab = wake_after(1)
  tap_through(tab, ["Make Room", "Keep Ash"])
  expect tab.texts(css(".spared")) == ["Spared: kept through Mar 8"]
}

test "pins that are marked first thing have their week from that morning" {
  tab = wake_after(1)
  tap_through(tab, ["Weigh Ash", "Pins showing", "Close"])
  expect tab.texts(css(".spared"))[0] == "Spared: in pins through Mar 8"
}

test "a batch that's shelved first thing is dated that morning" {
  tab = wake_after(1)
  tab.click("Shelve a batch")
  expect tab.value("Shelved on") == "2027-03-02"
}

test "the first tray asks about a new flush if the rest ended overnight" {
  tab = wake_after(4)
  tab.click("Weigh Cedar")
  thumb_in(tab, "75")
  tab.click("Add tray")
  expect tab.is_visible("This batch was last picked 4 days ago.")
}

test "undo first thing asks before it takes yesterday's tray" {
  tab = wake_after(1)
  tab.click("Undo 400 g from Cedar")
  expect tab.is_visible("Undo a tray from Mar 1?")
}

test "the total starts again as soon as the page is shown" {
  tab = wake_after(1)
  tab.hide()
  tab.show()
  expect day_total(tab) == "0 g picked today in 0 trays"
}

test "a tray is dated by the phone's calendar, and not by Greenwich's" {
  // It's 23:00 on February 28 there.
  tab = open_with(three_batches(), zone: "Pacific/Honolulu")
  weigh(tab, "Cedar", "75")
  tab.click("The Ledger")
  expect tab.texts(css(".turner h3")) == ["Feb 28: 675 g"]
}
