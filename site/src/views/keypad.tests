import test_tabs { css }
import ../fixtures { open_with, three_batches, thumb_in, wait_for_undo }

with test_tabs

test "a fifth digit is turned down in words" {
  tab = open_with(three_batches())
  tab.click("Weigh Cedar")
  thumb_in(tab, "12345")
  expect tab.texts(css("#weight")) == ["1,234 g"]
  expect tab.is_visible("A tray holds up to 9,999 g. Weigh more in two parts.")
}

test "a keyboard works the keys, even after a button was pressed" {
  tab = open_with(three_batches())
  tab.click("Weigh Cedar")
  wait_for_undo()
  tab.click(css("dialog .undo"))
  for key in ["6", "1", "7", "backspace", "enter", "enter"] { tab.press(key) }
  tab.click("New flush")
  for key in ["9", "enter"] { tab.press(key) }
  tab.click("Yes, flush II")
  expect tab.texts(css(".here")) == ["Trays here: 61 + 9 70 g"]
}

test "a browser's shortcut doesn't change the weight" {
  tab = open_with(three_batches())
  tab.click("Weigh Cedar")
  for key in ["4", "5", each("ctrl+0", "meta+1", "alt+2")] { tab.press(key) }
  expect tab.texts(css("#weight")) == ["45 g"]
}
