import test_tabs { css }
import ../fixtures { open_with, three_batches }

with test_tabs

test "the first sentence is short, and the rest is in smaller type" {
  var book = three_batches()
  book.set_arriving(10)
  tab = open_with(book)
  expect tab.texts(css(".advice .headline")) == ["Clear Ash."]
  expect tab.texts(css(".advice small")) == ["That makes room for the 10 blocks arriving."]
}
