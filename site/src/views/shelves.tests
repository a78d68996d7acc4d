import test_tabs { css }
import ../fixtures { advice, birch_is_next, days_ago, drawn, open_room, three_batches }

with test_tabs

test "Make Room's picture has a block for each place, or for several in a large room" {
  tab = open_room(three_batches())
  tab.type("Blocks arriving", "12")
  tab.type("Places empty now", "3")
  expect drawn(tab) == [3, 10, 25]
  expect tab.texts(css("figcaption")) == ["3 empty, 10 to clear and 25 staying."]
  tab.type("Places empty now", "500")
  expect drawn(tab) == [100, 0, 7]
  expect tab.has_text(css("figcaption"), "Each one drawn stands for about 5.")
}

test "a spoiled block's place is empty, and isn't freed again by clearing its batch" {
  var book = three_batches()
  for id in 0..2 { book.throw_out_block(id, days_ago(0)) }
  book.set_arriving(12)
  tab = open_room(book)
  expect drawn(tab) == [2, 9, 24]
  expect advice(tab)
    == "Clear Ash. You will still be 1 place short for the 12 blocks arriving. {birch_is_next}"
}
