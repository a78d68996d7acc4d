import random
import test_tabs { BrowserTab, css, wait }
import ../fixtures {
  advice, correct_label, days_ago, four_batches, headline, offer_copy_to_phone, open_room,
  open_with, store_book, stored_book, tap_through, three_batches, weigh, write_in,
}
import ../rules/batch { Label }
import ../rules/book { Book }

with test_tabs

const birch_is_next = "Your next choice is Birch, at 88% of fresh."

fn drawn(tab: BrowserTab) -> List<Int> {
  [".vacant", ".leaving", ".staying"].map(kind => tab.count(css(kind)))
}

test "the advice follows the number arriving and the room that there is" {
  tab = open_room(three_batches())
  tab.type("Blocks arriving", "10")
  expect advice(tab) == "Clear Ash. That makes room for the 10 blocks arriving."
  tab.type("Blocks arriving", "13")
  expect advice(tab)
    == "Clear Ash. You will still be 3 places short for the 13 blocks arriving. {birch_is_next}"
  tab.type("Places empty now", "13")
  expect advice(tab) == "There is room for the 13 blocks arriving."
  tab.type("Blocks arriving", "")
  expect advice(tab) == "No blocks are due. Ash earns least, at 30% of fresh."
}

test "a key that would spoil the count is turned down" {
  tab = open_room(three_batches())
  tab.type("Blocks arriving", "10")
  for (typed, kept) in [("-", "10"), ("12x", "12"), ("1000000", "10000")] {
    tab.type("Blocks arriving", typed)
    expect tab.value("Blocks arriving") == kept
  }
}

test "the batch to clear is stamped in the aisle" {
  tab = open_room(three_batches())
  tab.type("Blocks arriving", "10")
  tab.click("The Pick")
  expect tab.texts(css(".stamp b")) == ["To clear", "Earning", "New"]
}

test "clearing a batch and shelving the arrivals settles the matter" {
  tab = open_room(three_batches())
  tab.type("Blocks arriving", "12")
  tab.click("Clear Ash")
  tab.click("Clear it")
  expect advice(tab)
    == "You are 2 places short. You need room for the 12 blocks arriving, but no batch is worth clearing yet. {birch_is_next}"
  tab.click("The Pick")
  tab.click("Shelve a batch")
  expect tab.value("Blocks shelved") == "12"
  tab.type("Name", "Ash")
  tab.click("Write it in")
  expect advice(tab) == "No blocks are due. Birch earns least, at 88% of fresh."
}

test "the picture has a block for each place, or for several in a large room" {
  tab = open_room(three_batches())
  tab.type("Blocks arriving", "12")
  tab.type("Places empty now", "3")
  expect drawn(tab) == [3, 10, 25]
  expect tab.texts(css("figcaption")) == ["3 empty, 10 to clear and 25 staying."]
  tab.type("Places empty now", "500")
  expect drawn(tab) == [100, 0, 7]
  expect tab.has_text(css("figcaption"), "Each one drawn stands for about 5.")
}

test "the ranking gives each batch's figure and the reason for it" {
  tab = open_room(three_batches())
  expect tab.texts(css("ol h3")) == ["Ash 10 blocks", "Birch 20 blocks"]
  expect tab.texts(css(".pace")) == ["12.0", "35.0"]
  expect tab.attribute(css(".verdict-tired .bar"), "style")?.contains("24%") == true
  wait(24h * 6)
  expect tab.texts(css(".pace")) == ["12.0", "20.0", "25.0"]
  expect tab.texts(css(".reason")) == [
    "The score of flush II, the last it finished.",
    "The score of flush I, the last it finished.",
    "What a repeat of flush I would score today, 14 days after it.",
  ]
}

test "a spoiled block's place is empty, and isn't freed again by clearing its batch" {
  var book = three_batches()
  for id in 0..2 { book.throw_out_block(id, days_ago(0)) }
  book.set_arriving(12)
  tab = open_room(book)
  expect drawn(tab) == [2, 9, 24]
  expect advice(tab)
    == "Clear Ash. You will still be 1 place short for the 12 blocks arriving. {birch_is_next}"
}

test "two batches to clear are both named and stamped, and each button clears its own" {
  var book = three_batches()
  book.shelve(Label { name: "Damson", variety: :king, blocks: 4, shelved: days_ago(29) })
  book.set_arriving(12)
  tab = open_with(book)
  expect advice(tab) == "Clear Damson and Ash. That makes room for the 12 blocks arriving."
  expect tab.texts(css(".stamp b")) == ["To clear", "Earning", "New", "To clear"]
  tap_through(tab, ["Make Room", "Clear Damson", "Clear it"])
  expect tab.texts(css("ol h3")) == ["Ash 10 blocks", "Birch 20 blocks"]
  expect advice(tab) == "Clear Ash. That makes room for the 12 blocks arriving."
}

test "with only batches that are older than the book, it says why none is ranked" {
  var book = three_batches()
  for id in 0..3 {
    book.relabel(id, Label { ..book.batches[id].label, has_fruited_before: true })
  }

  tab = open_room(book)
  expect advice(tab) == "No batch can be judged yet."
  expect tab.is_visible("Nothing is ranked until a fresh batch has finished its first flush.")
}

test "with no fresh average, she's still told which batch earns least" {
  var book = three_batches()
  for id in 0..2 {
    book.relabel(id, Label { ..book.batches[id].label, has_fruited_before: true })
  }

  book.shelve(Label { ..book.batches[0].label, name: "Elder", shelved: days_ago(25) })
  book.set_arriving(10)
  tab = open_with(book)
  expect advice(tab)
    == "You are 10 places short. You need room for the 10 blocks arriving. There is no fresh average to go by, but Ash earns least, at 12.0."
  expect tab.texts(css(".stamp")) == ["Unranked", "Unranked", "New", "Unranked"]
  expect tab.texts(css(".lately"))[3] == "Last picked 25 days ago"
}

test "the aisle names the tired batch, whichever batches are older than the book" {
  var book = three_batches()
  for id in 0..3 {
    book.relabel(id, Label { ..book.batches[id].label, has_fruited_before: each(false, true) })
  }

  book.set_arriving(each(1, 99))
  tab = open_with(book)
  expect advice(tab).contains("Ash") and tab.texts(css(".stamp b"))[0] != "New"
}

test "with only a new batch, she isn't told that it has been judged" {
  var book = three_batches()
  for id in 0..2 { book.clear_batch(id, days_ago(0)) }
  book.set_arriving(31)
  expect advice(open_with(book))
    == "You are 1 place short. You need room for the 31 blocks arriving, and no batch can be judged yet."
}

test "a slow batch has a week from its first tray before it's judged" {
  var book = three_batches()
  book.shelve(Label { name: "Elm", variety: :king, blocks: 10, shelved: days_ago(29) })
  book.set_arriving(10)
  tab = open_with(book)
  for (nights, grams) in [(0, "1500"), (3, "100"), (3, "200")] {
    wait(24h * nights)
    weigh(tab, "Elm", grams)
    expect tab.texts(css(".stamp"))[3] == "New"
    expect advice(tab) == "Clear Ash. That makes room for the 10 blocks arriving."
  }

  wait(24h)
  expect tab.texts(css("#legend b")) == ["37.1"]
  expect tab.texts(css(".stamp"))[3] == "Tired 13% of fresh"
  tab.click("Make Room")
  expect tab.texts(css(".pace"))[0] == "5.0"  // That's 1,800 g, 10 blocks and 36 days.

  // Yesterday's tray spares it for one more day.
  wait(24h)
  tab.click("The Pick")
  expect tab.texts(css(".stamp"))[3] == "To clear 13% of fresh"
  expect advice(tab) == "Clear Elm. That makes room for the 10 blocks arriving."
}

test "after four weeks, a batch with only part of a flush is ranked, and it says why" {
  var book = three_batches()
  oak = book.shelve(Label { ..book.batches[0].label, name: "Oak", has_fruited_before: true })
  book.add_tray(oak, 1500, days_ago(29))
  tab = open_room(book)
  expect tab.texts(css(".pace")) == ["5.0", "12.0", "35.0"]
  expect tab.texts(css(".reason"))[0] == "It has finished no whole flush in 30 days."
}

test "shelving before clearing leaves her over, and invents no room" {
  tab = open_room(three_batches())
  tab.type("Places on the shelves", "35")
  write_in(tab, "Fir", 10)
  tab.click("Make Room")
  expect tab.texts(css(".overfull")) == ["You are 10 over, with 45 blocks in 35 places."]
  expect advice(tab) == "Clear Ash. That makes room for the 10 blocks without a place."
  tab.type("Blocks arriving", "5")
  expect advice(tab)
    == "Clear Ash. You will still be 5 places short for the 5 blocks arriving and the 10 without a place. {birch_is_next}"
  tab.type("Blocks arriving", "")
  tap_through(tab, ["Clear Ash", "Clear it"])
  expect tab.value("Places empty now") == "" and drawn(tab) == [0, 0, 35]
  expect tab.count(css(".overfull")) == 0

  tab.reload()
  tab.click("Make Room")
  expect tab.value("Places on the shelves") == "35"
  phone = offer_copy_to_phone(tab)
  tap_through(phone, ["Replace it", "Make Room"])
  expect phone.value("Places on the shelves") == "35"
}

test "a corrected count leaves the shelves' size alone, and typing the empty places sets it" {
  tab = open_room(three_batches())
  tab.type("Places on the shelves", "40")
  correct_label(tab, "Cedar", "Blocks shelved", "8")
  tab.click("Make Room")
  expect tab.value("Places empty now") == "2"
  tab.type("Places empty now", "6")
  expect tab.value("Places on the shelves") == "44"
}

type Chore = shelve | recount | clear | spoil

test "in whatever order the blocks come and go, the room is the shelves' size less the blocks" {
  set_time_limit(120s)
  size = each(30, 40)
  tab = open_room(three_batches())
  tab.type("Places on the shelves", "{size}")

  // The second time that a chore comes up, it's taken back.
  var chores: List<Chore> = [:shelve, :recount, :clear, :clear, :spoil, :spoil]
  var dice = random.new(each(1, 2, 3)), standing = 35
  dice.shuffle(edit chores)
  for at, chore in chores {
    is_again = chores[..at].has(chore)
    match chore {
      :shelve => {
        write_in(tab, "Fir", 10)
        standing += 10
      }
      :recount => {
        correct_label(tab, "Cedar", "Blocks shelved", "8")
        standing += 3
      }
      :clear if is_again => {
        tap_through(tab, ["The Ledger", "Put back Ash"])
        standing += 10
      }
      :clear => {
        tap_through(tab, ["Clear Ash", "Clear it"])
        standing -= 10
      }
      :spoil => {
        tap = if is_again { "Put back the block from Mar 1" } else { "Throw out a spoiled block" }
        tap_through(tab, ["The Pick", "Weigh Birch", "Tend", tap, "Close"])

        standing += if is_again { 1 } else { -1 }
      }
    }

    tab.click("Make Room")
    expect tab.value("Places on the shelves") == "{size}"
    expect drawn(tab)[0] == max(0, size - standing)
    expect tab.count(css(".overfull")) == if standing > size { 1 } else { 0 }
    if standing > size {
      expect tab.has_text(css(".overfull"), "You are {standing - size} over")
    }
  }
}

test "being over marks no batch that's earning" {
  tab = open_room(three_batches())
  tab.type("Places on the shelves", "20")
  tap_through(tab, ["Clear Ash", "Clear it", "The Pick"])
  expect advice(tab)
    == "You are 5 places short. You need room for the 5 blocks without a place, but no batch is worth clearing yet. {birch_is_next}"
  expect tab.texts(css(".stamp b")) == ["Earning", "New"]
}

test "the size stays blank until she gives it, and rubbing it out leaves no trace of it" {
  tab = open_room(three_batches())
  tab.type("Places empty now", "3")
  expect tab.value("Places on the shelves") == ""
  expect tab.attribute("Places on the shelves", "placeholder") == "not given"
  expect tab.attribute("Blocks arriving", "placeholder") == "0"
  tab.type("Places on the shelves", "400")
  expect tab.value("Places empty now") == "365"
  tab.type("Places on the shelves", each("", "0"))
  expect tab.value("Places empty now") == "3" and tab.count(css(".overfull")) == 0
}

test "on bare shelves, retyping the empty places doesn't lose their size" {
  tab = open_room(Book())
  tab.type("Places on the shelves", "40")
  for typed in ["", "36"] { tab.type("Places empty now", typed) }
  expect tab.value("Places on the shelves") == "36"
  tab.type("Places on the shelves", "")
  tab.type("Places empty now", "12")
  expect tab.value("Places on the shelves") == ""
}

fn press_at(tab: BrowserTab, field: Str, caret: Int, key: Str) {
  tab.press_in(field, "home")
  for _ in 0..caret { tab.press("right") }
  tab.press(key)
}

fn rub_out_first_digit(tab: BrowserTab, field: Str) { press_at(tab, field, 1, "backspace") }

test "changing the first digit of the shelves' size keeps its zero" {
  tab = open_room(four_batches())
  tab.type("Places on the shelves", "50")
  rub_out_first_digit(tab, "Places on the shelves")
  tab.press("6")
  expect tab.value("Places on the shelves") == "60"
  tab.reload()
  tab.click("Make Room")
  expect tab.value("Places on the shelves") == "60"
  expect advice(tab) == "There is room for the 10 blocks arriving."
}

test "so does changing that of the blocks arriving, or of the places empty" {
  tab = open_room(four_batches())
  rub_out_first_digit(tab, "Blocks arriving")
  tab.press("2")
  expect tab.value("Blocks arriving") == "20" and headline(tab) == "Clear Ash and Dale."
  tab.type("Places empty now", "105")
  rub_out_first_digit(tab, "Places empty now")
  expect tab.value("Places empty now") == "05"
  expect tab.texts(css("figcaption")) == ["5 empty, 20 to clear and 25 staying."]
  tab.press("2")
  expect tab.value("Places empty now") == "205" and headline(tab).starts_with("There is room")
}

table Count | field: Str {
  arriving  | "Blocks arriving"
  empty     | "Places empty now"
  size      | "Places on the shelves"
}

fn saved_count(tab: BrowserTab, count: Count) -> Int {
  book = stored_book(tab)
  match count {
    :arriving => book.arriving
    :empty => book.empty_places()
    :size => book.shelf_size
  }
}

// Zeros and rubbing out are the likeliest, so that zeros often come to the front.
const edits: List<Text> = ["0", "0", "0", "4", "9", "x", "backspace", "backspace", "backspace"]

test "however a count is edited, it keeps her digits, is saved as it shows, and is plain once left" {
  set_time_limit(120s)
  count = Count.all[each(0..Count.all.size)]
  (stocked, size, seed) = each((true, 0, 1), (true, 50, 2), (false, 0, 3), (false, 40, 4))
  var book = if stocked { four_batches() } else { Book() }
  book.set_shelf_size(size)
  tab = open_room(book)
  var digits = tab.value(count.field), dice = random.new(seed)
  for step in 1..=30 {
    (caret, key) = (dice.below(digits.size + 1), edits[dice.below(edits.size)])
    press_at(tab, count.field, caret, key)
    before = if key == "backspace" {
      digits[..max(0, caret - 1)] + ""
    } else {
      digits[..caret] + key
    }

    edited = before + digits[caret..]
    if "0{edited}".to_int() is some(0..=99_999) { digits = edited }
    number = "0{digits}".to_int() else panic("they're digits")
    expect tab.value(count.field) == digits and saved_count(tab, count) == number
    if step % 10 == 0 {
      tab.press("tab")
      digits = if number == 0 { "" } else { "{number}" }
      expect tab.value(count.field) == digits and saved_count(tab, count) == number
    }
  }
}

test "a count that's being edited gives way to another tab's, and to one that can't be saved" {
  tab = open_room(four_batches())
  tab.type("Blocks arriving", "05")
  expect tab.value("Blocks arriving") == "05"
  var book = four_batches()
  book.set_arriving(7)
  if each(true, false) {
    store_book(tab, book)
  } else {
    store_book(tab, Book(), sample: book, is_heard: false)
    tab.press("0")
    expect tab.is_visible("The book was changed in another tab, so nothing was written.")
  }

  expect tab.value("Blocks arriving") == "7"
}
