import random
import test_tabs { BrowserTab, css, wait }
import ../fixtures {
  advice, birch_is_next, correct_label, counts, days_ago, drawn, four_batches, headline,
  offer_copy_to_phone, open_room, store_book, stored_book, stored_text, tap_through, three_batches,
  write_in,
}
import ../rules/batch { Label }
import ../rules/book { Book }

with test_tabs

test "the ranking gives each batch's figure and the reason for it" {
  tab = open_room(three_batches())
  expect tab.texts(css("ol h3")) == ["Ash 10 blocks", "Birch 20 blocks"]
  expect tab.texts(css(".pace")) == ["12.0", "35.0"]
  expect tab.attribute(css(".verdict-tired .bar"), "style")?.contains("24%") == true
  wait(24h * 6)
  expect tab.texts(css(".pace")) == ["12.0", "20.0", "25.0"]
  expect tab.texts(css(".reason")) == [
    "The score of flush II, the last it finished.",
    "The score of flush I, the last it finished.",
    "What a repeat of flush I would score today, 14 days after it.",
  ]
}

test "after four weeks, a batch with only part of a flush is ranked, and its row says why" {
  var book = three_batches()
  oak = book.shelve(Label { ..book.batches[0].label, name: "Oak", has_fruited_before: true })
  book.add_tray(oak, 1500, days_ago(29))
  tab = open_room(book)
  expect tab.texts(css(".pace")) == ["5.0", "12.0", "35.0"]
  expect tab.texts(css(".reason"))[0] == "It has finished no whole flush in 30 days."
}

test "shelving before clearing leaves her over, and invents no room" {
  tab = open_room(three_batches())
  tab.type("Places on the shelves", "35")
  write_in(tab, "Fir", 10)
  tab.click("Make Room")
  expect tab.texts(css(".overfull")) == ["You are 10 over, with 45 blocks in 35 places."]
  expect advice(tab) == "Clear Ash. That makes room for the 10 blocks without a place."
  tab.type("Blocks arriving", "5")
  expect advice(tab)
    == "Clear Ash. You will still be 5 places short for the 5 blocks arriving and the 10 without a place. {birch_is_next}"
  tab.type("Blocks arriving", "")
  tap_through(tab, ["Clear Ash", "Clear it"])
  expect tab.value("Places empty now") == "" and drawn(tab) == [0, 0, 35]
  expect tab.count(css(".overfull")) == 0

  tab.reload()
  tab.click("Make Room")
  expect tab.value("Places on the shelves") == "35"
  phone = offer_copy_to_phone(tab)
  tap_through(phone, ["Replace it", "Make Room"])
  expect phone.value("Places on the shelves") == "35"
}

test "a corrected count leaves the shelves' size alone, and typing the empty places sets it" {
  tab = open_room(three_batches())
  tab.type("Places on the shelves", "40")
  correct_label(tab, "Cedar", "Blocks shelved", "8")
  tab.click("Make Room")
  expect tab.value("Places empty now") == "2"
  tab.type("Places empty now", "6")
  expect tab.value("Places on the shelves") == "44"
}

type Chore = shelve | recount | clear | spoil

test "in whatever order the blocks come and go, the room is the shelves' size less the blocks" {
  set_time_limit(120s)
  size = each(30, 40)
  tab = open_room(three_batches())
  tab.type("Places on the shelves", "{size}")

  // The second time that a chore comes up, it's taken back.
  var chores: List<Chore> = [:shelve, :recount, :clear, :clear, :spoil, :spoil]
  var dice = random.new(each(1, 2, 3)), standing = 35
  dice.shuffle(edit chores)
  for at, chore in chores {
    is_again = chores[..at].has(chore)
    match chore {
      :shelve => {
        write_in(tab, "Fir", 10)
        standing += 10
      }
      :recount => {
        correct_label(tab, "Cedar", "Blocks shelved", "8")
        standing += 3
      }
      :clear if is_again => {
        tap_through(tab, ["The Ledger", "Put back Ash"])
        standing += 10
      }
      :clear => {
        tap_through(tab, ["Clear Ash", "Clear it"])
        standing -= 10
      }
      :spoil => {
        tap = if is_again { "Put back the block from Mar 1" } else { "Throw out a spoiled block" }
        tap_through(tab, ["The Pick", "Weigh Birch", "Tend", tap, "Close"])

        standing += if is_again { 1 } else { -1 }
      }
    }

    tab.click("Make Room")
    expect tab.value("Places on the shelves") == "{size}"
    expect drawn(tab)[0] == max(0, size - standing)
    expect tab.count(css(".overfull")) == if standing > size { 1 } else { 0 }
    if standing > size {
      expect tab.has_text(css(".overfull"), "You are {standing - size} over")
    }
  }
}

test "the shelves' size stays blank until she gives it, and rubbing it out leaves no trace of it" {
  tab = open_room(three_batches())
  tab.type("Places empty now", "3")
  expect tab.value("Places on the shelves") == ""
  expect tab.attribute("Places on the shelves", "placeholder") == "not given"
  expect tab.attribute("Blocks arriving", "placeholder") == "0"
  tab.type("Places on the shelves", "400")
  expect tab.value("Places empty now") == "365"
  tab.type("Places on the shelves", each("", "0"))
  expect tab.value("Places empty now") == "3" and tab.count(css(".overfull")) == 0
}

test "on bare shelves, retyping the empty places doesn't lose their size" {
  tab = open_room(Book())
  tab.type("Places on the shelves", "40")
  for typed in ["", "36"] { tab.type("Places empty now", typed) }
  expect tab.value("Places on the shelves") == "36"
  tab.type("Places on the shelves", "")
  tab.type("Places empty now", "12")
  expect tab.value("Places on the shelves") == ""
}

test "on bare shelves, leaving the empty places at 0 rubs out their size" {
  tab = open_room(Book())
  tab.type("Places on the shelves", "40")
  tab.type("Places empty now", "")
  tab.press("tab")
  tab.type("Places empty now", "12")
  expect counts(tab) == ["", "12", ""]
}

test "on bare shelves, a key that's refused because the sample has opened writes nothing in it" {
  var book = Book()
  book.set_given_size(40)
  tab = open_room(book)
  tab.press_in("Places empty now", "end")
  store_book(tab, book, sample: four_batches(), is_heard: false)
  saved = stored_text(tab)
  tab.press("5")
  expect tab.is_visible("The book was changed in another tab, so nothing was written.")
  expect stored_text(tab) == saved
  tab.press("5")
  expect counts(tab) == ["10", "5", ""]
}

test "a key that would spoil the count is turned down" {
  tab = open_room(three_batches())
  tab.type("Blocks arriving", "10")
  for (typed, kept) in [("-", "10"), ("12x", "12"), ("1000000", "10000")] {
    tab.type("Blocks arriving", typed)
    expect tab.value("Blocks arriving") == kept
  }
}

fn press_at(tab: BrowserTab, field: Str, caret: Int, key: Str) {
  tab.press_in(field, "home")
  for _ in 0..caret { tab.press("right") }
  tab.press(key)
}

fn rub_out_first_digit(tab: BrowserTab, field: Str) { press_at(tab, field, 1, "backspace") }

test "changing the first digit of the shelves' size keeps its zero" {
  tab = open_room(four_batches())
  tab.type("Places on the shelves", "50")
  rub_out_first_digit(tab, "Places on the shelves")
  tab.press("6")
  expect tab.value("Places on the shelves") == "60"
  tab.reload()
  tab.click("Make Room")
  expect tab.value("Places on the shelves") == "60"
  expect advice(tab) == "There is room for the 10 blocks arriving."
}

test "changing the first digit of the blocks arriving, or of the places empty, keeps the zeros" {
  tab = open_room(four_batches())
  rub_out_first_digit(tab, "Blocks arriving")
  tab.press("2")
  expect tab.value("Blocks arriving") == "20" and headline(tab) == "Clear Ash and Dale."
  tab.type("Places empty now", "105")
  rub_out_first_digit(tab, "Places empty now")
  expect tab.value("Places empty now") == "05"
  expect tab.texts(css("figcaption")) == ["5 empty, 20 to clear and 25 staying."]
  tab.press("2")
  expect tab.value("Places empty now") == "205" and headline(tab).starts_with("There is room")
}

test "the shelves' size and the advice follow each key in Places empty now" {
  tab = open_room(four_batches())
  tab.type("Places on the shelves", "60")
  tab.type("Places empty now", "10")
  expect tab.value("Places on the shelves") == "55"
  rub_out_first_digit(tab, "Places empty now")
  expect tab.value("Places empty now") == "0" and tab.value("Places on the shelves") == "45"
  expect headline(tab) == "Clear Ash."
  tab.press("2")
  expect tab.value("Places empty now") == "20" and tab.value("Places on the shelves") == "65"
  expect advice(tab) == "There is room for the 10 blocks arriving."
}

table Count | field: Str {
  arriving  | "Blocks arriving"
  empty     | "Places empty now"
  size      | "Places on the shelves"
}

fn saved_count(tab: BrowserTab, count: Count) -> Int {
  book = stored_book(tab)
  match count {
    :arriving => book.arriving
    :empty => book.empty_places()
    :size => book.given_size() else 0
  }
}

// Zeros and rubbing out are the likeliest, so that zeros often come to the front.
const edits: List<Text> = ["0", "0", "0", "4", "9", "x", "backspace", "backspace", "backspace"]

test "however a count is edited, it keeps her digits, is saved as it shows, and is plain once left" {
  set_time_limit(120s)
  count = Count.all[each(0..Count.all.size)]
  (stocked, size, seed) = each((true, 0, 1), (true, 50, 2), (false, 0, 3), (false, 40, 4))
  var book = if stocked { four_batches() } else { Book() }
  book.set_given_size(size)
  tab = open_room(book)
  var digits = tab.value(count.field), dice = random.new(seed)
  for step in 1..=30 {
    (caret, key) = (dice.below(digits.size + 1), edits[dice.below(edits.size)])
    press_at(tab, count.field, caret, key)
    before = if key == "backspace" {
      digits[..max(0, caret - 1)] + ""
    } else {
      digits[..caret] + key
    }

    edited = before + digits[caret..]
    if "0{edited}".to_int() is some(0..=99_999) { digits = edited }
    number = "0{digits}".to_int() else panic("they're digits")
    expect tab.value(count.field) == digits and saved_count(tab, count) == number
    if step % 10 == 0 {
      tab.press("tab")
      digits = if number == 0 { "" } else { "{number}" }
      expect tab.value(count.field) == digits and saved_count(tab, count) == number
    }
  }
}

test "a count that's being edited gives way to another tab's, and to one that can't be saved" {
  tab = open_room(four_batches())
  tab.type("Blocks arriving", "05")
  expect tab.value("Blocks arriving") == "05"
  var book = four_batches()
  book.set_arriving(7)
  if each(true, false) {
    store_book(tab, book)
  } else {
    store_book(tab, Book(), sample: book, is_heard: false)
    tab.press("0")
    expect tab.is_visible("The book was changed in another tab, so nothing was written.")
  }

  expect tab.value("Blocks arriving") == "7"
}
