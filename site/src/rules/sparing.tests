import random
import ./backup { read_backup, write_backup }
import ./helpers { book_of }
import ./survey { survey_of }

fn sparing_on(book: Book, today: Day) -> Sparing { survey_of(book, today).reports[0].sparing }

test "a mark is in force on its own day and the next six, and on no other" {
  var book = book_of([10])
  book.keep(0, 20)
  book.mark_pins(0, 20)
  for day in 18..30 {
    through: Day? = if 20 <= day <= 26 { 26 } else { none }
    expect sparing_on(book, day)
      == Sparing { kept_through: through, pins_through: through, is_being_picked: false }
  }
}

test "a tray from the future neither spares a batch nor hides today's" {
  var book = book_of([10])
  book.add_tray(0, 500, 400)
  expect not sparing_on(book, 10).is_being_picked
  book.add_tray(0, 500, 10)
  expect sparing_on(book, 10).is_being_picked
}

test "a first tray that's undone and entered again comes after the mark, and ends it" {
  var book = book_of([10])
  book.add_tray(0, 500, 10)
  book.mark_pins(0, 10)
  expect sparing_on(book, 10).pins_through == 16
  _ = book.undo()
  book.add_tray(0, 500, 10)
  expect sparing_on(book, 10).pins_through is none
}

type Chore =
  | pick
  | undo
  | new_flush
  | flush_back
  | pins
  | no_pins
  | keep
  | let_go
  | clear
  | put_back
  | sleep

// Undo is as likely as picking, so that it often goes back past a mark.
const chores: List<Chore> =
  Chore.all + [:pick, :pick, :pick, :undo, :undo, :undo, :pins, :put_back, :sleep]

// The model notes the turn on which each thing was entered, and knows nothing of positions.
data Chalked { turn: Int, id: Int, flush: Int, was_first: Bool }
data Marks { kept: Int? = none, pinned: Int? = none, pinned_turn: Int = 0 }

test "the marks agree with a slate that notes when each thing was entered" (seed: u16) {
  var book = book_of([4, 6]), today = 1, dice = random.new(seed)
  var slate = List<Chalked>(), marks = [Marks {}, Marks {}]
  for turn in 0..80 {
    id = dice.below(2)
    {
      match chores[dice.below(chores.size)] {
        :pick => {
          book.add_tray(id, 500, today)
          flush = book.batches[id].flush
          was_first = not slate.any(tray => tray.id == id and tray.flush == flush)
          slate.push(Chalked { turn, id, flush, was_first })
        }
        :undo => { _ = (book.undo(), slate.pop()) }
        :new_flush => book.begin_flush(id)
        :flush_back => book.unmark_flush(id)
        :pins => {
          book.mark_pins(id, today)
          marks[id] = Marks { ..marks[id], pinned: today, pinned_turn: turn }
        }
        :no_pins => {
          book.unmark_pins(id)
          marks[id].pinned = none
        }
        :keep => {
          book.keep(id, today)
          marks[id].kept = today
        }
        :let_go => {
          book.let_go(id)
          marks[id].kept = none
        }
        :clear => book.clear_batch(id, today)
        :put_back => book.put_batch_back(id)
        :sleep => today += 1 + dice.below(3)
      }
    } catch _ {
      continue
    }

    for report in survey_of(book, today).reports {
      own = marks[report.id]
      has_begun = slate.any(it => it.id == report.id and it.was_first and it.turn > own.pinned_turn)
      expect report.sparing.kept_through == sixth_day_after(own.kept, today)
      expect report.sparing.pins_through
        == if has_begun { none } else { sixth_day_after(own.pinned, today) }
    }
  }

  expect read_backup(write_backup(book)) == book
}

// It's none once that day has gone by.
fn sixth_day_after(marked: Int?, today: Int) -> Day? {
  last = (try marked) + 6
  if today > last { none } else { last }
}
