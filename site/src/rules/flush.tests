import ./batch { Label }
import ./book { BatchId, Book, Grams }
import ./helpers { book_of, label }

fn flushes(book: Book, today: Day, id: BatchId = 0) -> List<Flush> {
  flushes_of(book.batches[id], book.trays_of(id), today)
}

expect score_of(100, 3) == 33.3
expect score_of(200, 3) == 66.7
expect score_of(1, 20) == 0.1

test "a flush is charged for the idle days before it" {
  var book = book_of([10])
  book.add_tray(0, 3000, 9)
  book.add_tray(0, 1500, 10)
  book.begin_flush(0)
  book.add_tray(0, 3000, 25)
  found = flushes(book, 40)
  expect found.map(flush => (flush.days(), flush.idle_days())) == [(10, 8), (15, 14)]
  expect found.map(flush => flush.score()) == [45.0, 20.0]
}

test "a spoiled block is charged for its own days, and no more" {
  var book = book_of([10])
  book.add_tray(0, 4500, 10)
  book.throw_out_block(0, 15)
  book.begin_flush(0)
  book.add_tray(0, 1900, 20)
  expect flushes(book, 40).map(flush => flush.block_days) == [100, 95]
  expect flushes(book, 40).map(flush => flush.score()) == [45.0, 20.0]
}

test "a flush is finished by a rest, by the next flush or by clearing the batch" {
  var book = book_of([10, 10, 10])
  for id in 0..3 { book.add_tray(id, 500, 10) }
  expect not flushes(book, 13)[0].is_finished
  expect flushes(book, 14)[0].is_finished
  book.begin_flush(1)
  book.clear_batch(2, 10)
  expect flushes(book, 10, id: 1)[0].is_finished
  expect flushes(book, 10, id: 2)[0].is_finished
}

test "two flushes on the day of shelving are each charged that day" {
  var book = book_of([10])
  book.add_tray(0, 500, 0)
  book.begin_flush(0)
  book.add_tray(0, 200, 0)
  expect flushes(book, 0).map(flush => flush.score()) == [50.0, 20.0]
}

test "the days of a flush that undo has emptied go to the next one" {
  var book = book_of([10])
  book.add_tray(0, 500, 10)
  book.begin_flush(0)
  book.add_tray(0, 500, 20)
  book.begin_flush(0)
  _ = book.undo()
  book.add_tray(0, 500, 30)
  expect flushes(book, 30).map(flush => (flush.number, flush.days())) == [(1, 10), (3, 20)]
}

test "a flush runs from its earliest tray to its latest, even if the clock was set back" {
  var book = book_of([10])
  for day in [9, 10, 8] { book.add_tray(0, 1000, day) }
  book.begin_flush(0)
  book.add_tray(0, 200, 7)
  book.begin_flush(0)
  book.add_tray(0, 500, 20)
  found = flushes(book, 20)
  expect found.map(it => (it.first_day, it.first_pick, it.last_pick))
    == [(1, 8, 10), (7, 7, 7), (11, 20, 20)]
  expect found.map(flush => flush.score()) == [30.0, 20.0, 5.0]
}

test "the fresh average pools the finished first flushes" {
  var book = book_of([30, 10, 10])
  expect fresh_average([]) is none
  book.add_tray(0, 9000, 10)
  book.add_tray(1, 7000, 10)
  book.begin_flush(1)
  book.add_tray(1, 100, 12)
  book.add_tray(2, 100, 20)
  expect fresh_average([0, 1, 2].flat_map(id => flushes(book, 20, id: id))) == 40.0
}

test "a flush ends at its first gap of four days that comes after nine-tenths of it" {
  var book = book_of([10])
  for (grams, day, ended) in [
    (900, 10, 10), (90, 13, 13), (55, 17, 13), (55, 21, 13), (1, 25, 17),
  ] {
    book.add_tray(0, grams, day)
    expect flushes(book, day).map(flush => (flush.ended, flush.last_pick)) == [(ended, day)]
  }
}

test "only an older batch's first flush with trays can be a part" {
  has_fruited_before = each(false, true)
  var book = Book()
  book.shelve(Label { ..label(10), has_fruited_before })
  for day in 1..=3 {
    book.add_tray(0, 500, day)
    book.begin_flush(0)
    if day == 1 { _ = book.undo() }
  }

  expect flushes(book, 3).map(it => (it.number, it.is_part))
    == [(2, has_fruited_before), (3, false)]
}

type Straggler = Int where 1 <= it <= 100
type Stragglers = List<(u8, Straggler)> where it.size <= 10

test "late trays that come to no more than a tenth cost a flush nothing" (late: Stragglers) {
  var book = book_of([10]), today = 14
  book.add_tray(0, 9000, 10)
  for (nights, grams) in late {
    today += nights
    book.add_tray(0, grams, today)
    expect flushes(book, today).map(flush => flush.block_days) == [100]
    expect fresh_average(flushes(book, today)) is some(average) and average >= 90.0
  }
}

type Nights = Int where 1 <= it <= 5
type Step = pick(Grams) | sleep(Nights) | spoil | new_flush

// Goes through a flush's days and weights in order, until it's nearly all in and there's a gap.
fn end_on_slate(picks: [(Int, Int)]) -> Int {
  total = picks.sum(pick => pick.1)
  var left = total
  for at, (day, grams) in picks {
    left -= grams
    (next_day, _) = picks.get(at + 1) else return day
    if 10 * left <= total and next_day - day >= 4 { return day }
  }

  panic("a flush on the slate has a tray")
}

// The model chalks up each day's blocks and each flush's picks, as someone with a slate might.
test "the flushes agree with a count that's kept day by day" (steps: List<Step>) {
  var book = book_of([4]), today = 1
  var standing = 4, stood: List<Int> = [0, 4]
  var slate = List<List<(Int, Int)>>(), is_new = true
  for step in steps {
    match step {
      :sleep(nights) => {
        today += nights
        stood.grow_by(nights, standing)
      }
      :spoil => if standing > 1 {
        book.throw_out_block(0, today)
        standing -= 1
      }
      :new_flush => if not is_new {
        book.begin_flush(0)
        is_new = true
      }
      :pick(grams) => {
        book.add_tray(0, grams, today)
        if is_new { slate.push([]) }
        slate[slate.size - 1].push((today, grams))
        is_new = false
      }
    }

    var expected = List<(Int, Int)>(), charged_through = 0
    for picks in slate {
      end = end_on_slate(picks)
      room = if end == charged_through {
        stood[end]
      } else {
        stood[charged_through + 1..=end].sum()
      }

      expected.push((picks.sum(pick => pick.1), room))
      charged_through = end
    }

    expect flushes(book, today).map(flush => (flush.grams, flush.block_days)) == expected
  }
}
