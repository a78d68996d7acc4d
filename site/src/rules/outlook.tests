import ./batch { Label }
import ./book { Book }
import ./helpers { book_of, label }
import ./survey { survey_of }

fn outlook_on(book: Book, today: Day) -> Outlook? { survey_of(book, today).reports[0].outlook }

test "a batch keeps its last score until the wait outlasts that flush, and then it falls" {
  var book = book_of([10])
  book.add_tray(0, 4400, 10)
  expect outlook_on(book, 20) == Outlook { score: 44.0, basis: :last_flush(1) }
  expect outlook_on(book, 21) == Outlook { score: 40.0, basis: :overdue(1, 11) }
  expect outlook_on(book, 50) == Outlook { score: 11.0, basis: :overdue(1, 40) }
}

test "a straggler doesn't restart the wait" {
  var book = book_of([10])
  book.add_tray(0, 4390, 10)
  book.add_tray(0, 10, 21)
  expect outlook_on(book, 21) == Outlook { score: 40.0, basis: :overdue(1, 11) }
}

test "a flush that's half picked can raise a batch's standing, but doesn't lower it" {
  var book = book_of([10])
  book.add_tray(0, 2000, 10)
  book.begin_flush(0)
  book.add_tray(0, 100, 18)
  expect outlook_on(book, 18) == Outlook { score: 20.0, basis: :last_flush(1) }
  book.add_tray(0, 2300, 18)
  expect outlook_on(book, 18) == Outlook { score: 30.0, basis: :rallying(2) }
}

test "a batch stands on its latest finished flush, and a tie isn't a rally" {
  var book = book_of([10])
  for (grams, day) in [(5000, 10), (2000, 20)] {
    book.add_tray(0, grams, day)
    book.begin_flush(0)
  }

  book.add_tray(0, 1000, 25)
  expect outlook_on(book, 25) == Outlook { score: 20.0, basis: :last_flush(2) }
}

test "a batch that never fruits again sinks to nothing" {
  var book = book_of([1])
  book.add_tray(0, 9999, 1)
  expect outlook_on(book, 2_932_896)?.score == 0.0
}

test "a batch that finishes no flush is judged after four weeks" {
  var book = book_of([10])
  expect outlook_on(book, 28) is none
  expect outlook_on(book, 29) == Outlook { score: 0.0, basis: :slow_start(29) }
  for day in [30, 33, 36] {
    book.add_tray(0, 370, day)
    expect outlook_on(book, day) is none
  }

  expect outlook_on(book, 37) == Outlook { score: 3.0, basis: :slow_start(37) }
}

test "a late first flush is judged as soon as it's finished, even within its week" {
  var book = book_of([10])
  book.add_tray(0, 600, 30)
  expect outlook_on(book, 33) is none
  expect outlook_on(book, 34) == Outlook { score: 2.0, basis: :last_flush(1) }
}

test "a first flush that trickles for over a week still has the four weeks" {
  var book = book_of([10])
  for day in 10..=28 by 3 { book.add_tray(0, 290, day) }
  expect outlook_on(book, 28) is none
  expect outlook_on(book, 29) == Outlook { score: 7.0, basis: :slow_start(29) }
}

test "a batch with only part of a flush stands as one with none, until it finishes another" {
  var book = Book()
  book.shelve(Label { ..label(10), has_fruited_before: true })
  book.add_tray(0, 1450, 1)
  expect outlook_on(book, 28) is none
  expect outlook_on(book, 29) == Outlook { score: 5.0, basis: :slow_start(29) }
  book.begin_flush(0)
  book.add_tray(0, 600, 31)
  expect outlook_on(book, 34) is none
  expect outlook_on(book, 35) == Outlook { score: 2.0, basis: :last_flush(2) }
}

expect percent_of_fresh(20.0, 30.0) == 67
expect percent_of_fresh(20.0, 0.0) is none
expect percent_of_fresh(20.0, none) is none

expect [39, 40, 69, 70].map(it => verdict_for(it)) == [:tired, :slowing, :slowing, :earning]
expect verdict_for(none) == :unjudged
