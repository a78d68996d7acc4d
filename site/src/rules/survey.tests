import ./batch { Label }
import ./book { Grams }
import ./helpers { book_of, label }

test "the fresh average takes in cleared batches and every variety, but no batch that's older than the book" {
  var book = book_of([10])
  book.shelve(Label { ..label(30), variety: :king })
  book.shelve(Label { ..label(10), has_fruited_before: true })
  for id, grams in [7000, 9000, 100] { book.add_tray(id, grams, 10) }
  expect survey_of(book, 10).fresh is none
  book.clear_batch(0, 10)
  expect survey_of(book, 13).fresh == 70.0
  expect survey_of(book, 14).fresh == 40.0
}

test "a first harvest counts as fresh, even if undo has left flush I empty" {
  var book = book_of([10])
  book.add_tray(0, 400, 10)
  book.begin_flush(0)
  _ = book.undo()
  book.add_tray(0, 4000, 10)
  expect survey_of(book, 14).fresh == 40.0
}

type Rack = Int where 0 <= it <= 2

fn standings(book: Book, today: Day) -> (Score?, List<Score?>) {
  survey = survey_of(book, today)
  (survey.fresh, survey.reports.map(report => report.outlook?.score))
}

test "flushes that undo has emptied make no difference to the average, or to how any batch stands" (
  harvests: List<(Rack, u8, Grams, Bool)>,
) {
  var clean = book_of([2, 7, 30]), blotted = book_of([2, 7, 30]), today = 0
  for (id, nights, grams, has_false_start) in harvests {
    today += nights
    if has_false_start {
      blotted.add_tray(id, 1, today)
      blotted.begin_flush(id)
      _ = blotted.undo()
    }

    clean.add_tray(id, grams, today)
    clean.begin_flush(id)
    blotted.add_tray(id, grams, today)
    blotted.begin_flush(id)
    expect standings(blotted, today) == standings(clean, today)
  }
}
