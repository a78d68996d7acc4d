import random
import ./batch { Label }
import ./book { Grams }
import ./helpers { book_of, label }

test "the fresh average takes in cleared batches and every variety, but no batch that's older than the book" {
  var book = book_of([10])
  book.shelve(Label { ..label(30), variety: :king })
  book.shelve(Label { ..label(10), has_fruited_before: true })
  for id, grams in [7000, 9000, 100] { book.add_tray(id, grams, 10) }
  expect survey_of(book, 10).fresh is none
  book.clear_batch(0, 10)
  expect survey_of(book, 13).fresh == 70.0
  expect survey_of(book, 14).fresh == 40.0
}

test "a first harvest counts as fresh, even if undo has left flush I empty" {
  var book = book_of([10])
  book.add_tray(0, 400, 10)
  book.begin_flush(0)
  _ = book.undo()
  book.add_tray(0, 4000, 10)
  expect survey_of(book, 14).fresh == 40.0
}

type Rack = Int where 0 <= it <= 2

fn standings(book: Book, today: Day) -> (Score?, List<Score?>) {
  survey = survey_of(book, today)
  (survey.fresh, survey.reports.map(report => report.outlook?.score))
}

test "flushes that undo has emptied make no difference to the average, or to how any batch stands" (
  harvests: List<(Rack, u8, Grams, Bool)>,
) {
  var clean = book_of([2, 7, 30]), blotted = book_of([2, 7, 30]), today = 0
  for (id, nights, grams, has_false_start) in harvests {
    today += nights
    if has_false_start {
      blotted.add_tray(id, 1, today)
      blotted.begin_flush(id)
      _ = blotted.undo()
    }

    clean.add_tray(id, grams, today)
    clean.begin_flush(id)
    blotted.add_tray(id, grams, today)
    blotted.begin_flush(id)
    expect standings(blotted, today) == standings(clean, today)
  }
}

type Chore = new_flush | pins | keep | spoil | clear | put_back | undo | pick(Grams)

// Picking is the likeliest, and a cleared batch is soon put back, so that trays pile up.
const chores: List<Chore> = [
  :new_flush, :pins, :keep, :spoil, :clear, :put_back, :put_back, :undo,
  :pick(800), :pick(900), :pick(1000), :pick(1100), :pick(1200),
]

// Does one thing to a batch, unless the book refuses it.
fn do_chore(edit book: Book, id: BatchId, chore: Chore, today: Day) {
  {
    match chore {
      :new_flush => book.begin_flush(id)
      :pins => book.mark_pins(id, today)
      :keep => book.keep(id, today)
      :spoil => book.throw_out_block(id, today)
      :clear => book.clear_batch(id, today)
      :put_back => book.put_batch_back(id)
      :undo => { _ = book.undo() }
      :pick(grams) => book.add_tray(id, grams, today)
    }
  } catch _ {
    return
  }
}

test "once a batch is struck out, the survey is that of a book which never had it" (seed: u16) {
  var clean = book_of([4, 9, 6]), blotted = Book(), today = 0, dice = random.new(seed)
  mistake = dice.below(4)
  var labels = clean.batches.map(batch => batch.label)
  labels.insert(mistake, label(12))
  for written in labels { blotted.shelve(written) }
  for _ in 0..60 {
    (id, chore) = (dice.below(3), chores[dice.below(chores.size)])
    today += dice.below(2)
    do_chore(edit clean, id, chore, today)
    do_chore(edit blotted, if id < mistake { id } else { id + 1 }, chore, today)
  }

  blotted.strike_out(mistake)
  expect survey_of(blotted, today) == survey_of(clean, today)
  expect blotted == clean
}
