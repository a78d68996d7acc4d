import ./book { Book, Grams }
import ./helpers { book_of }
import ./survey { survey_of }

// Each first flush scores 40. The second flushes score 20, 10, 35 and 10, and the last batch has
// never been picked.
fn mixed_shelves() -> Book {
  var book = book_of([10, 5, 10, 5, 10])
  for id, (first, second) in [(4000, 2000), (2000, 500), (4000, 3500), (2000, 500)] {
    book.add_tray(id, first, 10)
    book.begin_flush(id)
    book.add_tray(id, second, 20)
  }

  book
}

fn outcome(book: Book, places_needed: Int) -> (List<BatchId>, Int) {
  plan = plan_for(weakest_first(survey_of(book, 25)), places_needed)
  (plan.to_clear.map(candidate => candidate.id), plan.still_short)
}

test "the weakest go first, and of two that tie, the one that was entered first" {
  expect outcome(mixed_shelves(), 5) == ([1], 0)
  expect outcome(mixed_shelves(), 6) == ([1, 3], 0)
}

test "nothing is cleared if there's room already" {
  expect outcome(mixed_shelves(), each(0, -3)) == ([], 0)
}

test "batches that are earning or new stay, even if that leaves her short" {
  expect outcome(mixed_shelves(), 26) == ([1, 3, 0], 6)
  expect outcome(Book(), 4) == ([], 4)
}

test "a batch that has been cleared isn't offered again" {
  var book = mixed_shelves()
  book.clear_batch(1, 25)
  expect outcome(book, 5) == ([3], 0)
}

test "a batch that has never fruited is ranked weakest, once there's a fresh average" {
  var book = book_of([10, 6])
  expect weakest_first(survey_of(book, 29)).is_empty()
  book.add_tray(0, 4000, 20)
  ranked = weakest_first(survey_of(book, 29))
  expect ranked.map(it => (it.id, it.blocks, it.percent)) == [(1, 6, 0), (0, 10, 100)]
}

test "a spared batch is passed over if it ranks ahead of the last one marked, or she's short" {
  var book = mixed_shelves()
  book.keep(3, 25)
  ranked = weakest_first(survey_of(book, 25))
  plans = [5, 6, 16].map(needed => plan_for(ranked, needed))
  expect plans.map(plan => plan.to_clear.map(it => it.id)) == [[1], [1, 0], [1, 0]]
  expect plans.map(plan => plan.passed_over.map(it => it.id)) == [[], [3], [3]]
  expect plans.map(plan => plan.next_choice?.id) == [none, none, 2]
}

type Rack = Int where 0 <= it <= 2
type Nights = Int where -5 <= it <= 30  // Below 0, the phone's clock has been set back.
type Chore = pick(Grams) | new_flush(Grams) | undo | spoil | clear | put_back | keep | pins

// The claims only cover calls that return, so this looks for a history that stops the reckoning.
test "any history can be ranked, and clearing what's advised makes the room that's promised" (
  history: List<(Nights, Rack, Chore)>,
  arriving: u8,
) {
  var book = book_of([2, 7, 999]), today = 0
  book.set_given_size(each(0, 1000))
  book.set_arriving(arriving)
  for (nights, id, chore) in history {
    today += nights
    {
      match chore {
        :pick(grams) => book.add_tray(id, grams, today)
        :new_flush(grams) => {
          book.begin_flush(id)
          book.add_tray(id, grams, today)
        }
        :undo => { _ = book.undo() }
        :spoil => book.throw_out_block(id, today)
        :clear => book.clear_batch(id, today)
        :put_back => book.put_batch_back(id)
        :keep => book.keep(id, today)
        :pins => book.mark_pins(id, today)
      }
    } catch _ {
      continue
    }

    plan = plan_for(weakest_first(survey_of(book, today)), book.places_needed())
    var cleared = copy book
    for going in plan.to_clear { cleared.clear_batch(going.id, today) }
    expect max(0, arriving + cleared.blocks_over() - cleared.empty_places()) == plan.still_short
  }
}
