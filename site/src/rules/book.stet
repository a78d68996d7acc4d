// The book holds what the grower has entered, and nothing else. Every total and score is worked out
// from it, so none of them can drift away from the trays. This file has the type, what every change
// has to keep, and the trays. Each other subject has a part of its own.
import json { Json }
import ./batch { Batch, Day, FlushNumber, Label, PinMark }

part book/flushes, book/marks, book/labels, book/tending, book/striking, book/places

pub const max_grams = 9999

pub type Grams = Int where 1 <= it <= max_grams

pub type PlaceCount = Int where 0 <= it <= 99_999

// It may be more than she could type, since it takes in the blocks standing.
type ShelfSize = Int where it >= 0

// A batch's position in the book. It goes down by one when an earlier batch is struck out.
pub type BatchId = Size

pub data Tray { batch: BatchId, flush: FlushNumber, day: Day, grams: Grams }

pub type Refusal =
  | not_on_shelf
  | flush_is_empty
  | flush_is_not_new
  | last_block
  | too_few_blocks
  | shelved_too_late
  | name_is_taken
  | has_trays
  | has_spoiled_blocks
  | not_last_tray
  | out_of_date
  | unreadable

pub type Book {
  pub readonly batches: List<Batch> = [],
  pub readonly trays: List<Tray> = [],  // In the order that they were entered, whatever the batch.
  guessed_size: Int = 0,                // How many blocks the shelves seem to hold.
  pub readonly arriving: PlaceCount = 0,
  given_size_or_zero: ShelfSize = 0,  // How many she says that they hold. Read it by `given_size`.
}
  // A tray names one flush of one batch, and that flush exists.
  claim every tray in @trays {
    tray.batch < @batches.size and tray.flush <= @batches[tray.batch].flush
  }

  // These hold for every change to the book, including one that's added later. They go by
  // position, so strike_out has its own claims that it keeps the same things.
  claim every method except [add_tray, undo, undo_named, strike_out] { @trays == old @trays }
  claim every method except [put_block_back, strike_out] {
    keeps_spoiled_days(old @batches, @batches)
  }
  claim every method except [relabel, strike_out] { keeps_labels(old @batches, @batches) }
  claim every method except [set_given_size, set_empty_places] {
    @given_size() == old @given_size()
  }
  claim every method except [
    shelve,
    relabel,
    strike_out,
    put_block_back,
    put_batch_back,
    set_empty_places,
    grow_guess_to_fit,
    shift_guess,
  ] { @guessed_size == old @guessed_size }
  claim every method except [set_arriving] {
    @arriving == old @arriving or has_taken_delivery(old @batches, @batches)
  }
  claim every method except [keep, let_go, mark_pins, unmark_pins, add_tray, strike_out] {
    keeps_marks(old @batches, @batches)
  }
  claim every method {
    if are_told_apart(old @batches) { are_told_apart(@batches) }
  }

// Saved books and copies have the two sizes under their older names.
pub Book is Json {
  guessed_size as "places"
  given_size_or_zero as "shelf_size"
}

spec fn keeps_spoiled_days(was: [Batch], now: [Batch]) -> Bool {
  was.size <= now.size and every id in 0..was.size { was[id].spoiled.is_prefix_of(now[id].spoiled) }
}

spec fn keeps_labels(was: [Batch], now: [Batch]) -> Bool {
  was.size <= now.size and every id in 0..was.size { now[id].label == was[id].label }
}

// One batch has been written in, and it isn't older than the book.
pub spec fn has_taken_delivery(was: [Batch], now: [Batch]) -> Bool {
  now.size == was.size + 1 and not now[was.size].label.has_fruited_before
}

spec fn keeps_marks(was: [Batch], now: [Batch]) -> Bool {
  was.size <= now.size and every id in 0..was.size {
    now[id].kept == was[id].kept and now[id].pins == was[id].pins
  }
}

// The advice and Undo only give a batch's name. A book that was saved with two of a name still has
// to open, so this is claimed of each change and not of every book.
spec fn are_told_apart(batches: [Batch]) -> Bool {
  every later in 0..batches.size {
    every earlier in 0..later {
      if batches[earlier].cleared is none and batches[later].cleared is none {
        batches[earlier].label.name != batches[later].label.name
      }
    }
  }
}

// The trays, the other batches and the blocks arriving are all as they were.
spec fn changes_only_batch(was: Book, now: Book, id: BatchId) -> Bool {
  now.trays == was.trays
    and now.arriving == was.arriving
    and now.batches.size == was.batches.size
    and every other in 0..was.batches.size {
      other == id or now.batches[other] == was.batches[other]
    }
}

pub fn Book.new() -> Book { Book {} }

pub fn Book.is_on_shelf(self, id: BatchId) -> Bool {
  claim result == (@batches.get(id) is some(batch) and batch.cleared is none)

  id < @batches.size and @batches[id].is_on_shelf()
}

pub fn Book.total_on(self, day: Int) -> Int {
  @trays.filter(tray => tray.day == day).sum(tray => tray.grams)
}

pub fn Book.trays_of(self, id: BatchId) -> List<Tray> { @trays.filter(tray => tray.batch == id) }

pub fn Book.add_tray(edit self, id: BatchId, grams: Grams, today: Day) {
  claim succeeds == old @is_on_shelf(id)
  claim if fails { identical(self, old self) }
  claim if succeeds {
    @trays == old @trays + [Tray { batch: id, flush: @batches[id].flush, day: today, grams }]
  }

  claim if succeeds { @total_on(today) == old @total_on(today) + grams }
  claim every day: Day { day == today or @total_on(day) == (old self).total_on(day) }
  claim identical(self, Book { ..old self, trays: @trays, batches: @batches })
  claim @batches.size == old @batches.size and every other, was in old @batches {
    @batches[other] == if other == id { Batch { ..was, pins: @batches[id].pins } } else { was }
  }

  // It ends its batch's pins just if it's the first of its flush, and never ends another's.
  claim every other in 0..@batches.size {
    if succeeds and other == id and not old @has_picked_current_flush(id) {
      @spec_pins_marked_on(other) is none
    } else {
      @spec_pins_marked_on(other) == (old self).spec_pins_marked_on(other)
    }
  }

  // Without this tray, as undo would leave it, the mark stands just if it did, with its old date.
  claim if succeeds {
    Book { ..self, trays: old @trays }.spec_pins_marked_on(id) == (old self).spec_pins_marked_on(id)
  }

  if not @is_on_shelf(id) { fail Refusal.not_on_shelf }

  // Undo may have taken trays from before the mark, and this one still comes after it.
  if edit @batches[id].pins is some(mark) { mark.position = min(mark.position, @trays.size) }
  @trays.push(Tray { batch: id, flush: @batches[id].flush, day: today, grams })
}

// Removes the last tray that was entered, and returns it. It isn't told which batch is open, so
// switching batches can't change what it does.
pub fn Book.undo(edit self) -> Tray? {
  claim (result is none) == old @trays.is_empty()
  claim if result is none { identical(self, old self) }
  claim if result is some(tray) { @trays + [tray] == old @trays }
  claim if result is some(tray) {
    @total_on(tray.day) == (old self).total_on(tray.day) - tray.grams
  }

  claim identical(self, Book { ..old self, trays: @trays })

  // It never ends a batch's pins, even if it takes a tray from before the mark.
  claim every id in 0..@batches.size {
    if (old self).spec_pins_marked_on(id) is some(day) { @spec_pins_marked_on(id) == day }
  }

  @trays.pop()
}

// She agrees to lose the tray that the page names, and another tab may have entered one since.
pub fn Book.undo_named(edit self, named: Tray) {
  claim succeeds == (old @trays.last() == named)
  claim if fails { identical(self, old self) } else { @trays + [named] == old @trays }
  claim identical(self, Book { ..old self, trays: @trays })

  if @trays.last() != named { fail Refusal.not_last_tray }
  _ = @undo()
}
