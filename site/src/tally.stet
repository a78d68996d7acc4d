// The open book, which is saved in the browser, and what follows from it.
import json { Json }
import storage
import widgets/toasts
import ./calendar
import ./rules/batch { FlushNumber, Label }
import ./rules/book { BatchId, Book, Grams, PlaceCount, Refusal, Tray }
import ./rules/bookmark { Bookmark }
import ./rules/clearing { plan_for, weakest_first }
import ./rules/doubt { question_for }
import ./rules/sample { sample_book }
import ./rules/survey { Report, survey_of }
import ./words

// While there's a sample, it's the open book, and her own is left alone.
data Saved { own: Book, sample: Book? }
Saved is Json

const store_key = "flush-tally"

live store =
  storage.slot(store_key, Saved { own: Book(), sample: sample_book(calendar.today) }, area: :unsent)

pub live is_unreadable = @store.is_unreadable
pub live has_save_failed = @store.has_failed
pub live is_sample = @store.value.sample is not none
pub live is_own_book_blank = @store.value.own.batches.is_empty()
pub live own_tray_count = @store.value.own.trays.size

pub live open_book = @store.value.sample else @store.value.own
live findings = survey_of(@open_book, calendar.today)
pub live reports = @findings.reports
pub live fresh = @findings.fresh
pub live on_shelf = @reports.filter(report => report.batch.is_on_shelf())
pub live trays_today = @open_book.trays.filter(tray => tray.day == calendar.today)
pub live total_today = @open_book.total_on(calendar.today)
pub live ranked = weakest_first(@findings)
pub live plan = plan_for(@ranked, @open_book.places_needed())

pub fn is_to_be_cleared(id: BatchId) -> Bool { @plan.to_clear.any(candidate => candidate.id == id) }
pub fn name_of(id: BatchId) -> Text { @open_book.batches[id].label.name }

// Changes the newest copy of what's saved. If that's refused, this says why and returns false.
fn change_saved(change: pure fn(edit Saved) fails Refusal) -> ignorable Bool {
  {
    // The slot would save its default over it.
    if unreadable_text() is not none { fail Refusal.unreadable }
    @store.change(saved => {
      var changed = copy saved
      change(edit changed)
      overwrite(edit saved, changed)
    })
  } catch refusal {
    toasts.show(words.explain(refusal), kind: :error)
    return false
  }

  true
}

// The claims in app.stet are made of this call, since it has what's saved both before and after.
fn overwrite(edit saved: Saved, take changed: Saved) { saved = changed }

// Changes the book that the page has open.
fn write(change: pure fn(edit Book) fails Refusal) -> ignorable Bool {
  was_sample = @is_sample
  change_saved(saved => {
    if (saved.sample is not none) != was_sample { fail Refusal.out_of_date }
    if edit saved.sample is some(sample) { change(edit sample) } else { change(edit saved.own) }
  })
}

// An id is only a position, and another tab may have changed that batch or opened another book. So
// the batch has to be as it was when she saw it.
fn write_about(seen: Report, change: pure fn(edit Book) fails Refusal) -> ignorable Bool {
  write(book => {
    if book.batches.get(seen.id) != seen.batch { fail Refusal.out_of_date }
    change(edit book)
  })
}

// The page saw no reason to ask about this tray, but another tab may have undone one since.
pub fn add_tray(seen: Report, grams: Grams) -> Bool {
  today = calendar.look_at_clock()
  write_about(seen, book => {
    if question_for(book, seen.id, today)?.is_needed == true { fail Refusal.out_of_date }
    book.add_tray(seen.id, grams, today)
  })
}

pub fn add_answered_tray(seen: Report, grams: Grams, flush: FlushNumber) -> Bool {
  today = calendar.look_at_clock()
  write_about(seen, book => {
    book.follow_answer(seen.id, flush)
    book.add_tray(seen.id, grams, today)
  })
}

// A tray only gives its batch's position, and another batch may have moved into that.
pub fn undo(named: Tray, its_batch: Bookmark) -> Bool {
  write(book => {
    if its_batch.find_in(book) != named.batch { fail Refusal.not_last_tray }
    book.undo_named(named)
  })
}

pub fn begin_flush(seen: Report) { write_about(seen, book => book.begin_flush(seen.id)) }
pub fn unmark_flush(seen: Report) { write_about(seen, book => book.unmark_flush(seen.id)) }
pub fn put_block_back(seen: Report) { write_about(seen, book => book.put_block_back(seen.id)) }
pub fn put_batch_back(seen: Report) { write_about(seen, book => book.put_batch_back(seen.id)) }
pub fn let_go(seen: Report) { write_about(seen, book => book.let_go(seen.id)) }
pub fn unmark_pins(seen: Report) { write_about(seen, book => book.unmark_pins(seen.id)) }
pub fn set_arriving(count: PlaceCount) { write(book => book.set_arriving(count)) }
pub fn set_given_size(count: PlaceCount) { write(book => book.set_given_size(count)) }

pub fn set_empty_places(count: PlaceCount, is_retyping_size: Bool) {
  write(book => book.set_empty_places(count, is_retyping_size: is_retyping_size))
}

pub fn relabel(seen: Report, label: Label) -> Bool {
  write_about(seen, book => book.relabel(seen.id, label))
}

pub fn strike_out(seen: Report) -> Bool { write_about(seen, book => book.strike_out(seen.id)) }

pub fn shelve(label: Label) -> Bool {
  write(book => { _ = book.shelve(label) })
}

pub fn throw_out_block(seen: Report) -> Bool {
  today = calendar.look_at_clock()
  write_about(seen, book => book.throw_out_block(seen.id, today))
}

pub fn clear_batch(seen: Report) -> Bool {
  today = calendar.look_at_clock()
  write_about(seen, book => book.clear_batch(seen.id, today))
}

pub fn keep(seen: Report) {
  today = calendar.look_at_clock()
  write_about(seen, book => book.keep(seen.id, today))
}

pub fn mark_pins(seen: Report) {
  today = calendar.look_at_clock()
  write_about(seen, book => book.mark_pins(seen.id, today))
}

pub fn open_sample() {
  today = calendar.look_at_clock()
  change_saved(saved => saved.sample = sample_book(today))
}

pub fn close_sample() { change_saved(saved => saved.sample = none) }

// This has whatever another tab has saved, even if the page hasn't heard of it.
pub fn newest_own_book() -> Book {
  @store.read_again()
  @store.value.own
}

pub fn unreadable_text() -> Text? {
  @store.read_again()
  if @is_unreadable { Storage.get(:unsent, store_key) } else { none }
}

pub fn replace_own_book(book: Book) { @store.set(Saved { own: book, sample: none }) }
