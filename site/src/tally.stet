// The open book, which is saved in the browser, and what follows from it.
import json { Json }
import storage
import widgets/toasts
import ./calendar
import ./rules/batch { Label }
import ./rules/book { BatchId, Book, Grams, PlaceCount, Refusal, Tray }
import ./rules/clearing { plan_for, weakest_first }
import ./rules/sample { sample_book }
import ./rules/survey { survey_of }
import ./words

// While there's a sample, it's the open book, and her own is left alone.
data Saved { own: Book, sample: Book? }
Saved is Json

live store = storage.slot(
  "flush-tally",
  Saved { own: Book(), sample: sample_book(calendar.today) },
  area: :unsent,
)

pub live is_unreadable = @store.is_unreadable
pub live has_save_failed = @store.has_failed
pub live is_sample = @store.value.sample is not none
pub live is_own_book_blank = @store.value.own.batches.is_empty()
pub live own_tray_count = @store.value.own.trays.size

pub live open_book = @store.value.sample else @store.value.own
live findings = survey_of(@open_book, calendar.today)
pub live reports = @findings.reports
pub live fresh = @findings.fresh
pub live on_shelf = @reports.filter(report => report.batch.is_on_shelf())
pub live trays_today = @open_book.trays.filter(tray => tray.day == calendar.today)
pub live total_today = @open_book.total_on(calendar.today)
pub live ranked = weakest_first(@findings)
pub live plan = plan_for(@ranked, @open_book.arriving - @open_book.empty_places())

pub fn is_to_be_cleared(id: BatchId) -> Bool { @plan.to_clear.any(candidate => candidate.id == id) }
pub fn name_of(id: BatchId) -> Text { @open_book.batches[id].label.name }

// Changes the newest saved copy of the book. If its rules refuse, this says why and returns false.
fn write(change: pure fn(edit Book) fails Refusal) -> ignorable Bool {
  @store.change(saved => {
    if edit saved.sample is some(sample) { change(edit sample) } else { change(edit saved.own) }
  }) catch refusal {
    toasts.show(words.explain(refusal), kind: :error)
    return false
  }

  true
}

pub fn add_tray(id: BatchId, grams: Grams) -> Bool {
  today = calendar.look_at_clock()
  write(book => book.add_tray(id, grams, today))
}

pub fn undo(named: Tray) -> Bool { write(book => book.undo_named(named)) }
pub fn begin_flush(id: BatchId) { write(book => book.begin_flush(id)) }
pub fn unmark_flush(id: BatchId) { write(book => book.unmark_flush(id)) }
pub fn put_block_back(id: BatchId) { write(book => book.put_block_back(id)) }
pub fn put_batch_back(id: BatchId) { write(book => book.put_batch_back(id)) }
pub fn set_arriving(count: PlaceCount) { write(book => book.set_arriving(count)) }
pub fn set_empty_places(count: PlaceCount) { write(book => book.set_empty_places(count)) }
pub fn relabel(id: BatchId, label: Label) -> Bool { write(book => book.relabel(id, label)) }

pub fn shelve(label: Label) -> Bool {
  write(book => { _ = book.shelve(label) })
}

pub fn throw_out_block(id: BatchId) -> Bool {
  today = calendar.look_at_clock()
  write(book => book.throw_out_block(id, today))
}

pub fn clear_batch(id: BatchId) -> Bool {
  today = calendar.look_at_clock()
  write(book => book.clear_batch(id, today))
}

pub fn open_sample() {
  today = calendar.look_at_clock()
  @store.change(saved => saved.sample = sample_book(today))
}

pub fn close_sample() { @store.change(saved => saved.sample = none) }

// This has whatever another tab has saved, even if the page hasn't heard of it.
pub fn newest_own_book() -> Book {
  @store.read_again()
  @store.value.own
}

pub fn replace_own_book(book: Book) { @store.set(Saved { own: book, sample: none }) }
