// A tray in the wrong flush can condemn a good batch, so she's asked when its flush is in doubt.
import ./batch { Day }
import ./book { BatchId, Book }
import ./flush { flushes_of }
import ./sparing { sparing_of }

// The batch's next tray would be the first of its flush, under four days after a tray of the last.
pub spec fn would_begin_flush_early(book: Book, id: BatchId, today: Day) -> Bool {
  own = book.trays.filter(tray => tray.batch == id)
  own.all(tray => tray.flush != book.batches[id].flush)
    and own.any(last => today <= last.day + 3 and own.all(tray => tray.flush <= last.flush))
}

// It would be the day's first in a flush that has gone four days without a tray, now or earlier.
pub spec fn would_join_finished_flush(book: Book, id: BatchId, today: Day) -> Bool {
  own = book.trays.filter(tray => tray.batch == id and tray.flush == book.batches[id].flush)
  own.all(tray => tray.day != today) and any last in own {
    last.day + 4 <= today and own.all(tray => tray.day <= last.day or tray.day >= last.day + 4)
  }
}

// Whether she has to be asked which flush the batch's next tray belongs to.
pub fn is_flush_in_doubt(book: Book, id: BatchId, today: Day) -> Bool {
  claim if would_begin_flush_early(book, id, today) { result }
  claim if would_join_finished_flush(book, id, today) { result }

  batch = book.batches[id]
  flushes = flushes_of(batch, book.trays_of(id), today)
  latest = flushes.last() else return false
  if latest.number < batch.flush { return not latest.is_resting(today) }
  latest.is_resting(today) or sparing_of(book, id, flushes, today).pins_through is not none
}
