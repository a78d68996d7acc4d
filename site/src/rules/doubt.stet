// A tray in the wrong flush can condemn a good batch, so she's asked when its flush is in doubt.
import ./batch { Day }
import ./book { BatchId, Book, Tray }
import ./flush { flushes_of }
import ./sparing { sparing_of }

// The batch's next tray would be the first of its flush, under four days after a tray of the last.
pub spec fn would_begin_flush_early(book: Book, id: BatchId, today: Day) -> Bool {
  own = book.trays.filter(tray => tray.batch == id)
  own.all(tray => tray.flush != book.batches[id].flush)
    and own.any(last => today <= last.day + 3 and own.all(tray => tray.flush <= last.flush))
}

// Four days have gone by after one of the flush's trays without another, now or earlier.
spec fn has_rested(own: [Tray], flush: Int, today: Day) -> Bool {
  any last in own {
    last.flush == flush and last.day + 4 <= today and every next in own {
      next.flush != flush or next.day <= last.day or next.day >= last.day + 4
    }
  }
}

// The batch's next tray would be the day's first in a flush that a rest has finished.
pub spec fn would_join_finished_flush(book: Book, id: BatchId, today: Day) -> Bool {
  own = book.trays.filter(tray => tray.batch == id)
  flush = book.batches.get(id)?.flush else return false
  has_rested(own, flush, today) and not own.any(tray => tray.flush == flush and tray.day == today)
}

// Whether she has to be asked which flush the batch's next tray belongs to.
pub fn is_flush_in_doubt(book: Book, id: BatchId, today: Day) -> Bool {
  spec is_early = would_begin_flush_early(book, id, today)
  spec is_late = would_join_finished_flush(book, id, today)
  spec is_in_pins = book.spec_pins_marked_on(id) is some(day) and day <= today <= day + 6
  spec has_trays = book.trays.any(tray => tray.batch == id and tray.flush == book.batches[id].flush)
  claim if is_early or is_late or (is_in_pins and has_trays) { result }

  // She isn't stopped at any other tray. A cleared batch takes none.
  claim if result and book.is_on_shelf(id) { is_early or is_late or (is_in_pins and has_trays) }

  batch = book.batches[id]
  trays = book.trays_of(id)
  flushes = flushes_of(batch, trays, today)
  latest = flushes.last() else return false

  // The latest flush has the batch's last tray, and is the current one unless that's empty.
  prove trays.all(tray => tray.flush <= latest.number)
  prove trays.any(tray => tray.flush == latest.number and tray.day == latest.last_pick)
  prove trays.all(tray => tray.flush != latest.number or tray.day <= latest.last_pick)
  prove has_trays == (latest.number == batch.flush)
  prove is_early == (not has_trays and not latest.is_resting(today))
  if latest.number < batch.flush { return not latest.is_resting(today) }

  was_picked_today = trays.any(tray => tray.flush == latest.number and tray.day == today)
  prove if book.is_on_shelf(id) { latest.is_finished == has_rested(trays, batch.flush, today) }
  if latest.is_finished and not was_picked_today { return true }
  sparing_of(book, id, flushes, today).pins_through is not none
}
