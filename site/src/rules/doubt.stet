// A tray in the wrong flush can condemn a good batch, so she's asked when its flush is in doubt.
// The claims spell out their days on purpose, so that they check `rest_days` and `mark_days`.
import ./batch { Day, FlushNumber }
import ./book { BatchId, Book, Tray }
import ./flush { flushes_of }
import ./sparing { in_pins_through }

// "Has a new flush begun?", as it stands for a batch's next tray.
pub type Question {
  pub readonly is_needed: Bool,  // One that's already open stays open, even if it no longer is.
  pub readonly last_pick: Day,
  pub readonly is_in_pins: Bool,
  last_flush: FlushNumber,     // The latest that has trays.
  marked_flush: FlushNumber?,  // A later one that she has marked, which is still empty.
}

// The flush that an answer puts the tray in.
pub data Answer { flush: FlushNumber, is_suggested: Bool }

// A tray that comes just after a flush was marked is most likely one that she missed.
pub fn Question.no(self) -> Answer {
  Answer { flush: @last_flush, is_suggested: @marked_flush is not none }
}

// One that comes after a rest, or in pins, most likely begins a flush that she forgot to mark.
pub fn Question.yes(self) -> Answer {
  Answer { flush: @marked_flush else (@last_flush + 1), is_suggested: @marked_flush is none }
}

// The batch's next tray would be the first of its flush, under four days after a tray of the last.
pub spec fn would_begin_flush_early(book: Book, id: BatchId, today: Day) -> Bool {
  own = book.trays.filter(tray => tray.batch == id)
  own.all(tray => tray.flush != book.batches[id].flush)
    and own.any(last => today <= last.day + 3 and own.all(tray => tray.flush <= last.flush))
}

// Four days have gone by after one of the flush's trays without another, now or earlier.
spec fn has_rested(own: [Tray], flush: Int, today: Day) -> Bool {
  any last in own {
    last.flush == flush and last.day + 4 <= today and every next in own {
      next.flush != flush or next.day <= last.day or next.day >= last.day + 4
    }
  }
}

// The batch's next tray would be the day's first in a flush that a rest has finished.
pub spec fn would_join_finished_flush(book: Book, id: BatchId, today: Day) -> Bool {
  own = book.trays.filter(tray => tray.batch == id)
  flush = book.batches.get(id)?.flush else return false
  has_rested(own, flush, today) and not own.any(tray => tray.flush == flush and tray.day == today)
}

// It's none if the batch has no trays, since there's then only one flush that it could be.
pub fn question_for(book: Book, id: BatchId, today: Day) -> Question? {
  spec is_early = would_begin_flush_early(book, id, today)
  spec is_late = would_join_finished_flush(book, id, today)
  spec is_in_pins = book.spec_pins_marked_on(id) is some(day) and day <= today <= day + 6
  spec has_trays = book.trays.any(tray => tray.batch == id and tray.flush == book.batches[id].flush)
  claim if is_early or is_late or (is_in_pins and has_trays) { result?.is_needed == true }

  // She isn't stopped at any other tray. A cleared batch takes none.
  claim if result?.is_needed == true and book.is_on_shelf(id) {
    is_early or is_late or (is_in_pins and has_trays)
  }

  // No is the latest flush with trays, and Yes is an empty one after it: the one that she has
  // marked, if there is one. No is suggested just if there is, and Yes otherwise.
  spec own = book.trays.filter(tray => tray.batch == id)
  claim (result is none) == own.is_empty()
  claim if result is some(question) {
    own.any(tray => tray.flush == question.no().flush)
      and own.all(tray => tray.flush <= question.no().flush)
      and question.yes().flush == book.batches[id].flush + (if has_trays { 1 } else { 0 })
      and question.no().is_suggested == not has_trays
      and question.yes().is_suggested == has_trays
  }

  batch = book.batches[id]
  trays = book.trays_of(id)
  latest = try flushes_of(batch, trays, today).last()

  // The latest flush has the batch's last tray, and is the current one unless that's empty.
  prove trays.all(tray => tray.flush <= latest.number)
  prove trays.any(tray => tray.flush == latest.number and tray.day == latest.last_pick)
  prove trays.all(tray => tray.flush != latest.number or tray.day <= latest.last_pick)
  prove has_trays == (latest.number == batch.flush)
  prove is_early == (not has_trays and not latest.is_resting(today))
  prove if has_trays and book.is_on_shelf(id) {
    latest.is_finished == has_rested(trays, batch.flush, today)
  }

  is_marked = latest.number < batch.flush
  has_pins = in_pins_through(book, id, today) is not none
  is_needed = if is_marked {
    not latest.is_resting(today)
  } else {
    has_pins or (latest.is_finished and not was_picked_on(today, trays, latest.number))
  }

  Question {
    is_needed,
    last_pick: latest.last_pick,
    is_in_pins: has_pins,
    last_flush: latest.number,
    marked_flush: if is_marked { batch.flush } else { none },
  }
}

fn was_picked_on(day: Day, trays: [Tray], flush: Int) -> Bool {
  trays.any(tray => tray.flush == flush and tray.day == day)
}
