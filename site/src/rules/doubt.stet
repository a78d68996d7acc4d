// A tray in the wrong flush can condemn a good batch, so she's asked when its flush is in doubt.
import ./batch { Day }
import ./book { BatchId, Book }

// The batch's next tray would be the first of its flush, under four days after a tray of the last.
pub spec fn would_begin_flush_early(book: Book, id: BatchId, today: Day) -> Bool {
  own = book.trays.filter(tray => tray.batch == id)
  own.all(tray => tray.flush != book.batches[id].flush)
    and own.any(last => today <= last.day + 3 and own.all(tray => tray.flush <= last.flush))
}
