// Keeps track of a batch while the book changes, since striking one out moves all the later ones.
import ./batch { Label }
import ./book { BatchId, Book }

// A batch's position, and the labels that the book had at the time.
pub type Bookmark { id: BatchId, labels: List<Label> }
  claim @id < @labels.size

pub fn Bookmark.new(book: Book, id: BatchId) -> Bookmark {
  require id < book.batches.size

  Bookmark { id, labels: book.batches.map(batch => batch.label) }
}

// Where the batch is now, or none if it has gone.
pub fn Bookmark.find_in(self, book: Book) -> BatchId? {
  label = @labels[@id]
  if book.batches.get(@id)?.label == label or @is_only_corrected_in(book) { return @id }
  book.batches[..min(@id, book.batches.size)].find_last_where(batch => batch.label == label)
}

// If nothing else has moved, a different label in its place is a correction of its own.
fn Bookmark.is_only_corrected_in(self, book: Book) -> Bool {
  if book.batches.size < @labels.size { return false }
  for id, label in @labels {
    if id != @id and book.batches[id].label != label { return false }
  }

  true
}

// After a strike, a bookmark finds its own batch or none, if no other had just the same label.
pub proof fn follows_its_batch(was: Book, now: Book, struck: BatchId, id: BatchId) {
  require now.is_without(struck, was) and id < was.batches.size
  require every other, batch in was.batches { other == id or batch.label != was.batches[id].label }

  spec found = Bookmark(was, id).find_in(now)
  claim if id == struck {
    found is none
  } else {
    found == if id < struck { id } else { id - 1 }
  }
}
