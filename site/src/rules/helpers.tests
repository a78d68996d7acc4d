import ./batch { BlockCount, Day, Label }
import ./book { Book }

pub fn label(blocks: BlockCount, shelved: Day = 0) -> Label {
  Label { name: "Rack of {blocks}", variety: :pearl, blocks, shelved }
}

// A book with a batch of each size, all shelved on day 0.
pub fn book_of(sizes: [BlockCount]) -> Book {
  var book = Book()
  for id, blocks in sizes { book.shelve(Label { ..label(blocks), name: "Rack {id}" }) }
  book
}
