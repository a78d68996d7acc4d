// A book as a file, to keep somewhere safer than a phone.
import json { Json }
import ./book { Book }

// The field is required, so some other program's JSON can't pass for an empty book.
data Backup { flush_tally: Book }
Backup is Json { is_saved = true }

pub fn write_backup(book: Book) -> Text { json.encode(Backup { flush_tally: book }) }

pub fn read_backup(text: Str) -> Book? { json.try_decode<Backup>(text)?.flush_tally }

// A copy loses nothing, such as a spoiled block's days or the order that undo relies on.
pub proof fn a_copy_reads_back(book: Book) { claim read_backup(write_backup(book)) == book }
