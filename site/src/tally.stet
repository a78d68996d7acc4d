// The open book, which is saved in the browser, and what follows from it.
import json { Json }
import storage
import ./calendar
import ./rules/book { Book }
import ./rules/sample { sample_book }
import ./rules/survey { survey_of }

// While there's a sample, it's the open book, and her own is left alone.
data Saved { own: Book, sample: Book? }
Saved is Json

live store = storage.slot(
  "flush-tally",
  Saved { own: Book(), sample: sample_book(calendar.today) },
  area: :unsent,
)

pub live open_book = @store.value.sample else @store.value.own
live findings = survey_of(@open_book, calendar.today)
pub live reports = @findings.reports
pub live fresh = @findings.fresh
pub live on_shelf = @reports.filter(report => report.batch.is_on_shelf())
