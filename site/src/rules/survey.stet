// Everything that the page says about the batches, worked out from the book for one day.
import ./batch { Batch, Day }
import ./book { BatchId, Book }
import ./due { days_until_due }
import ./flush {
  Flush, Score, are_flushes_of, flushes_of, fresh_average, is_average_of, moved_to,
  moving_keeps_the_flushes,
}
import ./outlook { Outlook, Verdict, outlook_of, percent_of_fresh, verdict_for }
import ./sparing { Sparing, moving_keeps_the_sparing, sparing_of }

pub data Report {
  key id: BatchId,
  batch: Batch,
  flushes: List<Flush>,
  grams_today: Int,
  outlook: Outlook?,
  sparing: Sparing,
  due_in: Int?,  // The days until its next flush.
}

pub fn Report.grams(self) -> Int { @flushes.sum(flush => flush.grams) }

pub fn Report.percent(self, fresh: Score?) -> Int? {
  claim if @outlook is some(outlook) {
    result == percent_of_fresh(outlook.score, fresh)
  } else {
    result is none
  }

  percent_of_fresh(try @outlook?.score, fresh)
}

pub fn Report.verdict(self, fresh: Score?) -> Verdict {
  claim if @outlook is some(outlook) and percent_of_fresh(outlook.score, fresh) is some(share) {
    result != :unjudged
      and (result == :tired) == (share < 40)
      and (result == :earning) == (share >= 70)
  } else {
    result == :unjudged
  }

  verdict_for(@percent(fresh))
}

// The flush that the next tray would join, if it has any trays yet.
pub fn Report.current_flush(self) -> Flush? {
  @flushes.last_where(flush => flush.number == @batch.flush)
}

pub data Survey { reports: List<Report>, fresh: Score? }

spec fn trays_in(report: Report) -> Int { report.flushes.sum(flush => flush.tray_count) }

// The report is worked out from its own batch and that batch's trays, as they are today.
spec fn is_true_to(report: Report, book: Book, today: Day) -> Bool {
  opaque
  own = book.trays.filter(tray => tray.batch == report.id)
  book.batches.get(report.id) == report.batch
    and are_flushes_of(report.flushes, report.batch, own, today)
    and report.outlook == outlook_of(report.batch, report.flushes, today)
    and sparing_of(book, report.id, report.flushes, today) returns _
    and report.sparing == sparing_of(book, report.id, report.flushes, today)
    and report.due_in == days_until_due(report.flushes, today)
}

spec fn fresh_flushes(reports: [Report]) -> [Flush] {
  reports
    .filter(report => not report.batch.label.has_fruited_before)
    .flat_map(report => report.flushes)
    .filter(flush => flush.is_finished_first())
}

pub fn survey_of(book: Book, today: Day) -> Survey {
  // Between them, the flushes of all the batches hold as many trays as were entered.
  claim result.reports.sum(report => trays_in(report)) == book.trays.size

  // The batches' totals for the day add up to the day's total.
  claim result.reports.sum(report => report.grams_today) == book.total_on(today)

  // Each batch has a report, in the book's order.
  claim result.reports.size == book.batches.size
  claim every id, report in result.reports { report.id == id and is_true_to(report, book, today) }

  // The fresh average takes in every batch that began in this book, cleared or not.
  claim is_average_of(result.fresh, fresh_flushes(result.reports))

  spec todays = book.trays.filter(tray => tray.day == today)
  var reports = List<Report>()
  for id in 0..book.batches.size {
    invariant reports.sum(report => trays_in(report)) == book.trays.count(tray => tray.batch < id)
    invariant reports.sum(report => report.grams_today)
      == todays.filter(tray => tray.batch < id).sum(tray => tray.grams)

    reports.push(report_on(book, id, today))
  }

  begun_fresh = reports.filter(report => not report.batch.label.has_fruited_before)
  fresh = fresh_average(begun_fresh.flat_map(report => report.flushes))
  Survey { reports, fresh }
}

fn report_on(book: Book, id: BatchId, today: Day) -> Report {
  spec own = book.trays.filter(tray => tray.batch == id)
  claim result.id == id and is_true_to(result, book, today)
  claim trays_in(result) == book.trays.count(tray => tray.batch == id)
  claim result.flushes.sum(flush => flush.grams) == own.sum(tray => tray.grams)
  claim result.grams_today == own.filter(tray => tray.day == today).sum(tray => tray.grams)

  batch = book.batches[id]
  trays = book.trays_of(id)
  flushes = flushes_of(batch, trays, today)
  grams_today = trays.filter(tray => tray.day == today).sum(tray => tray.grams)
  Report {
    id,
    batch,
    outlook: outlook_of(batch, flushes, today),
    flushes,
    grams_today,
    sparing: sparing_of(book, id, flushes, today),
    due_in: days_until_due(flushes, today),
  }
}

spec fn differs_only_in_marks(one: Batch, other: Batch) -> Bool {
  other == Batch { ..one, kept: other.kept, pins: other.pins }
}

// Pins and keeping change no flush, score or average.
pub proof fn marks_change_no_figure(
  plain: Book,
  marked: Book,
  today: Day,
  before: Survey,
  after: Survey,
) {
  require marked.trays == plain.trays and marked.batches.size == plain.batches.size
  require every id, batch in plain.batches { differs_only_in_marks(batch, marked.batches[id]) }
  require before == survey_of(plain, today) and after == survey_of(marked, today)
  claim every id, report in before.reports {
    after.reports[id].flushes == report.flushes and after.reports[id].outlook == report.outlook
  }

  claim after.fresh == before.fresh

  pools_the_same_flushes(before.reports, after.reports)
}

proof fn pools_the_same_flushes(before: [Report], after: [Report]) {
  require after.size == before.size
  require every id, report in before {
    after[id].flushes == report.flushes and after[id].batch.label == report.batch.label
  }

  claim fresh_flushes(after) == fresh_flushes(before)

  if not before.is_empty() { pools_the_same_flushes(before[1..], after[1..]) }
}

spec fn says_the_same(one: Report, other: Report) -> Bool {
  one.batch == other.batch
    and one.flushes == other.flushes
    and one.outlook == other.outlook
    and one.sparing == other.sparing
    and one.due_in == other.due_in
}

// Striking out a batch leaves every other's label, flushes, scores and marks as they were, and the
// fresh average too.
pub proof fn striking_changes_no_other_batch(
  was: Book,
  now: Book,
  struck: BatchId,
  today: Day,
  before: Survey,
  after: Survey,
) {
  require now.is_without(struck, was)
  require before == survey_of(was, today) and after == survey_of(now, today)

  spec others = before.reports[..struck] + before.reports[struck + 1..]
  claim after.reports.size == others.size
  claim every id, report in after.reports { says_the_same(report, others[id]) }
  claim after.fresh == before.fresh

  prove every id, report in after.reports { says_the_same(report, others[id]) } by {
    moving_keeps_the_report(
      was,
      now,
      struck,
      today,
      before.reports[if id < struck { id } else { id + 1 }],
      report,
    )
  }

  pools_the_same_flushes(others, after.reports)
  prove before.reports[struck].flushes.is_empty()
  prove before.reports
    == before.reports[..struck] + [before.reports[struck]] + before.reports[struck + 1..]
  prove fresh_flushes(others) == fresh_flushes(before.reports)
}

proof fn moving_keeps_the_report(
  was: Book,
  now: Book,
  struck: BatchId,
  today: Day,
  before: Report,
  after: Report,
) {
  require now.is_without(struck, was)
  require is_true_to(before, was, today) and is_true_to(after, now, today)
  require before.id == if after.id < struck { after.id } else { after.id + 1 }
  claim says_the_same(after, before)

  trays = was.trays.filter(tray => tray.batch == before.id)
  moved = now.trays.filter(tray => tray.batch == after.id)
  prove after.batch == before.batch
  prove moved == moved_to(after.id, trays)
  moving_keeps_the_flushes(
    before.batch, trays, moved, after.id, today, before.flushes, after.flushes,
  )
  moving_keeps_the_sparing(was, now, struck, before.id, after.id, before.flushes, today)
}
