// How a batch stands today. Its last finished flush is the best guide, but that alone would let a
// batch that never fruits again keep a good score for ever.
import ./batch { Batch, Day }
import ./flush { Flush, Score, score_of }

// A new batch has this long to finish a flush before it's judged without one.
pub const grace_days = 28

pub type Basis =
  | last_flush(number: Int)
  | overdue(number: Int, days_since: Int)  // The next flush is taking longer than this one did.
  | rallying(number: Int)  // This flush is still being picked, and already scores better.
  | slow_start(days_shelved: Int)

pub data Outlook { score: Score, basis: Basis }

// It's none for a batch that's too new to judge.
pub fn outlook_of(batch: Batch, flushes: [Flush], today: Day) -> Outlook? {
  last =
    flushes.last_where(flush => flush.is_finished) else return slow_start(batch, flushes, today)
  outlook = after_flush(last, today)
  if flushes.last() is some(current)
      and not current.is_finished
      and current.score() > outlook.score {
    return Outlook { score: current.score(), basis: :rallying(current.number) }
  }

  outlook
}

fn after_flush(last: Flush, today: Day) -> Outlook {
  days_since = today - last.last_pick
  if days_since <= last.days() {
    return Outlook { score: last.score(), basis: :last_flush(last.number) }
  }

  // This is what the same weight from each block would score if it all came today.
  score = score_of(last.grams * last.days(), last.block_days * days_since)
  Outlook { score, basis: :overdue(last.number, days_since) }
}

fn slow_start(batch: Batch, flushes: [Flush], today: Day) -> Outlook? {
  days_shelved = today - batch.label.shelved
  if days_shelved <= grace_days { return none }
  block_days = batch.block_days(batch.label.shelved + 1, today)
  score = score_of(flushes.sum(flush => flush.grams), block_days)
  Outlook { score, basis: :slow_start(days_shelved) }
}

// A score as a share of the fresh average, to the nearest percent.
pub fn percent_of_fresh(score: Score, fresh: Score?) -> Int? {
  whole = (try fresh).units
  if whole <= 0 { return none }
  (200 * score.units + whole) / (2 * whole)
}

// These are percentages of the fresh average.
pub const slowing_below = 70
pub const tired_below = 40

pub table Verdict | title: Str {
  unjudged        | "New"
  earning         | "Earning"
  slowing         | "Slowing"
  tired           | "Tired"
}

pub fn verdict_for(percent: Int?) -> Verdict {
  share = percent else return :unjudged
  if share < tired_below { :tired } else if share < slowing_below { :slowing } else { :earning }
}
