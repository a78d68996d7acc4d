// How a batch stands today. Its last finished flush is the best guide, but that alone would let a
// batch that never fruits again keep a good score for ever.
import ./batch { Batch, Day }
import ./book { Tray }
import ./flush { Flush, Score, flushes_of, is_quotient, score_of }

// A new batch has this long to finish a flush before it's judged without one. Claims spell out this
// number and the next on purpose, so that they check the constants.
pub const grace_days = 28

// Even then, a flush that's under way has this long from its first tray.
pub const cropping_days = 7

pub type Basis =
  | last_flush(number: Int)
  | overdue(number: Int, days_since: Int)  // The next flush is taking longer than this one did.
  | rallying(number: Int)  // This flush is still being picked, and already scores better.
  | slow_start(days_shelved: Int)

pub data Outlook { score: Score, basis: Basis }

// Part of a flush is nothing to go by, even when it's finished.
spec fn is_guide(flush: Flush) -> Bool { flush.is_finished and not flush.is_part }

spec fn is_last_guide(flushes: [Flush], at: Int) -> Bool {
  0 <= at < flushes.size
    and is_guide(flushes[at])
    and every later in at + 1..flushes.size { not is_guide(flushes[later]) }
}

// It's none for a batch that's too new to judge.
pub fn outlook_of(batch: Batch, flushes: [Flush], today: Day) -> Outlook? {
  spec has_guide = flushes.any(flush => is_guide(flush))
  spec is_cropping = flushes.any(flush => not flush.is_finished and today < flush.first_pick + 7)
  claim (result is none) == (not has_guide and (is_cropping or today <= batch.label.shelved + 28))
  claim if not has_guide and not is_cropping { result == slow_start(batch, flushes, today) }

  // A flush that's being picked takes over from the last finished one just when it's better.
  claim every at in 0..flushes.size {
    if is_last_guide(flushes, at) {
      resting = after_flush(flushes[at], today)
      newest = flushes[flushes.size - 1]
      if not newest.is_finished and newest.score() > resting.score {
        result == Outlook { score: newest.score(), basis: :rallying(newest.number) }
      } else {
        result == resting
      }
    }
  }

  last = flushes.last_where(flush => flush.is_finished and not flush.is_part) else {
    if flushes.any(flush => has_just_begun(flush, today)) { return none }
    return slow_start(batch, flushes, today)
  }

  outlook = after_flush(last, today)
  if flushes.last() is some(current)
      and not current.is_finished
      and current.score() > outlook.score {
    return Outlook { score: current.score(), basis: :rallying(current.number) }
  }

  outlook
}

fn has_just_begun(flush: Flush, today: Day) -> Bool {
  not flush.is_finished and today - flush.first_pick < cropping_days
}

// However long a batch has kept her waiting, it isn't condemned on its first mornings' trays.
pub proof fn a_first_crop_is_spared(batch: Batch, trays: [Tray], today: Day) {
  require batch.cleared is none and not trays.is_empty()
  require every tray in trays { tray.flush == batch.flush and tray.day >= today - 3 }
  claim if flushes_of(batch, trays, today) returns flushes {
    if outlook_of(batch, flushes, today) returns outlook { outlook is none }
  }
}

// The wait for a flush that was already under way isn't in the book. So whatever that flush scores,
// it can't make its batch look fresh, since its grams are spread over more than four weeks first.
pub proof fn a_part_is_no_guide(batch: Batch, trays: [Tray], number: Int, today: Day) {
  require batch.label.has_fruited_before
  require every tray in trays { tray.flush == number }
  require any tray in trays { tray.day < batch.label.shelved + 4 }
  claim if flushes_of(batch, trays, today) returns flushes {
    if outlook_of(batch, flushes, today) returns some(outlook) {
      outlook.basis is :slow_start(days) and days > 28
    }
  }
}

fn after_flush(last: Flush, today: Day) -> Outlook {
  spec took = last.ended - last.first_day + 1
  spec waited = today - last.ended
  claim if waited <= took {
    is_quotient(result.score, last.grams, last.block_days)
      and result.basis == :last_flush(last.number)
  } else {
    is_quotient(result.score, last.grams * took, last.block_days * waited)
      and result.basis is :overdue(number, days)
      and number == last.number
      and days == waited
  }

  days_since = today - last.ended
  if days_since <= last.days() {
    return Outlook { score: last.score(), basis: :last_flush(last.number) }
  }

  // This is what the same weight from each block would score if it all came today.
  score = score_of(last.grams * last.days(), last.block_days * days_since)
  Outlook { score, basis: :overdue(last.number, days_since) }
}

// A tired batch can't climb out of the way by giving nothing.
pub proof fn waiting_never_helps(last: Flush, today: Day, later: Day) {
  require last.grams > 0 and last.block_days > 0 and last.first_day <= last.ended
  require today <= later
  claim if after_flush(last, today) returns now {
    if after_flush(last, later) returns then { then.score <= now.score }
  }
}

fn slow_start(batch: Batch, flushes: [Flush], today: Day) -> Outlook? {
  claim (result is none) == (today <= batch.label.shelved + 28)

  // All that it has given is spread over all the room that it has taken.
  claim if result is some(outlook) {
    grams = flushes.sum(flush => flush.grams)
    is_quotient(outlook.score, grams, batch.block_days(batch.label.shelved + 1, today))
      and outlook.basis is :slow_start(days)
      and batch.label.shelved + days == today
  }

  days_shelved = today - batch.label.shelved
  if days_shelved <= grace_days { return none }
  block_days = batch.block_days(batch.label.shelved + 1, today)
  score = score_of(flushes.sum(flush => flush.grams), block_days)
  Outlook { score, basis: :slow_start(days_shelved) }
}

// A score as a share of the fresh average, to the nearest percent.
pub fn percent_of_fresh(score: Score, fresh: Score?) -> Int? {
  claim (result is none) == ((fresh?.units else 0) <= 0)
  claim if result is some(percent) and fresh is some(average) {
    -average.units < 2 * (percent * average.units - 100 * score.units) <= average.units
  }

  whole = (try fresh).units
  if whole <= 0 { return none }
  (200 * score.units + whole).floor_div(2 * whole)
}

// These are percentages of the fresh average. Claims spell them out on purpose, to check them.
pub const slowing_below = 70
pub const tired_below = 40

pub table Verdict | title: Str {
  unjudged        | "Unranked"
  earning         | "Earning"
  slowing         | "Slowing"
  tired           | "Tired"
}

pub fn verdict_for(percent: Int?) -> Verdict {
  claim (result == :unjudged) == (percent is none)
  claim (result == :tired) == (percent is some(low) and low < 40)
  claim (result == :earning) == (percent is some(high) and high >= 70)

  share = percent else return :unjudged
  if share < tired_below { :tired } else if share < slowing_below { :slowing } else { :earning }
}
