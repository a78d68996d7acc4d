// Scores a flush by what it gave for the shelf room that it took.
import ./batch { Batch, Day, block_days_add_up }
import ./book { BatchId, Tray }

// A flush that has gone this many days without a tray is finished, even if no other has begun.
// Claims here and in doubt.stet spell out the number on purpose, so that they check this constant.
pub const rest_days = 4

// Grams per block per day, to the tenth that the page shows.
pub type Score = Decimal(1)

// The score is the grams divided by the block-days, to the nearest tenth, and a half goes up.
pub spec fn is_quotient(score: Score, grams: Int, block_days: Int) -> Bool {
  -block_days < 2 * (score.units * block_days - 10 * grams) <= block_days
}

pub fn score_of(grams: Int, block_days: Int) -> Score {
  require grams >= 0 and block_days > 0
  claim is_quotient(result, grams, block_days)

  Score.units((20 * grams + block_days) / (2 * block_days))
}

pub data Flush {
  key number: Int,
  tray_count: Int,
  grams: Int,
  first_day: Day,  // The first day of the wait for it.
  first_pick: Day,
  ended: Day,  // The last day that it's charged for. A straggler may be picked after that.
  last_pick: Day,
  block_days: Int,
  is_first: Bool,  // That needn't be number 1, which undo may have emptied.
  is_part: Bool,   // It was already under way on the day that its batch is charged from.
  is_finished: Bool,
}

pub fn Flush.score(self) -> Score {
  claim is_quotient(result, @grams, @block_days)

  score_of(@grams, @block_days)
}

pub fn Flush.days(self) -> Int { @ended - @first_day + 1 }
pub fn Flush.idle_days(self) -> Int { max(0, @first_pick - @first_day) }

// A straggler ends the rest, though the flush stays finished.
pub fn Flush.is_resting(self, today: Day) -> Bool { today - @last_pick >= rest_days }

// Its first and last picks are the days of its earliest and latest trays, in whatever order.
spec fn spans_its_trays(flush: Flush, trays: [Tray]) -> Bool {
  opaque
  own = trays.filter(tray => tray.flush == flush.number)
  own.any(tray => tray.day == flush.first_pick)
    and own.any(tray => tray.day == flush.last_pick)
    and own.all(tray => flush.first_pick <= tray.day <= flush.last_pick)
}

// By this day, the flush had given nine-tenths of its grams, and any next tray came four or more
// days later. That's always so of the day of its last tray.
spec fn could_end_on(day: Int, own: [Tray]) -> Bool {
  given = own.filter(tray => tray.day <= day).sum(tray => tray.grams)
  10 * given >= 9 * own.sum(tray => tray.grams)
    and every tray in own { tray.day <= day or tray.day >= day + 4 }
}

spec fn is_end_of(day: Int, own: [Tray]) -> Bool {
  opaque
  own.any(tray => tray.day == day)
    and could_end_on(day, own)
    and every tray in own { tray.day >= day or not could_end_on(tray.day, own) }
}

// The day that a flush with these trays ended. Any trays after that are stragglers.
fn end_of(own: [Tray]) -> Day? {
  claim (result is none) == own.is_empty()
  claim if result is some(day) { is_end_of(day, own) and own.any(tray => tray.day == day) }

  picks = own.map(tray => tray.day)
  last_pick = try picks.max()
  prove could_end_on(last_pick, own)
  days = Set.of(picks).keys()
  prove every tray in own { days.has(tray.day) }
  days.filter(day => day < last_pick and is_spent_by(day, own)).min() else last_pick
}

fn is_spent_by(day: Day, own: [Tray]) -> Bool {
  claim result == could_end_on(day, own)

  if own.any(next => day < next.day < day + rest_days) { return false }
  to_come = own.filter(tray => tray.day > day).sum(tray => tray.grams)
  10 * to_come <= own.sum(tray => tray.grams)
}

// Whether the days of a rest have ever gone by after one of the flush's trays, without another.
fn has_ever_rested(trays: [Tray], number: Int, today: Day) -> Bool {
  own = trays.filter(tray => tray.flush == number)
  own.any(tray => {
    rested_on = tray.day + rest_days
    rested_on <= today and not own.any(next => tray.day < next.day < rested_on)
  })
}

// Works out one flush from all of its batch's trays. It's none if it has no trays of its own.
pub fn flush_of(
  batch: Batch,
  trays: [Tray],
  number: Int,
  waiting_since: Day,
  today: Day,
) -> Flush? {
  claim (result?.grams else 0) == trays.filter(tray => tray.flush == number).sum(tray => tray.grams)
  claim (result?.tray_count else 0) == trays.count(tray => tray.flush == number)

  claim (result is none) == every tray in trays { tray.flush != number }
  claim if result is some(flush) { flush.number == number and spans_its_trays(flush, trays) }
  claim if result is some(flush) {
    is_end_of(flush.ended, trays.filter(tray => tray.flush == number))
      and flush.first_pick <= flush.ended <= flush.last_pick
  }

  claim if result is some(flush) { flush.first_day == min(waiting_since + 1, flush.ended) }
  claim if result is some(flush) { flush.is_first == trays.all(tray => tray.flush >= number) }
  claim if result is some(flush) {
    flush.is_part
      == (batch.label.has_fruited_before
        and flush.is_first
        and flush.first_pick < batch.label.shelved + 4)
  }

  // It's charged for each of its days, whether or not anything was picked on it.
  claim if result is some(flush) {
    flush.block_days == batch.block_days(flush.first_day, flush.ended)
  }

  // It stays open only while it's the latest flush of a batch on the shelf, and each of its trays
  // is recent or was soon followed by another.
  claim if result is some(flush) {
    is_unbroken = every tray in trays {
      tray.flush != number
        or today < tray.day + 4
        or any next in trays { next.flush == number and tray.day < next.day < tray.day + 4 }
    }

    flush.is_finished != (number >= batch.flush and batch.cleared is none and is_unbroken)
  }

  // Whatever the dates are, there's something to divide, and something to divide it by.
  claim if result is some(flush) { flush.grams > 0 and flush.block_days > 0 }

  own = trays.filter(tray => tray.flush == number)
  picks = own.map(tray => tray.day)
  (first_pick, last_pick) = (try picks.min(), try picks.max())
  ended = try end_of(own)
  is_first = not trays.any(tray => tray.flush < number)
  had_rested = first_pick - batch.label.shelved >= rest_days

  // A flush that ends on the same day as the one before it is still charged for that day.
  first_day = min(waiting_since + 1, ended)

  Flush {
    number,
    tray_count: own.size,
    grams: own.sum(tray => tray.grams),
    first_day,
    first_pick,
    ended,
    last_pick,
    block_days: batch.block_days(first_day, ended),
    is_first,
    is_part: is_first and batch.label.has_fruited_before and not had_rested,
    is_finished: number < batch.flush
      or not batch.is_on_shelf()
      or has_ever_rested(trays, number, today),
  }
}

// The batch's flushes that have trays, oldest first.
pub fn flushes_of(batch: Batch, trays: [Tray], today: Day) -> List<Flush> {
  // No tray is left out, and none is counted twice.
  claim result.sum(flush => flush.tray_count) == trays.size
  claim result.sum(flush => flush.grams) == trays.sum(tray => tray.grams)

  // Each tray's flush is listed, just once, and as `flush_of` works it out.
  claim every tray in trays {
    any flush in result { flush.number == tray.flush }
  }

  claim every later in 0..result.size {
    every earlier in 0..later { result[earlier].number < result[later].number }
  }

  claim every at, flush in result {
    flush_of(batch, trays, flush.number, charged_through(batch, result[..at]), today) == flush
  }

  // Every day after shelving is charged, through the end of the latest flush.
  claim every latest in result {
    every day in batch.label.shelved + 1..=latest.ended {
      any flush in result { flush.first_day <= day <= flush.ended }
    }
  }

  // None is charged twice, except to a flush that would otherwise have no days.
  claim every later in 0..result.size {
    every earlier in 0..later {
      result[earlier].ended < result[later].first_day
        or result[later].first_day == result[later].ended
    }
  }

  // This steps over the numbers that have no trays, since a damaged copy may have millions.
  var flushes = List<Flush>(), done = 0
  while next_picked(trays, done) is some(number) {
    invariant flushes.sum(flush => flush.tray_count) == trays.count(tray => tray.flush <= done)
    invariant flushes.sum(flush => flush.grams)
      == trays.filter(tray => tray.flush <= done).sum(tray => tray.grams)
    invariant every tray in trays {
      tray.flush > done or any flush in flushes { flush.number == tray.flush }
    }

    invariant every flush in flushes { flush.number <= done }
    invariant every later in 0..flushes.size {
      every earlier in 0..later { flushes[earlier].number < flushes[later].number }
    }

    proof no_grams_are_stepped_over(trays, done, number)
    waiting_since = charged_through(batch, flushes)
    flushes.push(
      flush_of(batch, trays, number, waiting_since, today) else panic("the flush has a tray")
    )
    done = number
  }

  flushes
}

// The wait for a flush runs from the latest end of those before it, or else from shelving.
fn charged_through(batch: Batch, earlier: [Flush]) -> Day {
  claim if earlier.is_empty() {
    result == batch.label.shelved
  } else {
    earlier.any(flush => flush.ended == result) and earlier.all(flush => flush.ended <= result)
  }

  earlier.map(flush => flush.ended).max() else batch.label.shelved
}

fn next_picked(trays: [Tray], after: Int) -> Int? {
  trays.filter(tray => tray.flush > after).map(tray => tray.flush).min()
}

proof fn no_grams_are_stepped_over(trays: [Tray], done: Int, next: Int) {
  require done < next and every tray in trays { tray.flush <= done or tray.flush >= next }
  claim trays.filter(tray => tray.flush <= next).sum(tray => tray.grams)
    == trays.filter(tray => tray.flush <= done).sum(tray => tray.grams)
      + trays.filter(tray => tray.flush == next).sum(tray => tray.grams)
}

// From the trays to the score: its grams are spread over every block that stood on any of its days.
pub proof fn idle_days_count(batch: Batch, trays: [Tray], since: Day, today: Day, flush: Flush) {
  require flush_of(batch, trays, flush.number, since, today) == flush

  spec days = range_list(flush.first_day, flush.ended + 1)
  spec grams = trays.filter(tray => tray.flush == flush.number).sum(tray => tray.grams)
  claim if flush.score() returns score {
    is_quotient(score, grams, days.sum(day => batch.blocks_on(day)))
  }

  claim flush.days() == days.size
  claim flush.idle_days() == range_list(flush.first_day, flush.first_pick).size

  block_days_add_up(batch, flush.first_day, flush.ended)
}

// Throwing out a block changes nothing about a flush that has been picked so far.
pub proof fn spoiling_keeps_the_past(
  batch: Batch,
  trays: [Tray],
  number: Int,
  since: Day,
  today: Day,
) {
  require batch.blocks_left() > 1
  require every tray in trays { tray.day <= today }
  claim flush_of(Batch { ..batch, spoiled: batch.spoiled + [today] }, trays, number, since, today)
    == flush_of(batch, trays, number, since, today)
}

// A batch can't escape its last score by giving a little more. Neither the passing days nor the
// trays that they bring ever reopen a finished flush.
pub proof fn finished_stays_finished(
  batch: Batch,
  trays: [Tray],
  more: [Tray],
  number: Int,
  since: Day,
  later_since: Day,
  today: Day,
  later: Day,
) {
  require today <= later
  require every tray in trays { more.has(tray) }
  require every tray in more { trays.has(tray) or tray.day >= today }
  claim if flush_of(batch, trays, number, since, today)?.is_finished == true {
    flush_of(batch, more, number, later_since, later)?.is_finished == true
  }
}

pub spec fn Flush.is_finished_first(self) -> Bool { @is_first and @is_finished }

// It's all their grams over all their block-days, and none if there are no flushes to average.
pub spec fn is_average_of(average: Score?, flushes: [Flush]) -> Bool {
  score = average else return flushes.is_empty()
  not flushes.is_empty()
    and is_quotient(
      score,
      flushes.sum(flush => flush.grams),
      flushes.sum(flush => flush.block_days),
    )
}

// What a place on the shelf earns under a new block: all the finished first flushes taken together,
// so that a large batch counts for more than a small one.
pub fn fresh_average(flushes: [Flush]) -> Score? {
  claim is_average_of(result, flushes.filter(flush => flush.is_finished_first()))

  firsts = flushes.filter(flush => flush.is_first and flush.is_finished)
  if firsts.is_empty() { return none }
  score_of(firsts.sum(flush => flush.grams), firsts.sum(flush => flush.block_days))
}

// No batch is held to a standard that no fresh flush reached, or let off with one that they all
// beat.
pub proof fn average_lies_between(average: Score, flushes: [Flush], low: Score, high: Score) {
  require is_average_of(average, flushes)
  require every flush in flushes {
    low.units * flush.block_days <= 10 * flush.grams <= high.units * flush.block_days
  }

  claim low <= average <= high

  pooling_keeps_bounds(flushes, low.units, high.units)
}

proof fn pooling_keeps_bounds(flushes: [Flush], low: Int, high: Int) {
  require every flush in flushes {
    low * flush.block_days <= 10 * flush.grams <= high * flush.block_days
  }

  spec block_days = flushes.sum(flush => flush.block_days)
  claim low * block_days <= 10 * flushes.sum(flush => flush.grams) <= high * block_days

  if not flushes.is_empty() { pooling_keeps_bounds(flushes[1..], low, high) }
}

// The same trays, once their batch is at another position.
pub spec fn moved_to(id: BatchId, trays: [Tray]) -> [Tray] {
  trays.map(tray => Tray { ..tray, batch: id })
}

pub spec fn are_flushes_of(flushes: [Flush], batch: Batch, trays: [Tray], today: Day) -> Bool {
  flushes_of(batch, trays, today) returns _ and flushes == flushes_of(batch, trays, today)
}

// A batch's flushes don't depend on where it is in the book.
pub proof fn moving_keeps_the_flushes(
  batch: Batch,
  trays: [Tray],
  moved: [Tray],
  id: BatchId,
  today: Day,
  was: [Flush],
  now: [Flush],
) {
  require moved == moved_to(id, trays)
  require are_flushes_of(was, batch, trays, today) and are_flushes_of(now, batch, moved, today)
  claim now == was

  moved_flushes_agree(batch, trays, moved, id, today, was, now, min(was.size, now.size))
  prove now.size <= was.size by {
    if now.size > was.size {
      prove every flush in was { flush.number < now[was.size].number }
    }
  }

  prove now.size >= was.size by {
    if now.size < was.size {
      prove every flush in now { flush.number < was[now.size].number }
    }
  }
}

proof fn moved_flushes_agree(
  batch: Batch,
  trays: [Tray],
  moved: [Tray],
  id: BatchId,
  today: Day,
  was: [Flush],
  now: [Flush],
  count: Int,
) {
  require are_flushes_of(was, batch, trays, today) and are_flushes_of(now, batch, moved, today)
  require moved == moved_to(id, trays)
  require 0 <= count <= min(was.size, now.size)
  claim now[..count] == was[..count]
  decreases count

  if count > 0 {
    moved_flushes_agree(batch, trays, moved, id, today, was, now, count - 1)
    prove now[count - 1].number == was[count - 1].number
    since = charged_through(batch, was[..count - 1])
    moving_keeps_a_flush(batch, trays, moved, id, was[count - 1].number, since, today)
  }
}

proof fn moving_keeps_a_flush(
  batch: Batch,
  trays: [Tray],
  moved: [Tray],
  id: BatchId,
  number: Int,
  since: Day,
  today: Day,
) {
  require moved == moved_to(id, trays)
  claim flush_of(batch, moved, number, since, today) == flush_of(batch, trays, number, since, today)

  own = trays.filter(tray => tray.flush == number)
  own_moved = moved.filter(tray => tray.flush == number)
  prove own_moved == moved_to(id, own)
  prove own_moved.map(tray => tray.day) == own.map(tray => tray.day)
  prove own_moved.sum(tray => tray.grams) == own.sum(tray => tray.grams)
  moving_keeps_the_end(own, own_moved, id)
  prove has_ever_rested(moved, number, today) == has_ever_rested(trays, number, today)
  prove moved.any(tray => tray.flush < number) == trays.any(tray => tray.flush < number)
}

proof fn moving_keeps_the_end(own: [Tray], moved: [Tray], id: BatchId) {
  require moved == moved_to(id, own)
  claim end_of(moved) == end_of(own)

  prove every day: Int { could_end_on(day, moved) == could_end_on(day, own) }
}
