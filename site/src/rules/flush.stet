// Scores a flush by what it gave for the shelf room that it took.
import ./batch { Batch, Day }
import ./book { Tray }

// A flush that has gone this many days without a tray is finished, even if no other has begun.
pub const rest_days = 4

// Grams per block per day, to the tenth that the page shows.
pub type Score = Decimal(1)

pub fn score_of(grams: Int, block_days: Int) -> Score {
  require grams >= 0 and block_days > 0

  // It's never further than half a tenth from the exact answer.
  claim 2 * (result.units * block_days - 10 * grams).abs() <= block_days

  Score.units((20 * grams + block_days) / (2 * block_days))
}

pub data Flush {
  key number: Int,
  tray_count: Int,
  grams: Int,
  first_day: Day,  // The first day of the wait for it.
  first_pick: Day,
  last_pick: Day,
  block_days: Int,
  is_finished: Bool,
}

pub fn Flush.score(self) -> Score { score_of(@grams, @block_days) }
pub fn Flush.days(self) -> Int { @last_pick - @first_day + 1 }
pub fn Flush.idle_days(self) -> Int { max(0, @first_pick - @first_day) }

// Works out one flush from all of its batch's trays. It's none if it has no trays of its own.
pub fn flush_of(batch: Batch, trays: [Tray], number: Int, today: Day) -> Flush? {
  claim (result?.grams else 0) == trays.filter(tray => tray.flush == number).sum(tray => tray.grams)
  claim (result?.tray_count else 0) == trays.count(tray => tray.flush == number)

  // Whatever the dates are, there's something to divide by.
  claim if result is some(flush) { flush.block_days > 0 }

  // No idle day goes uncharged, whether it follows the shelving or an earlier flush.
  claim if result is some(flush) {
    flush.first_day <= batch.label.shelved + 1
      or any tray in trays { tray.flush < number and flush.first_day <= tray.day + 1 }
  }

  own = trays.filter(tray => tray.flush == number)
  picks = own.map(tray => tray.day)
  (first_pick, last_pick) = (try picks.min(), try picks.max())
  earlier_picks = trays.filter(tray => tray.flush < number).map(tray => tray.day)
  waiting_since = earlier_picks.max() else batch.label.shelved

  // A flush that ends on the same day as the one before it is still charged for that day.
  first_day = min(waiting_since + 1, last_pick)

  Flush {
    number,
    tray_count: own.size,
    grams: own.sum(tray => tray.grams),
    first_day,
    first_pick,
    last_pick,
    block_days: batch.block_days(first_day, last_pick),
    is_finished: number < batch.flush or not batch.is_on_shelf() or today - last_pick >= rest_days,
  }
}

// The batch's flushes that have trays, oldest first.
pub fn flushes_of(batch: Batch, trays: [Tray], today: Day) -> List<Flush> {
  proved require every tray in trays { tray.flush <= batch.flush }

  // No tray is left out, and none is counted twice.
  claim result.sum(flush => flush.tray_count) == trays.size
  claim result.sum(flush => flush.grams) == trays.sum(tray => tray.grams)

  var flushes = List<Flush>()
  for number in 1..=batch.flush {
    invariant flushes.sum(flush => flush.tray_count) == trays.count(tray => tray.flush < number)
    invariant flushes.sum(flush => flush.grams)
      == trays.filter(tray => tray.flush < number).sum(tray => tray.grams)

    if flush_of(batch, trays, number, today) is some(flush) { flushes.push(flush) }
  }

  flushes
}

// Throwing out a block changes nothing about a flush that has been picked so far.
pub proof fn spoiling_keeps_the_past(batch: Batch, trays: [Tray], number: Int, today: Day) {
  require batch.blocks_left() > 1
  require every tray in trays { tray.day <= today }
  claim flush_of(Batch { ..batch, spoiled: batch.spoiled + [today] }, trays, number, today)
    == flush_of(batch, trays, number, today)
}

// What a place on the shelf earns under a new block: all the finished first flushes taken together,
// so that a large batch counts for more than a small one.
pub fn fresh_average(flushes: [Flush]) -> Score? {
  firsts = flushes.filter(flush => flush.number == 1 and flush.is_finished)
  if firsts.is_empty() { return none }
  score_of(firsts.sum(flush => flush.grams), firsts.sum(flush => flush.block_days))
}
