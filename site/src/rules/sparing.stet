// Why a batch shouldn't be cleared just now, however it stands.
import ./batch { Day }
import ./book { BatchId, Book, Tray }
import ./flush { Flush }

// A mark lasts this many days, counting the one that it's made on. Claims spell out the six days
// after that on purpose, so that they check this constant.
pub const mark_days = 7

pub type Reason = kept(through: Day) | in_pins(through: Day) | being_picked

pub data Sparing { kept_through: Day?, pins_through: Day?, is_being_picked: Bool }

// The first reason that applies.
pub fn Sparing.reason(self) -> Reason? {
  claim (result is none)
    == (@kept_through is none and @pins_through is none and not @is_being_picked)
  claim if @kept_through is some(day) { result == :kept(day) }
  claim if @kept_through is none and @pins_through is some(day) { result == :in_pins(day) }
  claim if @kept_through is none and @pins_through is none and @is_being_picked {
    result == :being_picked
  }

  if @kept_through is some(day) { return :kept(day) }
  if @pins_through is some(day) { return :in_pins(day) }
  if @is_being_picked { :being_picked } else { none }
}

// A mark spares its batch on its own day and the next six, and `through` is then the last of them.
spec fn is_week_from(marked: Day?, today: Day, through: Day?) -> Bool {
  if marked is some(day) and day <= today <= day + 6 {
    through is some(last) and last == day + 6
  } else {
    through is none
  }
}

pub fn sparing_of(book: Book, id: BatchId, flushes: [Flush], today: Day) -> Sparing {
  claim is_week_from(book.batches[id].kept, today, result.kept_through)
  claim is_week_from(book.spec_pins_marked_on(id), today, result.pins_through)
  claim result.is_being_picked == any flush in flushes {
    not flush.is_finished and any tray in book.trays {
      tray.batch == id
        and tray.flush == flush.number
        and (tray.day == today or tray.day == today - 1)
    }
  }

  Sparing {
    kept_through: in_force_through(book.batches[id].kept, today),
    pins_through: in_pins_through(book, id, today),
    is_being_picked: flushes.any(
      flush => not flush.is_finished and has_recent_tray(book.trays, id, flush.number, today)
    ),
  }
}

// The last day of a mark's week, or none unless that week includes today.
fn in_force_through(marked: Day?, today: Day) -> Day? {
  day = try marked
  if 0 <= today - day < mark_days { day + mark_days - 1 } else { none }
}

// The last day that pins spare the batch, or none if they don't today.
pub fn in_pins_through(book: Book, id: BatchId, today: Day) -> Day? {
  // Old marks stay in the book, so this saves going through the trays for each of them.
  if in_force_through(book.batches[id].pins?.day, today) is none { return none }
  in_force_through(book.pins_marked_on(id), today)
}

// The flush's last pick won't do, since that's in the future if the clock has been set back.
fn has_recent_tray(trays: [Tray], id: BatchId, number: Int, today: Day) -> Bool {
  trays.any(tray => tray.batch == id and tray.flush == number and 0 <= today - tray.day <= 1)
}

// A batch is spared just as it was, once another has been struck out.
pub proof fn moving_keeps_the_sparing(
  was: Book,
  now: Book,
  struck: BatchId,
  from: BatchId,
  to: BatchId,
  flushes: [Flush],
  today: Day,
) {
  require now.is_without(struck, was) and from < was.batches.size
  require from == if to < struck { to } else { to + 1 }
  claim if sparing_of(was, from, flushes, today) returns before
      and sparing_of(now, to, flushes, today) returns after {
    after == before
  }
}
