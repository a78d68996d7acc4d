// When to expect a batch's next flush.
import ./batch { Day }
import ./flush { Flush }

// A flush that's this near may already be showing pins. The claim spells out the number on
// purpose, so that it checks this constant.
pub const pins_show_days = 3

// It's below 0 if the flush is late, and none if there's no whole wait to go by.
pub fn days_until_due(flushes: [Flush], today: Day) -> Int? {
  claim if flushes.last() is some(latest) and latest.is_finished and not latest.is_part {
    result is some(days)
      and today + days == latest.ended + max(0, latest.first_pick - latest.first_day) + 1
  } else {
    result is none
  }

  latest = try flushes.last()
  if not latest.is_finished or latest.is_part { return none }
  latest.ended - today + latest.idle_days() + 1
}

pub fn may_show_pins(due_in: Int?) -> Bool {
  claim result == (due_in is some(days) and days <= 3)

  due_in is some(days) and days <= pins_show_days
}
