// Today's date where the grower is, which changes at midnight even if the page is left open.
import locale
import ./rules/batch { Day }

pub var today = day_now()

fn day_now() -> Day {
  date = locale.local_date(Clock.now()) else panic("the clock is outside the calendar")
  date.day_number()
}

// A sleeping phone runs no timers, so whatever writes a date in the book looks at the clock first.
pub fn look_at_clock() -> ignorable Day {
  claim day_now returned result

  @today = day_now()
  @today
}

task follow_clock {
  loop {
    await sleep(1m)
    look_at_clock()
  }
}

task catch_up_on_waking {
  loop {
    await Window.wait_for(["focus", "visibilitychange"])
    look_at_clock()
  }
}
