// What any almanac has: the moon, and a saying for the day.
import ./rules/batch { Day }

const phase_names: List<Text> = [
  "New moon", "Waxing crescent", "First quarter", "Waxing gibbous", "Full moon", "Waning gibbous",
  "Last quarter", "Waning crescent",
]

const known_new_moon = 10_962.76  // That's the evening of January 6, 2000.
const lunar_month = 29.530588

// How far the moon is through its month at noon, from 0 to 1. It's right to within about a day.
pub fn moon_age(day: Day) -> F64 {
  months = (F64(day) + 0.5 - known_new_moon) / lunar_month
  months - months.floor()
}

pub fn moon_phase(day: Day) -> Text {
  phase_names[(moon_age(day) * 8.0).round().to_int_clamped(0, 8) % 8]
}

// The sun was eclipsed on April 8, 2024, and the moon on March 14, 2025.
expect moon_phase(19_821) == "New moon" and moon_phase(20_161) == "Full moon"

const sayings: List<Text> = [
  "A block that gives a little keeps out one that would give a lot.",
  "Pick while the rim still curls under.",
  "The shelf charges rent on idle days too.",
  "Long stems and small caps are asking for air.",
  "One green block will teach its neighbors.",
  "Pins on Monday, supper on Saturday.",
  "Trust the scale before the memory.",
  "Take the whole cluster, and leave no stump.",
  "The third flush is a guest who should be looking for his hat.",
]

pub fn saying(day: Day) -> Text { sayings[day.floor_mod(sayings.size)] }
