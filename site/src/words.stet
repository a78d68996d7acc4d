// How the page writes its figures.

pub fn grams(weight: Int) -> Text { "{weight.with_commas()} g" }
pub fn blocks(count: Int) -> Text { count.with_noun("block", "blocks") }
pub fn trays(count: Int) -> Text { count.with_noun("tray", "trays") }
pub fn days(count: Int) -> Text { count.with_noun("day", "days") }

const roman_units = ["", "I", "II", "III", "IV", "V", "VI", "VII", "VIII", "IX"]

// No block gives anything like forty flushes, so X is the largest numeral that's needed.
pub fn roman(number: Int) -> Text { "X".repeat(number / 10) + roman_units[number % 10] }

expect [1, 4, 10, 19].map(roman) == ["I", "IV", "X", "XIX"]
