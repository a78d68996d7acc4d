// How the page writes its figures.
import locale
import time
import ./rules/batch { Day }
import ./rules/book { Refusal }
import ./rules/sparing { Reason }

pub fn grams(weight: Int) -> Text { "{weight.with_commas()} g" }
pub fn blocks(count: Int) -> Text { count.with_noun("block", "blocks") }
pub fn trays(count: Int) -> Text { count.with_noun("tray", "trays") }
pub fn places(count: Int) -> Text { count.with_noun("place", "places") }
pub fn days(count: Int) -> Text { count.with_noun("day", "days") }
pub fn date(day: Day) -> Text { locale.date(time.Date.from_day_number(day), :month_and_day) }

const roman_units = ["", "I", "II", "III", "IV", "V", "VI", "VII", "VIII", "IX"]

// No block gives anything like forty flushes, so from there on it's plain figures.
pub fn roman(number: Int) -> Text {
  if number < 40 { "X".repeat(number / 10) + roman_units[number % 10] } else { "{number}" }
}

expect [1, 4, 10, 19, 40].map(roman) == ["I", "IV", "X", "XIX", "40"]

// These follow "It is".
pub table spared(reason: Reason) -> Str {
  :kept(_)      => "kept"
  :in_pins(_)   => "in pins"
  :being_picked => "being picked"
}

pub fn spared_through(reason: Reason) -> Text {
  match reason {
    :kept(day) | :in_pins(day) => "{spared(reason)} through {date(day)}"
    :being_picked => spared(reason)
  }
}

pub table explain(refusal: Refusal) -> Str {
  :not_on_shelf       => "That batch is no longer on the shelves."
  :flush_is_empty     => "This flush has no trays yet."
  :flush_is_not_new   => "That flush already has trays."
  :last_block         => "That is the last block, so clear the batch instead."
  :too_few_blocks     => "It has to have more blocks than you have thrown out."
  :shelved_too_late   => "It was already picked, or had lost a block, before that day."
  :name_is_taken      => "Another batch on the shelves has that name."
  :has_trays          => "It can't be struck out while it has trays. Undo them, or clear it."
  :has_spoiled_blocks => "It can't be struck out until its spoiled blocks are put back."
  :not_last_tray      => "The last tray has changed, so nothing was removed."
  :out_of_date        => "The book was changed in another tab, so nothing was written."
  :unreadable         => "Nothing can be written while your saved book can't be read."
}
