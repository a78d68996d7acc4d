// The weight that's being thumbed in. It's kept as a number, so 0 is an empty display.
import ./book { max_grams }

pub type Digit = Int where 0 <= it <= 9
pub type Entry = Int where 0 <= it <= max_grams

// It's none if there's no room for another digit.
pub fn with_digit(entry: Entry, digit: Digit) -> Entry? { Entry.of(entry * 10 + digit) }

pub fn without_last_digit(entry: Entry) -> Entry { entry / 10 }

expect with_digit(0, 0) == 0 and with_digit(42, 0) == 420 and with_digit(999, 9) == 9999
expect with_digit(1000, 0) is none
expect without_last_digit(427) == 42 and without_last_digit(0) == 0
