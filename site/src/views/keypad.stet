// The scale's display and its large keys. A keyboard works them too.
import icons { Icon }
import ../rules/entry { Digit, Entry }

pub type Key = digit(Digit) | erase | add

const digit_order: List<Digit> = [1, 2, 3, 4, 5, 6, 7, 8, 9]

pub fn key_named(name: Str) -> Key? {
  if name == "Backspace" { :erase } else { :digit(try Digit.of(try name.to_int())) }
}

pub view Keypad(entry: Entry, on.press: Key) {
  <div class="keypad">
    <output
      id="weight"
      aria-label="Tray weight"
      tabindex="-1"
      autofocus
      class.blank={entry == 0}
      on.keydown.enter.prevent={on.press(:add)}
    >
      {entry.with_commas()} <small>" g"</small>
    </output>
    <div class="keys">
      for digit in digit_order {
        <button on.click={on.press(:digit(digit))}>"{digit}"</button>
      }
      <button aria-label="Erase a digit" on.click={on.press(:erase)}>
        <Icon name={icons.delete}/>
      </button>
      <button on.click={on.press(:digit(0))}>"0"</button>
      <button class="primary" disabled={entry == 0} on.click={on.press(:add)}>"Add tray"</button>
    </div>
  </div>
}
