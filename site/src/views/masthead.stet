// The almanac's title, with the date and the moon.
import locale
import time { Date }
import ../calendar
import ../lore
import ./engraving { Engraving }

pub view Masthead() {
  <header>
    <div class="title">
      <div class="plate"><Engraving/></div>
      <div>
        <p class="over">"The Oyster Grower's Almanac"</p>
        <h1>"The Flush Tally"</h1>
        <p class="under">"Being a true account of what each batch yields for its room"</p>
      </div>
      <div class="plate facing"><Engraving/></div>
    </div>
    <p class="dateline">
      <span>{locale.date(Date.from_day_number(calendar.today), :full)}</span>
      <span><Moon age={lore.moon_age(calendar.today)}/>{lore.moon_phase(calendar.today)}</span>
    </p>
  </header>
}

const full_turn = 6.283185

// The lit part lies between one rim and the edge of the shadow, which is half an ellipse.
view Moon(age: F64) {
  live edge = 8.0 * (age * full_turn).cos()

  <svg viewBox="-9 -9 18 18" class.waning={age > 0.5} aria-hidden="true">
    <circle r="8.8"/>
    <path d="M0 -8A8 8 0 0 1 0 8A{@edge.abs().to_fixed(2)} 8 0 0 {if @edge > 0.0 { 0 } else { 1 }} 0 -8"/>
  </svg>
}

pub view Tailpiece() {
  <footer>
    <svg viewBox="-60 -9 120 18" aria-hidden="true">
      for side in [1, -1] {
        <path
          transform="scale({side} 1)"
          d="M0 -5L5 0L0 5M8 0C20 -8 30 8 42 0S56 -2 58 0M20 -2q3 -7 10 -6q-2 6 -10 6M34 3q5 6 11 4q-4 -6 -11 -4"
        />
      }
    </svg>
    <p class="note">{lore.saying(calendar.today)}</p>
  </footer>
}
