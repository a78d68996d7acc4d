// The day's total.
import ../tally
import ../words

pub view DayTotal() {
  <p class="day-total">
    <strong>{words.grams(tally.total_today)}</strong>
    " picked today in {words.trays(tally.trays_today.size)}"
  </p>
}
