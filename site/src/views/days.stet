// Four weeks of daily totals, and the trays that make up any one of them.
import icons { Icon }
import ../calendar
import ../rules/batch { Day }
import ../tally
import ../words

const days_charted = 28

pub view Days() {
  var days_back = 0
  live chosen = calendar.today - @days_back

  // The chart turns back four weeks at a time, to keep the chosen day in it.
  live last_charted = calendar.today - @days_back / days_charted * days_charted
  live has_earlier = tally.open_book.trays.any(tray => tray.day < @chosen)

  <section>
    <h2>"Day by Day"</h2>
    <Chart last={@last_charted} chosen={@chosen} on.choose={@days_back = calendar.today - value}/>
    <div class="turner">
      <button aria-label="Day before" disabled={not @has_earlier} on.click={@days_back += 1}>
        <Icon name={icons.chevron_left}/>
      </button>
      <h3 aria-live="polite">
        "{words.date(@chosen)}: {words.grams(tally.open_book.total_on(@chosen))}"
      </h3>
      <button aria-label="Day after" disabled={@days_back == 0} on.click={@days_back -= 1}>
        <Icon name={icons.chevron_right}/>
      </button>
    </div>
    <TraysOn day={@chosen}/>
  </section>
}

// A keyboard or a screen reader gets the same figures from the buttons under the chart.
view Chart(last: Day, chosen: Day, on.choose: Day) {
  live first = last - days_charted + 1
  live totals = List.filled_by(days_charted, at => tally.open_book.total_on(@first + at))
  live most = @totals.max() else 0

  <figure>
    <div class="chart" aria-hidden="true">
      for at, total in @totals key at {
        <div
          role="presentation"
          class="column"
          class.chosen={@first + at == chosen}
          on.click={on.choose(@first + at)}
        >
          if total > 0 {
            <div class="stalk" style.height="{total * 100 / @most}%"></div>
          }
        </div>
      }
    </div>
    <figcaption>
      <span>{words.date(@first)}</span>
      if @most > 0 { <span>"The tallest is {words.grams(@most)}"</span> }
      <span>{words.date(last)}</span>
    </figcaption>
  </figure>
}

view TraysOn(day: Day) {
  live trays = tally.open_book.trays.filter(tray => tray.day == day)

  if @trays.is_empty() { <p class="note">"Nothing was picked."</p> }
  <ol class="trays">
    for at, tray in @trays key at {
      <li>
        <span>"{tally.name_of(tray.batch)}, " <i>"flush {words.roman(tray.flush)}"</i></span>
        <b>" {words.grams(tray.grams)}"</b>
      </li>
    }
  </ol>
}
