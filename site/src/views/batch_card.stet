// A batch's entry in the almanac, with a row of caps for each flush.
import ../calendar
import ../rules/batch { Variety }
import ../rules/flush { Flush }
import ../rules/survey { Report }
import ../tally
import ../words
import ./caps { CapRow }

pub view BatchCard(report: Report, on.open) {
  live label = report.batch.label

  <li class="batch">
    <header>
      <div>
        <h3>{@label.name}</h3>
        <p class="about">
          "{@label.variety.title} · {words.blocks(report.batch.blocks_left())} · "
          "day {max(0, calendar.today - @label.shelved)}"
        </p>
      </div>
      <Stamp report={report} is_next={tally.is_to_be_cleared(report.id)}/>
    </header>
    <SparedNote report={report}/>
    for flush in report.flushes {
      <FlushRow number={flush.number} flush={flush} variety={@label.variety}/>
    }
    if report.current_flush() is none {
      <FlushRow number={report.batch.flush} flush={none} variety={@label.variety}/>
    }
    if @label.has_fruited_before {
      <p class="older">"Its earlier flushes are not in this book"</p>
    }
    if not report.batch.spoiled.is_empty() {
      <p class="spoiled">"{report.batch.spoiled.size} of its {@label.blocks} blocks thrown out"</p>
    }
    if report.outlook is some(outlook) and outlook.basis is :overdue(number, days) {
      <p class="overdue">
        if report.sparing.is_being_picked {
          "Until this flush is finished or does better, it stands at {outlook.score}: "
          "flush {words.roman(number)} spread over the {words.days(days)} since"
        } else {
          "The long wait brings it down to {outlook.score}"
        }
      </p>
    }
    if report.due_in is some(days) and report.sparing.pins_through is none {
      <p class="due">"Its next flush is {when_due(days)}"</p>
    }
    <footer>
      <span class="lately" class.today={report.grams_today > 0}>{lately(report)}</span>
      <button class="open" aria-label="Weigh {@label.name}" on.click={on.open()}>"Weigh"</button>
    </footer>
  </li>
}

fn when_due(days: Int) -> Text {
  if days < 0 { return "{words.days(-days)} late" }
  if days == 0 { "due today" } else { "due in {words.days(days)}" }
}

fn lately(report: Report) -> Text {
  if report.grams_today > 0 { return "{words.grams(report.grams_today)} today" }
  label = report.batch.label
  if report.flushes.is_empty() and not label.has_fruited_before {
    return "Waiting for its first flush"
  }

  last_pick = report.flushes.last()?.last_pick else label.shelved
  "Last picked {words.days(max(0, calendar.today - last_pick))} ago"
}

pub view SparedNote(report: Report) {
  reason = report.sparing.reason() else return

  <p class="spared">"Spared: {words.spared_through(reason)}"</p>
}

view Stamp(report: Report, is_next: Bool) {
  live verdict = report.verdict(tally.fresh)
  live is_new = report.outlook is none and not report.batch.label.has_fruited_before

  <p class="stamp verdict-{@verdict.name}" class.next={is_next}>
    <b>
      if is_next { "To clear" } else if @is_new { "New" } else { {@verdict.title} }
    </b>
    if report.percent(tally.fresh) is some(percent) { <small>" {percent}% of fresh"</small> }
  </p>
}

pub view FlushRow(number: Int, flush: Flush?, variety: Variety) {
  <div class="flush">
    <span class="numeral"><span class="sr-only">"Flush "</span>{words.roman(number)}</span>
    <CapRow variety={variety} score={flush?.score()} fresh={tally.fresh}/>
    if flush is some(picked) {
      <span class="score" class.unfinished={not picked.is_finished}>"{picked.score()}"</span>
      <small class="working">
        if picked.is_part { "Part of a flush: " }
        "{words.grams(picked.grams)} in {words.days(picked.days())}, {picked.idle_days()} of them idle"
      </small>
      <small class="beside">
        if not picked.is_finished { "so far" } else if tally.fresh is some(fresh) { "vs. {fresh}" }
      </small>
    } else {
      <small class="working">"No trays"</small>
    }
  </div>
}
