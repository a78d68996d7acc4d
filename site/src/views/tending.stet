// What's done to a batch besides picking it.
import icons { Icon }
import widgets/dialog
import widgets/menus
import widgets/toasts
import ../calendar
import ../rules/survey { Report }
import ../tally
import ../words

pub view TendMenu(report: Report, on.relabel, on.struck) {
  action ask_to_strike(seen: Report) {
    skip if running

    // There's no use in asking if the book would refuse.
    if tally.open_book.refusal_to_strike(seen.id) is some(refusal) {
      toasts.show(words.explain(refusal), kind: :error)
      return
    }

    name = seen.batch.label.name
    is_sure = await dialog.confirm(
      "Strike {name} from the book?",
      detail: "It will be as if it had never been written in. This can't be undone.",
      accept: "Strike it out",
      decline: "Not now",
      is_destructive: true,
    )
    if is_sure and tally.strike_out(seen) {
      toasts.show("{name} is struck out.")
      await on.struck()
    }
  }

  <menus.Menu class="ghost" style.min-height="44px">
    view label() { "Tend" <Icon name={icons.chevron_down}/> }
    <menus.MenuItem on.click={throw_out_block(report)}>"Throw out a spoiled block"</menus.MenuItem>
    if report.batch.spoiled.last() is some(day) {
      <menus.MenuItem on.click={put_block_back(report)}>
        "Put back the block from {words.date(day)}"
      </menus.MenuItem>
    }
    <menus.MenuItem on.click={on.relabel()}>"Correct the label"</menus.MenuItem>
    <menus.MenuItem on.click={ask_to_clear(report)}>"Clear the whole batch"</menus.MenuItem>
    <menus.MenuItem on.click={ask_to_strike(report)}>"Strike it from the book"</menus.MenuItem>
  </menus.Menu>
}

fn throw_out_block(report: Report) {
  left = report.batch.blocks_left() - 1
  if left == 0 {
    ask_to_clear(report)
  } else if tally.throw_out_block(report) {
    toasts.show("{words.blocks(left)} left. The spoiled one's harvest and days still count.")
  }
}

action put_block_back(report: Report) {
  skip if running

  day = report.batch.spoiled.last() else return
  if day < calendar.look_at_clock() {
    is_sure = await dialog.confirm(
      "Put back the block from {words.date(day)}?",
      detail: "It will count as if it had never left, so scores since then will change.",
      accept: "Put it back",
      decline: "Leave it out",
      is_destructive: true,
    )
    if not is_sure { return }
  }

  tally.put_block_back(report)
}

pub action ask_to_clear(report: Report) {
  skip if running

  name = report.batch.label.name
  warning = report.sparing.reason()
      .map(reason => "It is spared because it is {words.spared_through(reason)}. ")
    else ""
  places = words.places(report.batch.blocks_left())
  is_sure = await dialog.confirm(
    "Clear {name}?",
    detail: "{warning}That frees {places}. Its harvests stay in the book.",
    accept: "Clear it",
    decline: "Not now",
  )
  if is_sure and tally.clear_batch(report) { toasts.show("{name} is cleared.") }
}
