// The day's total, and the button that takes back its last tray.
import icons { Icon }
import widgets/dialog
import widgets/toasts
import ../calendar
import ../rules/book { Tray }
import ../rules/bookmark { Bookmark }
import ../tally
import ../words

pub view DayTotal() {
  <p class="day-total">
    <strong>{words.grams(tally.total_today)}</strong>
    " picked today in {words.trays(tally.trays_today.size)}"
  </p>
}

fn describe(tray: Tray) -> Text { "{words.grams(tray.grams)} from {tally.name_of(tray.batch)}" }

// The button names its tray, since that may not be from the batch that's open.
pub view UndoButton() {
  live last = tally.open_book.trays.last()

  <button class="undo ghost" disabled={@last is none} on.click={undo_last_tray()}>
    <Icon name={icons.undo_2}/>
    if @last is some(tray) { "Undo {describe(tray)}" } else { "Nothing to undo" }
  </button>
}

// Undo does nothing while this runs. It's for when Undo has just come under her thumb, since the
// page's own guard only drops a second tap that's in the same place as the first.
pub action hold_undo() {
  restart if running

  await sleep(500ms)
}

// One tap too many shouldn't quietly eat into an earlier day's harvest.
action undo_last_tray() {
  skip if running

  if hold_undo.running { return }
  tray = tally.open_book.trays.last() else return
  its_batch = Bookmark(tally.open_book, tray.batch)
  if tray.day != calendar.look_at_clock() {
    is_sure = await dialog.confirm(
      "Undo a tray from {words.date(tray.day)}?",
      detail: "The last tray was {describe(tray)}, and it wasn't picked today.",
      accept: "Remove it",
      decline: "Keep it",
      is_destructive: true,
    )
    if not is_sure { return }
  }

  if tally.undo(tray, its_batch) { toasts.show("Removed {describe(tray)}.") }

  // The action ignores calls while it's running, so a double tap removes only one tray.
  await sleep(400ms)
}
