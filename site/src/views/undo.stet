// The button that takes back the last tray. There's no redo, so a stray tap mustn't work it.
// Besides waiting for the answer to its own question, it does nothing during these two pauses.
import icons { Icon }
import widgets/dialog
import widgets/toasts
import ../calendar
import ../rules/book { Tray }
import ../rules/bookmark { Bookmark }
import ../tally
import ../words

// The weighing sheet or its question has come or gone, which may have put an Undo under her thumb.
// The page's own guard only drops a second tap that's in the same place as the first.
const pause_when_uncovered = 500ms

// Undo has just taken a tray or been refused, and a double tap should count once.
const pause_after_undo = 400ms

// The Pick's button and the sheet's share this, since closing the sheet has to pause The Pick's.
var paused_until = MonotonicTime.distant_past()

fn pause_for(time: Duration) { @paused_until = max(@paused_until, Clock.monotonic() + time) }
fn is_paused() -> Bool { Clock.monotonic() < @paused_until }

// The button names its tray, since that may not be from the batch that's open.
pub view UndoButton() {
  live last = tally.open_book.trays.last()

  <button class="undo ghost" disabled={@last is none} on.click={undo_last_tray()}>
    <Icon name={icons.undo_2}/>
    if @last is some(tray) { "Undo {describe(tray)}" } else { "Nothing to undo" }
  </button>
}

// The weighing sheet's Undo comes and goes with the sheet, so it's what starts the first pause.
pub view SheetUndoButton(is_asking: Bool) {
  // The sheet can go with no tap on Close, as when another tab clears its batch. So this stays
  // running until the button is removed, however that happens.
  task pause_as_it_comes_and_goes {
    restart on is_asking

    pause_for(pause_when_uncovered)
    on_exit(() => pause_for(pause_when_uncovered))
    await until false
  }

  <UndoButton/>
}

// One tap too many shouldn't quietly eat into an earlier day's harvest.
action undo_last_tray() {
  skip if running

  if is_paused() { return }
  tray = tally.open_book.trays.last() else return
  its_batch = Bookmark(tally.open_book, tray.batch)
  if tray.day != calendar.look_at_clock() {
    is_sure = await dialog.confirm(
      "Undo a tray from {words.date(tray.day)}?",
      detail: "The last tray was {describe(tray)}, and it wasn't picked today.",
      accept: "Remove it",
      decline: "Keep it",
      is_destructive: true,
    )
    if not is_sure { return }
  }

  if tally.undo(tray, its_batch) { toasts.show("Removed {describe(tray)}.") }
  pause_for(pause_after_undo)
}

fn describe(tray: Tray) -> Text { "{words.grams(tray.grams)} from {tally.name_of(tray.batch)}" }
