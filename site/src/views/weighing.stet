// The sheet where one batch's trays are weighed.
import icons { Icon }
import widgets/dialog
import widgets/toasts
import ../calendar
import ../rules/book { Grams, max_grams }
import ../rules/doubt { question_for }
import ../rules/entry { Entry, with_digit, without_last_digit }
import ../rules/survey { Report }
import ../tally
import ../words
import ./batch_card { FlushRow }
import ./flush_question { FlushQuestion }
import ./keypad { Key, Keypad, key_named }
import ./label_form { LabelForm }
import ./tending { TendMenu }
import ./undo { SheetUndoButton }

pub view Weighing(report: Report, on.close) {
  // The sheet holds the Tend menu and other buttons too, and none of those may add a tray.
  claim never uses tally.add_tray except [add_tray]

  var weight: Entry = 0
  var is_too_heavy = false
  var is_asking = false
  var relabeling: Report? = none  // The batch as it was when its form was opened.

  // An open question follows the book and the date, since either may change before she answers.
  live question = if @is_asking {
    question_for(tally.open_book, report.id, calendar.today)
  } else {
    none
  }

  fn press(key: Key) {
    @is_too_heavy = false
    match key {
      :digit(digit) => if with_digit(@weight, digit) is some(longer) {
        @weight = longer
      } else {
        @is_too_heavy = true
      }
      :erase => @weight = without_last_digit(@weight)
      :add => add_tray()
    }
  }

  fn add_tray() {
    grams = Grams.of(@weight) else return

    // The rest or the pins may have ended overnight, since this report was drawn.
    today = calendar.look_at_clock()
    @is_asking = question_for(tally.open_book, report.id, today)?.is_needed == true
    if not @is_asking and tally.add_tray(report, grams) { @weight = 0 }
  }

  // The sheet also goes when its batch is cleared or the other book is opened.
  task warn_of_unadded_weight {
    on_exit(() => if @weight > 0 {
      toasts.show("{words.grams(@weight)} was not added.", kind: :warning)
    })

    await until false
  }

  <dialog.Sheet
    side={:bottom}
    class="slip"
    aria-label="Weighing {report.batch.label.name}"
    on.close={on.close()}
    on.keydown={
      if event.ctrl or event.meta or event.alt { return }
      press(key_named(event.key) else return)

      // Enter should now add the tray, and not press whichever button was used last.
      Window.focus("weight")
    }
  >
    <div class="weighing">
      <header>
        <h2>{report.batch.label.name}</h2>
        <TendMenu report={report} on.relabel={@relabeling = report} on.struck={on.close()}/>
        <button class="ghost icon" aria-label="Close" on.click={on.close()}>
          <Icon name={icons.x}/>
        </button>
      </header>
      <div class="scroller">
        <div class="record">
          <FlushRow
            number={report.batch.flush}
            flush={report.current_flush()}
            variety={report.batch.label.variety}
          />
          <div class="actions"><FlushButtons report={report}/><PinButtons report={report}/></div>
          <div class="tally" role="status">
            if @is_too_heavy {
              <p class="danger">
                "A tray holds up to {words.grams(max_grams)}. Weigh more in two parts."
              </p>
            } else {
              <TraysToday report={report}/>
            }
          </div>
        </div>
      </div>
      // The display lies between Undo and the keys, so a stray thumb can't remove a tray.
      <SheetUndoButton is_asking={@is_asking}/>
      <Keypad entry={@weight} on.press={press(value)}/>
    </div>
  </dialog.Sheet>
  if @relabeling is some(seen) {
    <LabelForm
      title="Correct the label"
      label={seen.batch.label}
      on.save={if tally.relabel(seen, value) { @relabeling = none }}
      on.close={@relabeling = none}
    />
  }
  if @question is some(question) and Grams.of(@weight) is some(grams) {
    <FlushQuestion
      question={question}
      report={report}
      grams={grams}
      on.added={@weight = 0}
      on.close={@is_asking = false}
    />
  }
}

// The two buttons keep their places, so a double tap can't mark a flush and then unmark it.
view FlushButtons(report: Report) {
  live is_unpicked = report.current_flush() is none

  <button disabled={@is_unpicked} on.click={tally.begin_flush(report)}>
    <Icon name={icons.sprout}/>"New flush"
  </button>
  if @is_unpicked and report.batch.flush > 1 {
    <button class="ghost" on.click={tally.unmark_flush(report)}>
      "Back to flush {words.roman(report.batch.flush - 1)}"
    </button>
  }
}

// So do these, and pressing Pins showing again only counts the week from today.
view PinButtons(report: Report) {
  live is_in_pins = report.sparing.pins_through is not none

  if @is_in_pins {
    <button class="ghost unmark" on.click={tally.unmark_pins(report)}>"Unmark pins"</button>
  }
  <button class="pins" class.marked={@is_in_pins} on.click={tally.mark_pins(report)}>
    "Pins showing"
  </button>
}

view TraysToday(report: Report) {
  live weights =
    tally.trays_today.filter(tray => tray.batch == report.id).map(tray => tray.grams.with_commas())

  <p class="here">
    <span>
      if @weights.is_empty() { "No trays here today" } else { "Trays here: {@weights.join(" + ")}" }
    </span>
    <b>" {words.grams(report.grams_today)}"</b>
  </p>
  <p class="everywhere">
    <span>"All batches today"</span><b>" {words.grams(tally.total_today)}"</b>
  </p>
}
