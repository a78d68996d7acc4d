// Forgetting to mark a flush would merge two scores, and marking one too soon would split one.
import widgets/dialog
import ../calendar
import ../rules/book { Grams }
import ../rules/doubt { Answer, Question }
import ../rules/survey { Report }
import ../tally
import ../words

pub view FlushQuestion(question: Question, report: Report, grams: Grams, on.added, on.close) {
  live days = calendar.today - question.last_pick
  live last_picked = if @days > 0 { "{words.days(@days)} ago" } else { "today" }

  fn add_tray(answer: Answer) {
    if tally.add_answered_tray(report, grams, answer.flush) { on.added() }
    on.close()
  }

  <dialog.AlertDialog class="confirm" aria-label="Has a new flush begun?" on.close={on.close()}>
    <h2>"Has a new flush begun?"</h2>
    <p>
      "This batch "
      if question.is_in_pins { "is in pins, and " }
      "was last picked {@last_picked}."
    </p>
    <div class="confirm-buttons">
      <AnswerButton opening="No, still" answer={question.no()} on.choose={add_tray(value)}/>
      <AnswerButton opening="Yes," answer={question.yes()} on.choose={add_tray(value)}/>
    </div>
  </dialog.AlertDialog>
}

view AnswerButton(opening: Str, answer: Answer, on.choose: Answer) {
  <button
    class.primary={answer.is_suggested}
    autofocus={answer.is_suggested}
    on.click={on.choose(answer)}
  >
    "{opening} flush {words.roman(answer.flush)}"
  </button>
}
