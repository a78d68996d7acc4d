// The answer to her question: which batch should go?
import locale
import ../rules/clearing { lowest_scoring }
import ../rules/due { may_show_pins }
import ../rules/sparing { Reason }
import ../tally
import ../words

// The headline is read at a glance, and the other sentences follow it in smaller type.
data Wording { headline: Text, rest: List<Text> = [] }

pub view Advice() {
  live wording = word_advice()

  <p class="advice" class.urgent={not tally.plan.to_clear.is_empty()}>
    <PointingHand/>
    <span>
      <span class="headline">{@wording.headline}</span>
      if not @wording.rest.is_empty() { <small>" {@wording.rest.join(" ")}"</small> }
    </span>
  </p>
}

fn word_advice() -> Wording {
  (arriving, over) = (tally.open_book.arriving, tally.open_book.blocks_over())
  if arriving == 0 and over == 0 { return with_none_due() }

  unplaced = match (arriving, over) {
    (_, 0) => "the {words.blocks(arriving)} arriving"
    (0, _) => "the {words.blocks(over)} without a place"
    (_, _) => "the {words.blocks(arriving)} arriving and the {over.with_commas()} without a place"
  }

  names = locale.list(tally.plan.to_clear.map(candidate => candidate.name))
  (headline, outcome) = match (tally.plan.to_clear.size, tally.plan.still_short) {
    (0, 0) => return Wording { headline: "There is room for {unplaced}." }
    (_, 0) => ("Clear {names}.", "That makes room for {unplaced}.")
    (0, short) => ("You are {words.places(short)} short.", with_none_to_clear(unplaced))
    (_, short) =>
      ("Clear {names}.", "You will still be {words.places(short)} short for {unplaced}.")
  }

  Wording { headline, rest: [outcome] + remarks() }
}

fn remarks() -> List<Text> {
  var sentences = List<Text>()
  nearly_due = tally.plan.to_clear.filter(it => may_show_pins(tally.reports[it.id].due_in))
  if not nearly_due.is_empty() {
    sentences.push("Look at {locale.list(nearly_due.map(it => it.name))} for pins first.")
  }

  reasons = tally.plan.passed_over.filter_map(it => "{it.name} is {words.spared(try it.spared)}")
  if not reasons.is_empty() { sentences.push("Passed over: {locale.list(reasons)}.") }
  if tally.plan.next_choice is some(choice) {
    sentences.push("Your next choice is {choice.name}, at {choice.percent}% of fresh.")
  }

  sentences
}

fn with_none_due() -> Wording {
  weakest = tally.ranked.first() else return Wording { headline: "No batch can be judged yet." }
  least =
    "{weakest.name} earns least, at {weakest.percent}% of fresh{and_if_spared(weakest.spared)}."
  Wording { headline: "No blocks are due.", rest: [least] }
}

fn with_none_to_clear(unplaced: Str) -> Text {
  need = "You need room for {unplaced}"
  if not tally.plan.passed_over.is_empty() {
    "{need}."
  } else if not tally.ranked.is_empty() {
    "{need}, but no batch is worth clearing yet."
  } else if lowest_scoring(tally.reports) is some(lowest) and lowest.outlook is some(outlook) {
    name = lowest.batch.label.name
    least = "{name} earns least, at {outlook.score}{and_if_spared(lowest.sparing.reason())}"
    "{need}. There is no fresh average to go by, but {least}."
  } else {
    "{need}, and no batch can be judged yet."
  }
}

fn and_if_spared(spared: Reason?) -> Text {
  if spared is some(reason) { ", and is {words.spared(reason)}" } else { "" }
}

view PointingHand() {
  <svg viewBox="0 0 48 24" aria-hidden="true">
    <path d="M9 6C14 5 17 2 22 3L26 5H44C47 5 47 9 44 9H29C32 9 32 13 28 13C31 14 30 17 27 17C29 18 28 21 25 21H17C14 21 12 19 9 18Z"/>
    <path d="M29 9H24C23 11 20 12 17 11M28 13H22M27 17H21"/>
    <path class="cuff" d="M2 4H8V20H2Z"/>
  </svg>
}
