// The leaf for deciding what to clear.
import ../calendar
import ../rules/book { PlaceCount }
import ../rules/clearing { Candidate }
import ../rules/flush { Flush }
import ../rules/outlook { Basis, verdict_for }
import ../rules/survey { Report }
import ../tally
import ../words
import ./advice { Advice }
import ./batch_card { SparedNote }
import ./shelves { Shelves }
import ./tending

pub view Room() {
  <div class="spread">
    <section>
      <h2>"For Tomorrow"</h2>
      <div class="counts">
        <CountField
          label="Blocks arriving"
          count={tally.open_book.arriving}
          on.count={tally.set_arriving(value)}
        />
        <EmptyPlacesField/>
        <CountField
          label="Places on the shelves"
          count={tally.open_book.given_size() else 0}
          when_blank="not given"
          on.count={tally.set_given_size(value)}
        />
      </div>
      if tally.open_book.given_size() is some(size) and tally.open_book.blocks_over() > 0 {
        <p class="note overfull">
          "You are {tally.open_book.blocks_over().with_commas()} over, with "
          "{words.blocks(tally.open_book.blocks_standing())} in "
          "{words.places(size)}."
        </p>
      }
      <Advice/>
      <Shelves/>
    </section>
    <section>
      <h2>"Weakest First"</h2>
      if tally.fresh is some(fresh) and not tally.ranked.is_empty() {
        <p class="note">
          "In grams per block per day. The green line is the fresh average, {fresh}."
        </p>
        <ol>
          for candidate in tally.ranked { <Ranking candidate={candidate}/> }
        </ol>
      } else if tally.fresh is none {
        <p class="note">"Nothing is ranked until a fresh batch has finished its first flush."</p>
      } else {
        <p class="note">"A batch is ranked here once it has finished a flush."</p>
      }
    </section>
  </div>
}

view EmptyPlacesField() {
  var is_retyping_size = false  // It lasts until she leaves the field.

  fn enter(count: PlaceCount) {
    if tally.open_book.is_given_size_all_empty() { @is_retyping_size = true }
    tally.set_empty_places(count, @is_retyping_size)
  }

  <CountField
    label="Places empty now"
    count={tally.open_book.empty_places()}
    on.count={enter(value)}
    on.blur={@is_retyping_size = false}
  />
}

// A blank field counts as 0.
fn count_in(typed: Str) -> PlaceCount? { PlaceCount.of(try "0{typed}".to_int()) }

// The advice follows each key, and anything but a count is turned down.
view CountField(label: Str, count: Int, when_blank: Str = "0", on.count: PlaceCount, ...input) {
  // Her own digits stay until she leaves the field, so long as they're the count that the book has.
  var digits = ""
  live plain = if count == 0 { "" } else { "{count}" }
  live shown = if count_in(@digits) == count { @digits } else { @plain }

  fn enter(typed: Str) {
    entered = count_in(typed) else return
    @digits = typed
    on.count(entered)
  }

  <label>
    {label}
    <input
      inputmode="numeric"
      placeholder={when_blank}
      value={@shown}
      on.input={enter(value)}
      on.blur={@digits = ""}
      ...
    />
  </label>
}

// The bar's track ends at this percentage of the fresh average.
const track_percent = 125

view Ranking(candidate: Candidate) {
  live report = tally.reports[candidate.id]

  <li class="verdict-{verdict_for(candidate.percent).name}">
    <div class="heading">
      <h3>{candidate.name} <small>" {words.blocks(candidate.blocks)}"</small></h3>
      <b class="pace">"{candidate.score}"</b>
    </div>
    <div class="track">
      <div class="bar" style.width="{min(100, candidate.percent * 100 / track_percent)}%"></div>
      <div class="fresh" style.left="{100 * 100 / track_percent}%"></div>
    </div>
    <p class="reason">
      if @report.outlook is some(outlook) { {reason(outlook.basis, @report.flushes)} }
      if @report.current_flush()?.is_resting(calendar.today) == false {
        " Pick it clean before clearing."
      }
    </p>
    <button
      class="clear"
      class.primary={tally.is_to_be_cleared(candidate.id)}
      aria-label="Clear {candidate.name}"
      on.click={tending.ask_to_clear(@report)}
    >
      "Clear"
    </button>
    <div class="sparing">
      <SparedNote report={@report}/>
      <SparingButtons report={@report}/>
    </div>
  </li>
}

// Each button keeps its place, so a double tap can't keep a batch and then let it go.
view SparingButtons(report: Report) {
  live name = report.batch.label.name

  <div class="actions">
    <button aria-label="Keep {@name}" on.click={tally.keep(report)}>"Keep"</button>
    if report.sparing.kept_through is not none {
      <button aria-label="Let go of {@name}" on.click={tally.let_go(report)}>"Let go"</button>
    }
    if report.sparing.is_being_picked {
      <button class="clean" aria-label="Picked clean: {@name}" on.click={tally.begin_flush(report)}>
        "Picked clean"
      </button>
    }
  </div>
}

fn reason(basis: Basis, flushes: [Flush]) -> Text {
  match basis {
    :last_flush(number) => "The score of flush {words.roman(number)}, the last it finished."
    :overdue(number, days) =>
      "What a repeat of flush {words.roman(number)} would score today, {words.days(days)} after it."
    :rallying(number) => "The score of flush {words.roman(number)} so far."
    :slow_start(days) if flushes.any(flush => flush.is_part) =>
      "It has finished no whole flush in {words.days(days)}."
    :slow_start(days) => "It has finished no flush in {words.days(days)}."
  }
}
