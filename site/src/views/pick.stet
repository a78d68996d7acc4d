// The page that she keeps open in the aisle.
import ../rules/book { BatchId }
import ../tally
import ./advice { Advice }
import ./batch_card { BatchCard }
import ./caps { stand_in_average }
import ./day_total { DayTotal, UndoButton }
import ./label_form { ShelveButton }
import ./weighing { Weighing }

pub view Pick() {
  var open_batch: BatchId? = none
  live open_report = tally.on_shelf.first_where(report => report.id == @open_batch)

  // Otherwise a batch that's cleared while it's open would spring open again if it were put back.
  task forget_cleared_batch {
    run while @open_batch is not none and @open_report is none
    @open_batch = none
  }

  <div class="morning">
    <DayTotal/>
    <UndoButton/>
    if not tally.on_shelf.is_empty() { <Advice/> }
  </div>
  <section>
    <h2>"On the Shelves"</h2>
    if not tally.on_shelf.is_empty() { <Legend/> }
    <ul class="batches">
      for report in tally.on_shelf {
        <BatchCard report={report} on.open={@open_batch = report.id}/>
      }
    </ul>
    if tally.on_shelf.is_empty() {
      <p class="note">
        "The shelves are bare. Shelve a batch, and then tap it to weigh its trays."
      </p>
    }
    <ShelveButton/>
  </section>
  if @open_report is some(report) {
    <Weighing key={report.id} report={report} on.close={@open_batch = none}/>
  }
}

view Legend() {
  <p class="note" id="legend">
    if tally.fresh is some(fresh) {
      "Fresh batches average " <b>"{fresh}"</b> " grams per block per day, drawn as ten caps. "
    } else {
      "There is no fresh average until a first flush is finished. "
      "For now, ten caps are {stand_in_average} grams per block per day. "
    }
    "Tap a batch to weigh it."
  </p>
}
