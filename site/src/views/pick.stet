// The page that she keeps open in the aisle.
import ../rules/bookmark { Bookmark }
import ../tally
import ./advice { Advice }
import ./batch_card { BatchCard }
import ./caps { stand_in_average }
import ./day_total { DayTotal }
import ./label_form { ShelveButton }
import ./undo { UndoButton }
import ./weighing { Weighing }

pub view Pick() {
  var open_batch: Bookmark? = none
  live open_id = @open_batch?.find_in(tally.open_book)
  live open_report = tally.on_shelf.first_where(report => report.id == @open_id)

  // The bookmark is dropped when its batch goes, or a cleared one would spring open again if it
  // were put back.
  task renew_bookmark {
    restart on tally.open_book.batches
    @open_batch = @open_report.map(report => Bookmark(tally.open_book, report.id))
  }

  <div class="morning">
    <DayTotal/>
    <UndoButton/>
    if not tally.on_shelf.is_empty() { <Advice/> }
  </div>
  <section>
    <h2>"On the Shelves"</h2>
    if not tally.on_shelf.is_empty() { <Legend/> }
    <ul class="batches">
      for report in tally.on_shelf {
        <BatchCard report={report} on.open={@open_batch = Bookmark(tally.open_book, report.id)}/>
      }
    </ul>
    if tally.on_shelf.is_empty() {
      <p class="note">
        "The shelves are bare. Shelve a batch, and then tap it to weigh its trays."
      </p>
    }
    <ShelveButton/>
  </section>
  if @open_report is some(report) {
    <Weighing report={report} on.close={@open_batch = none}/>
  }
}

view Legend() {
  <p class="note" id="legend">
    if tally.fresh is some(fresh) {
      "Fresh batches average " <b>"{fresh}"</b> " grams per block per day, drawn as ten caps. "
    } else {
      "There is no fresh average until a first flush is finished. "
      "For now, ten caps are {stand_in_average} grams per block per day. "
    }
    "Tap a batch to weigh it."
  </p>
}
