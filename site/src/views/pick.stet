// The page that she keeps open in the aisle.
import ../tally
import ./batch_card { BatchCard }
import ./caps { stand_in_average }

pub view Pick() {
  <section>
    <h2>"On the Shelves"</h2>
    <p class="note" id="legend">
      if tally.fresh is some(fresh) {
        "Fresh batches average " <b>"{fresh}"</b> " grams per block per day. That is ten caps."
      } else {
        "There is no fresh average until a first flush is finished. "
        "For now, ten caps are {stand_in_average} grams per block per day."
      }
    </p>
    <ul class="batches">
      for report in tally.on_shelf { <BatchCard report={report}/> }
    </ul>
  </section>
}
