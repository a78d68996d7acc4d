// The leaf that holds the record: the days, the finished flushes and the batches that have gone.
import fields
import time { Date }
import extra/data_table
import ../rules/due { pins_show_days }
import ../rules/flush { Score, rest_days }
import ../rules/outlook { cropping_days, grace_days, slowing_below, tired_below }
import ../rules/sparing { mark_days }
import ../rules/survey { Report }
import ../tally
import ../words
import ./days { Days }
import ./keeping { Keeping }

pub view Ledger() {
  <div class="spread">
    <div><Days/><Cleared/></div>
    <FinishedFlushes/>
    <Reckoning/>
    <Keeping/>
  </div>
}

data FlushLine {
  id: Text,
  batch: Text,
  number: Int,
  is_part: Bool,
  ended: Date,
  grams: Int,
  block_days: Int,
  score: Score,
}

pub FlushLine is fields.Fields

fn lines_for(report: Report) -> List<FlushLine> {
  report.flushes.filter(flush => flush.is_finished).map(flush => FlushLine {
    id: "{report.id}-{flush.number}",
    batch: report.batch.label.name,
    number: flush.number,
    is_part: flush.is_part,
    ended: Date.from_day_number(flush.ended),
    grams: flush.grams,
    block_days: flush.block_days,
    score: flush.score(),
  })
}

const lines_per_page = data_table.Query {}.page_size

view FinishedFlushes() {
  live columns = [
    data_table.column("batch", "Flush", cell_class: "wrap"),
    data_table.column("ended", "Ended"),
    data_table.column("grams", "Grams", numeric: true),
    data_table.column("block_days", "Block-days"),
    data_table.column("score", "Score"),
  ]
  live lines = tally.reports.flat_map(lines_for)
  live table = data_table.table(@lines, line => line.id, @columns, default_sort: "-ended")

  <section class="ledger">
    <h2>"Finished Flushes"</h2>
    <data_table.Table
      table={@table}
      label="Finished flushes"
      empty="No flush has finished yet."
      cards={false}
    >
      view cell(line, field) {
        match field {
          "batch" => {
            "{line.batch} {words.roman(line.number)}"
            if line.is_part { " (part)" }
          }
          "ended" => "{words.date(line.ended.day_number())}"
          "grams" => "{line.grams.with_commas()}"
          "score" => <b>"{line.score}"</b>
          else => "{@table.cell_text(line, field)}"
        }
      }
    </data_table.Table>
    if @lines.size > lines_per_page { <data_table.Footer table={@table}/> }
  </section>
}

view Cleared() {
  live gone = tally.reports
    .filter(report => not report.batch.is_on_shelf())
    .sorted_by(report => -(report.batch.cleared else 0))

  if @gone.is_empty() { return }
  <section>
    <h2>"Cleared Away"</h2>
    <ul class="gone">
      for report in @gone {
        name = report.batch.label.name
        day = report.batch.cleared else continue
        <li>
          <p>
            <b>{name}</b>
            " gave {words.grams(report.grams())}, and was cleared on {words.date(day)}."
          </p>
          <button aria-label="Put back {name}" on.click={tally.put_batch_back(report)}>
            "Put back"
          </button>
        </li>
      }
    </ul>
  </section>
}

view Reckoning() {
  <section class="reckoning">
    <h2>"How It Is Reckoned"</h2>
    <p>
      "One block on the shelf for one day is a block-day. A flush's score is its grams divided by "
      "its block-days, counted from the end of the flush before, or from shelving, to its own end. "
      "A spoiled block counts through the day it is thrown out."
    </p>
    <p>
      "A flush ends on the first picking day by which it had given nine-tenths of its grams, and "
      "after which its next tray was {rest_days} or more days in coming. With no such day, it ends "
      "on its last tray. Later trays count in its grams, but their days go to the wait for the next."
    </p>
    <p>
      "A flush is finished when you mark the next or clear the batch, or after {rest_days} days "
      "without a tray. The fresh average is all the finished first flushes taken together."
    </p>
    <p>
      "A batch stands at the score of its last finished flush, and sinks once it has kept you "
      "waiting longer than that flush took. Under {slowing_below}% of fresh it is slowing, and "
      "under {tired_below}% it is tired."
    </p>
    <p>
      "With no finished flush to go by, a batch is not judged for {grace_days} days, nor while it has "
      "a flush under way whose first tray is under {cropping_days} days old. After that, all it has "
      "given is spread over all its days."
    </p>
    <p>
      "If a batch had fruited before this book, and its first flush here begins under {rest_days} days "
      "after it was last picked, that is only part of a flush. It keeps its score, but the batch has "
      "no finished flush to go by until it finishes another."
    </p>
    <p>
      "Only slowing and tired batches are marked to clear, weakest first, until there is room for the "
      "blocks arriving and for any that are over the shelves' size. A spared batch is passed over, "
      "though it keeps its standing. If you are still short, the weakest earning batch that is not "
      "spared is named as your next choice."
    </p>
    <p>
      "A batch is spared for {mark_days} days, counting the day you press Keep or Pins showing. Pins "
      "end sooner when you enter the first tray of a flush. It is also spared while it is being "
      "picked, which is while it has an unfinished flush with a tray from today or yesterday."
    </p>
    <p>
      "When a whole flush is finished, the same wait is expected again: the next is due on its end, "
      "plus its idle days, plus one. If a batch to clear is late, or due within {pins_show_days} days, "
      "look at it for pins first."
    </p>
  </section>
}
