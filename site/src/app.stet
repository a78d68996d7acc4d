// The Flush Tally: a tally for the morning mushroom pick.
import site
import widgets/dialog
import widgets/tabs
import widgets/toasts
import ./calendar
import ./rules/backup { write_backup }
import ./rules/batch { Day }
import ./rules/book { BatchId, Book, has_taken_delivery, keeps_harvests }
import ./rules/doubt { would_begin_flush_early, would_join_finished_flush }
import ./rules/sample { sample_book }
import ./tally
import ./views/flush_question
import ./views/keeping { BookNotices }
import ./views/ledger { Ledger }
import ./views/masthead { Masthead, Tailpiece }
import ./views/pick { Pick }
import ./views/room { Room }
import ./views/tending
import ./views/undo
import ./views/weighing

// A fruiting room seldom has a signal, so the page opens without one.
const config = site.Config {
  base: "./",
  offline: site.Offline {},
  install: site.Install {
    name: "The Flush Tally",
    short_name: "Flush Tally",
    icon: "icon.png",
    theme_color: "#efe1c0",
  },
}

// The claims below hold for every tap, and are grouped by subject.

// Saving and copies

// There are just two ways to save. `change_saved` goes through `overwrite`, so a claim about that
// call covers every change to her book, short of replacing it.
claim never uses Storage.set except [tally.change_saved, tally.replace_own_book]

// Her book is only replaced by opening a copy or beginning again, and after she has said yes.
claim never uses tally.replace_own_book except [keeping.open_copy, keeping.begin_again]
claim before tally.replace_own_book(_) { dialog.confirm returned true }

// Every copy is of her own book, as it's saved at that moment.
claim before write_backup(book) { tally.newest_own_book returned book }

// Trays and Undo

// A save keeps her trays as they were, but for one that was weighed or undone. Striking out a batch
// only renumbers them, to follow their own batches.
claim before tally.overwrite(saved, changed) {
  (was, now) = (saved.own.trays, changed.own.trays)
  now == was
    or (Book.add_tray returned _ and was.is_prefix_of(now) and now.size == was.size + 1)
    or any Book.undo_named(_, tray) returned _ { now + [tray] == was }
    or (Book.strike_out returned _ and keeps_harvests(saved.own, changed.own))
}

// Only the weighing sheet, its question and the sample add a tray.
claim never uses Book.add_tray except [tally.add_tray, tally.add_answered_tray, sample_book]
claim never uses tally.add_tray except [weighing.Weighing]
claim never uses tally.add_answered_tray except [flush_question.FlushQuestion]

// Only Undo removes a tray, and never without naming it.
claim never uses Book.undo_named except [undo.undo_last_tray]
claim never uses Book.undo except [Book.undo_named]

// The question about a new flush

// Unless she has been asked, no tray begins a flush within three days of its batch's last, or is
// the day's first in a finished flush. That's judged by the book that it's written in, which may be
// newer than the one on the screen. The sample is let off, since she weighs none of its trays.
claim before Book.add_tray(book, id, _, day) {
  if would_begin_flush_early(book, id, day) or would_join_finished_flush(book, id, day) {
    was_answered(book, id) or is_inventing_the_sample()
  }
}

// Only the question can give an answer.
claim never uses Book.follow_answer except [flush_question.FlushQuestion]

spec fn was_answered(book: Book, id: BatchId) -> Bool {
  any Book.follow_answer(_, turned, flush) returned _ {
    turned == id and book.batches.get(id)?.flush == flush
  }
}

// `sample_book` enters its invented harvests through the book's own methods. It's told by the new
// book that it starts from, so any other tap that made a new book would be let off too.
spec fn is_inventing_the_sample() -> Bool { Book.new returned _ }

// Striking out and putting back

// A batch only leaves her book by being struck out from the Tend menu, after she has said yes.
claim before tally.overwrite(saved, changed) {
  (was, now) = (saved.own.batches.size, changed.own.batches.size)
  now >= was or (Book.strike_out returned _ and now == was - 1)
}

claim never uses Book.strike_out except [tending.TendMenu]
claim before Book.strike_out(_, _) { dialog.confirm returned true }

// A block that was thrown out before today is never put back unless she has said yes.
claim before Book.put_block_back(book, id) {
  if book.batches.get(id) is some(batch) and batch.spoiled.last() is some(day) {
    dialog.confirm returned true or any calendar.look_at_clock() returned today { day >= today }
  }
}

// The counts in Make Room

// A save only changes the shelves' given size when she types that, or the empty places.
claim before tally.overwrite(saved, changed) {
  changed.own.given_size() == saved.own.given_size()
    or Book.set_given_size returned _
    or Book.set_empty_places returned _
}

// A save only changes Blocks arriving when she types that, or writes in a batch that isn't older
// than the book.
claim before tally.overwrite(saved, changed) {
  changed.own.arriving == saved.own.arriving
    or Book.set_arriving returned _
    or has_taken_delivery(saved.own.batches, changed.own.batches)
}

// Only Make Room sets a count, apart from the two that the sample begins with.
claim never uses Book.set_given_size except [Room]
claim never uses Book.set_empty_places except [Room, sample_book]
claim never uses Book.set_arriving except [Room, sample_book]

// Dates

// The day that the page shows may be yesterday's, so a date has to come from a look at the clock
// during the same tap. The sample is let off, since its harvests are dated over eight past weeks.
spec fn is_from_the_clock(day: Day) -> Bool {
  calendar.look_at_clock returned day or is_inventing_the_sample()
}

claim before Book.add_tray(_, _, _, day) { is_from_the_clock(day) }
claim before Book.throw_out_block(_, _, day) { is_from_the_clock(day) }
claim before Book.clear_batch(_, _, day) { is_from_the_clock(day) }
claim before Book.keep(_, _, day) { is_from_the_clock(day) }
claim before Book.mark_pins(_, _, day) { is_from_the_clock(day) }

table Leaf | title: Str {
  pick     | "The Pick"
  room     | "Make Room"
  ledger   | "The Ledger"
}

view Page() {
  var leaf = Leaf.pick

  fn turn_to(next: Leaf) {
    @leaf = next
    Window.scroll("html", 0, 0)
  }

  <div class="almanac light">
    <Masthead/>
    <BookNotices/>
    <main>
      <tabs.Tabs
        id="leaves"
        aria-label="Leaves of the almanac"
        items={Leaf.all}
        selected={@leaf}
        on.select={turn_to(value)}
      >
        view label(item) { {item.title} }
      </tabs.Tabs>
      <tabs.Panel id="leaves">
        match @leaf {
          :pick => <Pick key={tally.is_sample}/>
          :room => <Room/>
          :ledger => <Ledger/>
        }
      </tabs.Panel>
    </main>
    <Tailpiece/>
    <dialog.ConfirmDialog/>
    <toasts.ToastList/>
  </div>
}
