// The Flush Tally: a tally for the morning mushroom pick.
import site
import widgets/dialog
import widgets/tabs
import widgets/toasts
import ./calendar
import ./rules/backup { write_backup }
import ./rules/batch { Day }
import ./rules/book { Book }
import ./tally
import ./views/keeping { BookNotices }
import ./views/ledger { Ledger }
import ./views/masthead { Masthead, Tailpiece }
import ./views/pick { Pick }
import ./views/room { Room }

// A fruiting room seldom has a signal, so the page opens without one.
const config = site.Config {
  base: "./",
  offline: site.Offline {},
  install: site.Install {
    name: "The Flush Tally",
    short_name: "Flush Tally",
    icon: "icon.png",
    theme_color: "#efe1c0",
  },
}

// Her book is never replaced unless she has said yes.
claim before tally.replace_own_book(_) { dialog.confirm returned true }

// Every copy is of her own book, as it's saved at that moment.
claim before write_backup(book) { tally.newest_own_book returned book }

// No tray is removed without being named.
claim never uses Book.undo except [Book.undo_named]

// The day that the page shows may be yesterday's, so a date has to come from a look at the clock
// during the same tap. Only the sample is let off, since it's written into a book that's just been
// made.
spec fn is_from_the_clock(day: Day) -> Bool {
  calendar.look_at_clock returned day or Book.new returned _
}

claim before Book.add_tray(_, _, _, day) { is_from_the_clock(day) }
claim before Book.throw_out_block(_, _, day) { is_from_the_clock(day) }
claim before Book.clear_batch(_, _, day) { is_from_the_clock(day) }

// A block that was thrown out before today is never put back unless she has said yes.
claim before Book.put_block_back(book, id) {
  if book.batches.get(id) is some(batch) and batch.spoiled.last() is some(day) {
    dialog.confirm returned true or any calendar.look_at_clock() returned today { day >= today }
  }
}

table Leaf | title: Str {
  pick     | "The Pick"
  room     | "Make Room"
  ledger   | "The Ledger"
}

view Page() {
  var leaf = Leaf.pick

  fn turn_to(next: Leaf) {
    @leaf = next
    Window.scroll("html", 0, 0)
  }

  <div class="almanac light">
    <Masthead/>
    <BookNotices/>
    <main>
      <tabs.Tabs
        id="leaves"
        aria-label="Leaves of the almanac"
        items={Leaf.all}
        selected={@leaf}
        on.select={turn_to(value)}
      >
        view label(item) { {item.title} }
      </tabs.Tabs>
      <tabs.Panel id="leaves">
        match @leaf {
          :pick => <Pick key={tally.is_sample}/>
          :room => <Room/>
          :ledger => <Ledger/>
        }
      </tabs.Panel>
    </main>
    <Tailpiece/>
    <dialog.ConfirmDialog/>
    <toasts.ToastList/>
  </div>
}
