// Going between the sample and her own book, and keeping a copy of that.
import browser
import time { Date }
import uploads
import widgets/dialog
import widgets/toasts
import ../calendar
import ../rules/backup { read_backup, write_backup }
import ../rules/book { Book }
import ../tally
import ../words

pub view BookNotices() {
  if tally.is_unreadable {
    <p class="alert danger" role="alert">
      "Your saved book can't be read. Open a copy from the Ledger, if you have one."
    </p>
  }
  if tally.has_save_failed {
    <p class="alert danger" role="alert">
      "This browser isn't saving. Save a copy from the Ledger before you leave."
    </p>
  }
  if tally.is_sample {
    <p class="note">
      "These harvests are invented. "
      if tally.is_unreadable {
        <button class="link" on.click={begin_again()}>"Begin a new book"</button>
      } else {
        <button class="link" on.click={leave_sample()}>"Open my own book"</button>
      }
    </p>
  }
}

// She may have been writing real trays in the sample.
action leave_sample() {
  skip if running

  is_sure = await dialog.confirm(
    "Put the sample away?",
    detail: "Anything that you wrote in it goes too.",
    accept: "Put it away",
    decline: "Keep looking",
  )
  if is_sure { tally.close_sample() }
}

pub view Keeping() {
  <section>
    <h2>"Keeping the Book"</h2>
    <p class="note">"It is kept in this browser and nowhere else, so save a copy now and then."</p>
    if tally.is_sample {
      <p class="note">"A copy has your own book, and none of the sample."</p>
    }
    <button disabled={tally.is_own_book_blank} on.click={save_copy()}>"Save a copy"</button>
    <uploads.FileButton
      accept=".json"
      multiple={false}
      on.files={for file in value { open_copy(file) }}
    >
      "Open a copy"
    </uploads.FileButton>
    if not tally.is_sample {
      <button
        on.click={
          tally.open_sample()
          Window.scroll("html", 0, 0)
        }
      >
        "Look at the sample"
      </button>
    }
  </section>
}

fn save_copy() {
  name = "flush-tally-{Date.from_day_number(calendar.look_at_clock())}.json"
  Files.download(File([write_backup(tally.newest_own_book())], name))
}

action open_copy(file: File) {
  skip if running

  text = await Files.read_text(file)
  book = read_backup(text else "") else {
    toasts.show("That file isn't a copy of a Flush Tally book.", kind: :error)
    return
  }

  hers = if tally.is_unreadable {
    "can't be read"
  } else {
    "has {words.trays(tally.own_tray_count)}"
  }

  is_sure = await dialog.confirm(
    "Replace your book with this copy?",
    detail: "Yours {hers}, and the copy has {book.trays.size}.",
    accept: "Replace it",
    decline: "Keep mine",
    is_destructive: true,
  )
  if is_sure { replace_with(book) }
}

action begin_again() {
  skip if running

  is_sure = await dialog.confirm(
    "Begin a new book?",
    detail: "The old one is saved to a file first, in case it can be mended.",
    accept: "Begin it",
    decline: "Not yet",
    is_destructive: true,
  )

  // Another tab may have opened a copy meanwhile.
  if is_sure and tally.unreadable_text() is not none { replace_with(Book()) }
}

fn replace_with(book: Book) {
  if tally.unreadable_text() is some(text) {
    Files.download(File([text], "flush-tally-unreadable.txt"))
  }

  tally.replace_own_book(book)
}
