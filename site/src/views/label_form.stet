// The form for shelving a batch, and for correcting its label afterward.
import icons { Icon }
import time { Date }
import unicode
import widgets/dialog
import ../calendar
import ../rules/batch { BlockCount, Label, Variety, max_blocks }
import ../tally
import ../words

const max_name_length = 30

pub view ShelveButton() {
  var is_open = false

  // The form suggests today's date, which may have changed while the phone slept.
  fn open_form() {
    calendar.look_at_clock()
    @is_open = true
  }

  <button class="centered" on.click={open_form()}>
    <Icon name={icons.plus}/>"Shelve a batch"
  </button>
  if @is_open {
    <LabelForm
      title="A new batch"
      label={suggested_label()}
      on.save={if tally.shelve(value) { @is_open = false }}
      on.close={@is_open = false}
    />
  }
}

// A new batch is most likely the blocks that she was expecting.
fn suggested_label() -> Label {
  blocks = BlockCount.of(tally.open_book.arriving) else 12
  Label { name: "", variety: :pearl, blocks, shelved: calendar.today }
}

pub view LabelForm(title: Str, label: Label, on.save: Label, on.close) {
  var name = label.name
  var variety = label.variety
  var blocks: Int? = label.blocks
  var shelved: Date? = Date.from_day_number(label.shelved)
  var has_fruited_before = label.has_fruited_before
  var problem = ""

  fn refuse(reason: Str) { @problem = reason }

  fn save() {
    trimmed = unicode.trim(@name)
    if trimmed.is_empty() { return refuse("Give the batch a name.") }
    if trimmed != label.name and tally.open_book.is_name_taken(trimmed) {
      return refuse(words.explain(:name_is_taken))
    }

    count =
      BlockCount.of(@blocks else 0) else return refuse("A batch has from 1 to {max_blocks} blocks.")
    day = @shelved?.day_number() else return refuse("Give the date too.")
    if day > calendar.look_at_clock() { return refuse("That day hasn't come yet.") }
    if day != label.shelved and day < calendar.today - 365 {
      return refuse("That is over a year ago.")
    }

    on.save(Label {
      name: trimmed,
      variety: @variety,
      blocks: count,
      shelved: day,
      has_fruited_before: @has_fruited_before,
    })
  }

  <dialog.Sheet side={:bottom} class="slip" aria-label={title} on.close={on.close()}>
    <form on.submit={save()}>
      <h2>{title}</h2>
      <label>
        "Name"
        <input
          value={edit @name}
          maxlength={max_name_length}
          placeholder="Where it stands, such as Rack 2"
        />
      </label>
      <label>
        "Variety"
        <select value={edit @variety}>
          for choice in Variety.all { <option value={choice.name}>{choice.title}</option> }
        </select>
      </label>
      <label>"Blocks shelved" <input inputmode="numeric" value={edit @blocks}/></label>
      <label>
        <input type="checkbox" checked={edit @has_fruited_before}/>
        "It had fruited before I began this book"
      </label>
      <label>
        if @has_fruited_before { "Last picked on" } else { "Shelved on" }
        <input type="date" value={edit @shelved}/>
      </label>
      if @problem != "" { <p class="danger" role="alert">{@problem}</p> }
      <footer>
        <button type="button" on.click={on.close()}>"Cancel"</button>
        <button class="primary">"Write it in"</button>
      </footer>
    </form>
  </dialog.Sheet>
}
