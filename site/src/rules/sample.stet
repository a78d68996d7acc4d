// Eight weeks of invented harvests. They're entered a day at a time through the book's own rules,
// and always end today.
import ./batch { BlockCount, Day, Label, Variety }
import ./book { BatchId, Book }

// In these stories, a day is given as a number of days ago.
data Crop { start: Int, days: Int, grams_per_block: Int }

data Story {
  name: Text,
  variety: Variety,
  blocks: BlockCount,
  shelved: Int,
  crops: List<Crop> = [],
  spoiled: List<Int> = [],
  pins: Int? = none,
  cleared: Int? = none,
}

fn Crop.new(start: Int, days: Int, grams_per_block: Int) -> Crop {
  Crop { start, days, grams_per_block }
}

// They're listed oldest first, so that a story's position is its batch's id.
const stories: List<Story> = [
  Story {
    name: "North Wall",
    variety: :pearl,
    blocks: 12,
    shelved: 58,
    crops: [Crop(47, 3, 560), Crop(34, 3, 350), Crop(19, 2, 170)],
    cleared: 13,
  },
  Story {
    name: "Cellar Door",
    variety: :blue,
    blocks: 14,
    shelved: 55,
    crops: [Crop(44, 3, 610), Crop(31, 2, 330), Crop(18, 2, 150)],
    spoiled: [25, 9],
    pins: 1,
  },
  Story {
    name: "Long Rack",
    variety: :pearl,
    blocks: 12,
    shelved: 48,
    crops: [Crop(38, 3, 590), Crop(26, 3, 370), Crop(12, 2, 200), Crop(1, 2, 60)],
  },
  Story {
    name: "Window Side",
    variety: :golden,
    blocks: 10,
    shelved: 32,
    crops: [Crop(22, 3, 460), Crop(8, 3, 340)],
    spoiled: [11],
  },
  Story {
    name: "Warm Corner",
    variety: :pink,
    blocks: 10,
    shelved: 22,
    crops: [Crop(14, 3, 490), Crop(2, 3, 330)],
  },
  Story { name: "Top Shelf", variety: :phoenix, blocks: 12, shelved: 12, crops: [Crop(1, 2, 400)] },
  Story { name: "Potting Bench", variety: :king, blocks: 8, shelved: 4 },
]

pub fn sample_book(today: Day) -> Book {
  var book = Book()
  for ago in reverse 0..=stories[0].shelved {
    for id, story in stories {
      enter_day(edit book, id, story, ago, today - ago) catch _ { panic("a story breaks a rule") }
    }
  }

  book.set_empty_places(2)
  book.set_arriving(11)
  book
}

fn enter_day(edit book: Book, id: BatchId, story: Story, ago: Int, day: Day) {
  if ago == story.shelved {
    book.shelve(Label {
      name: story.name,
      variety: story.variety,
      blocks: story.blocks,
      shelved: day,
    })
  }

  for index, crop in story.crops {
    if ago == crop.start and index > 0 { book.begin_flush(id) }
    if crop.start - crop.days < ago <= crop.start {
      fill_trays(edit book, id, crop.grams_per_block * story.blocks / crop.days, day)
    }
  }

  if story.spoiled.has(ago) { book.throw_out_block(id, day) }
  if story.pins == ago { book.mark_pins(id, day) }
  if story.cleared == ago { book.clear_batch(id, day) }
}

const full_tray_grams = 900

// Real trays never weigh the same, so these percentages are taken in turn.
const unevenness = [104, 88, 113, 97, 83, 109, 101, 92, 117, 95, 99]

fn fill_trays(edit book: Book, id: BatchId, grams: Int, day: Day) {
  count = grams.ceil_div(full_tray_grams)
  for _ in 0..count {
    percent = unevenness[book.trays.size % unevenness.size]
    book.add_tray(id, grams * percent / (100 * count), day)
  }
}
