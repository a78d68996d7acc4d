// A batch is a set of blocks that went on the shelf together.
import json { Json }
import time

// A day on the grower's own calendar, counted from January 1, 1970.
pub type Day = time.DayNumber

pub const max_blocks = 999

pub type BlockCount = Int where 1 <= it <= max_blocks

pub table Variety | title: Str {
  pearl           | "Pearl oyster"
  blue            | "Blue oyster"
  golden          | "Golden oyster"
  pink            | "Pink oyster"
  phoenix         | "Phoenix oyster"
  king            | "King oyster"
}

// What the grower writes down when she shelves a batch.
pub data Label {
  name: Text,
  variety: Variety,
  blocks: BlockCount,
  shelved: Day,

  // This is for a batch that's older than the book. Its `shelved` is then the day of its last pick.
  has_fruited_before: Bool = false,
}

pub type FlushNumber = Int where it >= 1

// The mark stays in the book when a tray ends it, so undoing that tray brings it back.
pub data PinMark {
  day: Day,

  // The batch's trays from this position in the book onward were entered after the mark.
  position: Size,
}

pub data Batch {
  label: Label,
  flush: FlushNumber = 1,   // The flush that the next tray will join.
  spoiled: List<Day> = [],  // The day that each spoiled block was thrown out.
  cleared: Day? = none,
  kept: Day? = none,  // The day that she last pressed Keep.
  pins: PinMark? = none,
} where spoiled.size < label.blocks

pub Batch is Json

pub fn Batch.is_on_shelf(self) -> Bool { @cleared is none }

pub fn Batch.blocks_left(self) -> Int {
  claim if @cleared is none { result + @spoiled.size == @label.blocks } else { result == 0 }

  if @is_on_shelf() { @label.blocks - @spoiled.size } else { 0 }
}

// The shelf room that the batch took from `first` through `last`. One block for one day is a
// block-day, and a spoiled block counts up to and including the day that it was thrown out.
pub fn Batch.block_days(self, first: Day, last: Day) -> Int {
  sound_blocks = @label.blocks - @spoiled.size
  sound_blocks * days_through(first, last)
    + @spoiled.sum(day => days_through(first, min(day, last)))
}

fn days_through(first: Day, last: Day) -> Int { max(0, last - first + 1) }

// The blocks that hadn't been thrown out before this day.
pub spec fn Batch.blocks_on(self, day: Int) -> Int {
  @label.blocks - @spoiled.count(gone => gone < day)
}

// Counted a day at a time, each day adds the blocks that stood on it.
pub proof fn each_day_adds_its_blocks(batch: Batch, first: Day, day: Day) {
  spec standing = batch.blocks_on(day)
  claim batch.block_days(day, day) == standing
  claim if first < day {
    batch.block_days(first, day) == batch.block_days(first, day - 1) + standing
  }
}

pub proof fn block_days_add_up(batch: Batch, first: Day, last: Day) {
  claim batch.block_days(first, last)
    == range_list(first, last + 1).sum(day => batch.blocks_on(day))
  decreases max(0, last - first)

  each_day_adds_its_blocks(batch, first, last)
  if first < last { block_days_add_up(batch, first, last - 1) }
}
