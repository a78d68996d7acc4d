// A batch is a set of blocks that went on the shelf together.
import time

// A day on the grower's own calendar, counted from January 1, 1970.
pub type Day = time.DayNumber

pub const max_blocks = 999

pub type BlockCount = Int where 1 <= it <= max_blocks

pub table Variety | title: Str {
  pearl           | "Pearl oyster"
  blue            | "Blue oyster"
  golden          | "Golden oyster"
  pink            | "Pink oyster"
  phoenix         | "Phoenix oyster"
  king            | "King oyster"
}

// What the grower writes down when she shelves a batch.
pub data Label { name: Text, variety: Variety, blocks: BlockCount, shelved: Day }

pub type FlushNumber = Int where it >= 1

pub data Batch {
  label: Label,
  flush: FlushNumber = 1,  // The flush that the next tray will join.
}
