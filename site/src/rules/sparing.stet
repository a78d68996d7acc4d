// Why a batch shouldn't be cleared just now, however it stands.
import ./batch { Day }
import ./book { BatchId, Book, Tray }
import ./flush { Flush }

pub type Reason = | being_picked

pub data Sparing { is_being_picked: Bool }

pub fn Sparing.reason(self) -> Reason? {
  if @is_being_picked { :being_picked } else { none }
}

pub fn sparing_of(book: Book, id: BatchId, flushes: [Flush], today: Day) -> Sparing {
  claim result.is_being_picked == any flush in flushes {
    not flush.is_finished and any tray in book.trays {
      tray.batch == id and tray.flush == flush.number and (tray.day == today or tray.day == today - 1)
    }
  }

  Sparing {
    is_being_picked: flushes.any(flush => not flush.is_finished and has_recent_tray(book.trays, id, flush.number, today)),
  }
}

// The flush's last pick won't do, since that's in the future if the clock has been set back.
fn has_recent_tray(trays: [Tray], id: BatchId, number: Int, today: Day) -> Bool {
  trays.any(tray => tray.batch == id and tray.flush == number and 0 <= today - tray.day <= 1)
}
