// The two marks that spare a batch: Keep, and Pins showing.
part of book

pub fn Book.keep(edit self, id: BatchId, today: Day) {
  claim succeeds == old @is_on_shelf(id)
  claim if fails { identical(self, old self) }
  claim if succeeds {
    @batches[id] == Batch { ..(old self).batches[id], kept: today }
  }

  claim changes_only_batch(old self, self, id)

  if not @is_on_shelf(id) { fail Refusal.not_on_shelf }
  @batches[id].kept = today
}

pub fn Book.let_go(edit self, id: BatchId) {
  claim succeeds == old @is_on_shelf(id)
  claim if fails { identical(self, old self) }
  claim if succeeds {
    @batches[id] == Batch { ..(old self).batches[id], kept: none }
  }

  claim changes_only_batch(old self, self, id)

  if not @is_on_shelf(id) { fail Refusal.not_on_shelf }
  @batches[id].kept = none
}

pub fn Book.mark_pins(edit self, id: BatchId, today: Day) {
  claim succeeds == old @is_on_shelf(id)
  claim if fails { identical(self, old self) } else { @spec_pins_marked_on(id) == today }
  claim if succeeds {
    @batches[id] == Batch { ..(old self).batches[id], pins: @batches[id].pins }
  }

  claim changes_only_batch(old self, self, id)

  if not @is_on_shelf(id) { fail Refusal.not_on_shelf }
  @batches[id].pins = PinMark { day: today, position: @trays.size }
}

pub fn Book.unmark_pins(edit self, id: BatchId) {
  claim succeeds == old @is_on_shelf(id)
  claim if fails { identical(self, old self) }
  claim if succeeds {
    @batches[id] == Batch { ..(old self).batches[id], pins: none }
  }

  claim changes_only_batch(old self, self, id)

  if not @is_on_shelf(id) { fail Refusal.not_on_shelf }
  @batches[id].pins = none
}

// The day that she last pressed Pins showing, however long ago. It's none if she has unmarked them,
// or if a tray has begun a flush since.
pub fn Book.pins_marked_on(self, id: BatchId) -> Day? {
  claim result == @spec_pins_marked_on(id)

  mark = try @batches[id].pins
  var begun = Set<Int>()
  for at, tray in @trays {
    invariant every number: Int {
      begun.has(number) == any earlier in 0..at {
        @trays[earlier].batch == id and @trays[earlier].flush == number
      }
    }

    if tray.batch != id or begun.has(tray.flush) { continue }
    if at >= mark.position { return none }
    begun.add(tray.flush)
  }

  mark.day
}

// This is what `pins_marked_on` has to give, and is only for claims.
pub spec fn Book.spec_pins_marked_on(self, id: BatchId) -> Day? {
  mark = try @batches[id].pins
  if begins_no_flush(@trays, id, mark.position) { mark.day } else { none }
}

// Each of the batch's trays from this position on has an earlier one in its flush.
spec fn begins_no_flush(trays: [Tray], id: BatchId, position: Int) -> Bool {
  every at, tray in trays {
    if at >= position and tray.batch == id {
      any earlier in 0..at {
        trays[earlier].batch == id and trays[earlier].flush == tray.flush
      }
    }
  }
}
