// Which flush a batch's next tray will join.
part of book

fn Book.has_picked_current_flush(self, id: BatchId) -> Bool {
  id < @batches.size and @trays.any(tray => tray.batch == id and tray.flush == @batches[id].flush)
}

// A flush with no trays can't be followed by another, so a second tap does no harm.
pub fn Book.begin_flush(edit self, id: BatchId) {
  claim succeeds == old (@is_on_shelf(id) and @has_picked_current_flush(id))
  claim if fails {
    identical(self, old self)
  } else {
    @batches[id].flush == old @batches[id].flush + 1 and not @has_picked_current_flush(id)
  }

  claim if succeeds {
    @batches[id] == Batch { ..(old self).batches[id], flush: @batches[id].flush }
  }

  claim changes_only_batch(old self, self, id)

  if not @is_on_shelf(id) { fail Refusal.not_on_shelf }
  if not @has_picked_current_flush(id) { fail Refusal.flush_is_empty }
  @batches[id].flush += 1
}

// Takes back a flush that was marked by mistake, as long as it has no trays.
pub fn Book.unmark_flush(edit self, id: BatchId) {
  claim succeeds
    == old (@is_on_shelf(id) and @batches[id].flush > 1 and not @has_picked_current_flush(id))
  claim if fails {
    identical(self, old self)
  } else {
    @batches[id].flush == old @batches[id].flush - 1
  }

  claim if succeeds {
    @batches[id] == Batch { ..(old self).batches[id], flush: @batches[id].flush }
  }

  claim changes_only_batch(old self, self, id)

  if not @is_on_shelf(id) { fail Refusal.not_on_shelf }
  if @batches[id].flush == 1 or @has_picked_current_flush(id) { fail Refusal.flush_is_not_new }
  @batches[id].flush -= 1
}

// Has the next tray join the flush of the batch's last tray, or else a new one. Undo may have left
// several empty flushes to go back over.
pub fn Book.turn_to_flush(edit self, id: BatchId, number: FlushNumber) {
  claim if fails { identical(self, old self) }
  claim if succeeds {
    @batches[id] == Batch { ..(old self).batches[id], flush: number }
  }

  claim changes_only_batch(old self, self, id)

  if not @is_on_shelf(id) { fail Refusal.not_on_shelf }
  if number > @batches[id].flush + 1 { fail Refusal.out_of_date }
  if number > @batches[id].flush { return @begin_flush(id) }
  if @trays.any(tray => tray.batch == id and tray.flush > number) { fail Refusal.out_of_date }
  @batches[id].flush = number
}
