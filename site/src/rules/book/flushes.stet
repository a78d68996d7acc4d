// Which flush a batch's next tray will join.
part of book

fn Book.has_picked_current_flush(self, id: BatchId) -> Bool {
  id < @batches.size and @trays.any(tray => tray.batch == id and tray.flush == @batches[id].flush)
}

// A flush with no trays can't be followed by another, so a second tap does no harm.
pub fn Book.begin_flush(edit self, id: BatchId) {
  claim succeeds == old (@is_on_shelf(id) and @has_picked_current_flush(id))
  claim if fails {
    identical(self, old self)
  } else {
    @batches[id].flush == old @batches[id].flush + 1 and not @has_picked_current_flush(id)
  }

  claim if succeeds {
    @batches[id] == Batch { ..(old self).batches[id], flush: @batches[id].flush }
  }

  claim changes_only_batch(old self, self, id)

  if not @is_on_shelf(id) { fail Refusal.not_on_shelf }
  if not @has_picked_current_flush(id) { fail Refusal.flush_is_empty }
  @batches[id].flush += 1
}

// Takes back a flush that was marked by mistake, as long as it has no trays.
pub fn Book.unmark_flush(edit self, id: BatchId) {
  claim succeeds
    == old (@is_on_shelf(id) and @batches[id].flush > 1 and not @has_picked_current_flush(id))
  claim if fails {
    identical(self, old self)
  } else {
    @batches[id].flush == old @batches[id].flush - 1
  }

  claim if succeeds {
    @batches[id] == Batch { ..(old self).batches[id], flush: @batches[id].flush }
  }

  claim changes_only_batch(old self, self, id)

  if not @is_on_shelf(id) { fail Refusal.not_on_shelf }
  @go_back_to_flush(id, @batches[id].flush - 1)
}

// Turns the batch to the flush that she named in answer to "Has a new flush begun?". That's either
// a new one, or one that it's on or can go back to.
pub fn Book.follow_answer(edit self, id: BatchId, number: FlushNumber) {
  claim if fails { identical(self, old self) }
  claim if succeeds {
    @batches[id] == Batch { ..(old self).batches[id], flush: number }
  }

  claim changes_only_batch(old self, self, id)

  if not @is_on_shelf(id) { fail Refusal.not_on_shelf }
  if number - 1 == @batches[id].flush { return @begin_flush(id) }

  // The question only offers a flush that the batch can go back to. So if that's refused, another
  // tab has since weighed a tray to a later one, and she has to be asked afresh.
  @go_back_to_flush(id, number) catch _ { fail Refusal.out_of_date }
}

// It only goes back over empty flushes, of which Undo may have left several.
fn Book.go_back_to_flush(edit self, id: BatchId, number: Int) {
  require id < @batches.size

  would_strand_trays = @trays.any(tray => tray.batch == id and tray.flush > number)
  if would_strand_trays or not (1 <= number <= @batches[id].flush) { fail Refusal.flush_is_not_new }
  @batches[id].flush = number
}
