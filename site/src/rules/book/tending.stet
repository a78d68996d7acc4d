// Taking a spoiled block or a whole batch off the shelves, and putting it back.
part of book

// The last block can't be thrown out by itself, since that's clearing the batch.
pub fn Book.throw_out_block(edit self, id: BatchId, today: Day) {
  claim succeeds == old (id < @batches.size and @batches[id].blocks_left() > 1)
  claim if fails { identical(self, old self) }
  claim if succeeds {
    @batches[id].blocks_left() == old @batches[id].blocks_left() - 1
  }

  // The block's harvest stays in the book, and so does each day that it has occupied.
  claim @trays == old @trays
  claim every first: Day {
    every last: Day {
      if succeeds and last <= today {
        @batches[id].block_days(first, last) == (old self).batches[id].block_days(first, last)
      }
    }
  }

  // From tomorrow, it takes no room.
  claim every day: Day {
    if succeeds and day > today {
      @batches[id].block_days(day, day) == (old self).batches[id].block_days(day, day) - 1
    }
  }

  claim if succeeds {
    was = (old self).batches[id]
    @batches[id] == Batch { ..was, spoiled: was.spoiled + [today] }
  }

  claim changes_only_batch(old self, self, id)

  if not @is_on_shelf(id) { fail Refusal.not_on_shelf }
  if @batches[id].blocks_left() == 1 { fail Refusal.last_block }
  @batches[id].spoiled.push(today)
}

// Takes back the last block that was thrown out, as if it had never left.
pub fn Book.put_block_back(edit self, id: BatchId) {
  claim succeeds == old @is_on_shelf(id)
  claim if fails {
    identical(self, old self)
  } else {
    @guessed_size == max(old @guessed_size, @blocks_standing())
  }

  claim if succeeds {
    was = (old self).batches[id]
    @batches[id] == Batch { ..was, spoiled: was.spoiled[..max(0, was.spoiled.size - 1)] }
  }

  claim changes_only_batch(old self, self, id)

  if not @is_on_shelf(id) { fail Refusal.not_on_shelf }
  _ = @batches[id].spoiled.pop()
  @grow_guess_to_fit()
}

pub fn Book.clear_batch(edit self, id: BatchId, today: Day) {
  claim succeeds == old @is_on_shelf(id)
  claim if fails { identical(self, old self) }
  claim if succeeds {
    @batches[id] == Batch { ..(old self).batches[id], cleared: today }
  }

  claim changes_only_batch(old self, self, id)

  if not @is_on_shelf(id) { fail Refusal.not_on_shelf }
  @batches[id].cleared = today
}

pub fn Book.put_batch_back(edit self, id: BatchId) {
  claim succeeds == old (id < @batches.size and not @is_name_taken(@batches[id].label.name))
  claim if fails {
    identical(self, old self)
  } else {
    @guessed_size == max(old @guessed_size, @blocks_standing())
  }

  claim if succeeds {
    @batches[id] == Batch { ..(old self).batches[id], cleared: none }
  }

  claim changes_only_batch(old self, self, id)

  if id >= @batches.size { fail Refusal.not_on_shelf }
  if @is_name_taken(@batches[id].label.name) { fail Refusal.name_is_taken }
  @batches[id].cleared = none
  @grow_guess_to_fit()
}
