// Writing in a batch, and correcting its label.
part of book

pub fn Book.is_name_taken(self, name: Str) -> Bool {
  @batches.any(batch => batch.is_on_shelf() and batch.label.name == name)
}

pub fn Book.shelve(edit self, label: Label) -> ignorable BatchId {
  claim fails == old @is_name_taken(label.name)
  claim if fails { identical(self, old self) }
  claim if succeeds {
    @batches == old @batches + [Batch { label }] and result == old @batches.size
  }

  // A batch that's older than the book was already on the shelves, so no blocks have come in.
  spec delivered = if label.has_fruited_before { 0 } else { label.blocks }
  claim if succeeds { @arriving == max(0, old @arriving - delivered) }
  claim if succeeds and @given_size() is none {
    @empty_places() == max(0, old @empty_places() - delivered)
  }

  if @is_name_taken(label.name) { fail Refusal.name_is_taken }
  if label.has_fruited_before {
    @shift_guess(label.blocks)  // It brings the places that it already stands in.
  } else {
    @arriving = max(0, @arriving - label.blocks)
  }

  @batches.push(Batch { label })
  @grow_guess_to_fit()
  @batches.size - 1
}

spec fn Book.fits_history(self, id: BatchId, label: Label) -> Bool {
  id < @batches.size
    and label.blocks > @batches[id].spoiled.size
    and @batches[id].spoiled.all(day => day >= label.shelved)
    and @trays.all(tray => tray.batch != id or tray.day >= label.shelved)
}

fn Book.may_be_named(self, id: BatchId, name: Str) -> Bool {
  name == @batches[id].label.name or not @is_name_taken(name)
}

// Corrects a label, unless it would contradict what has happened to the batch since.
pub fn Book.relabel(edit self, id: BatchId, label: Label) {
  claim succeeds
    == old (@is_on_shelf(id) and @fits_history(id, label) and @may_be_named(id, label.name))
  claim if fails { identical(self, old self) }
  claim if succeeds { @batches[id] == Batch { ..(old self).batches[id], label } }
  claim changes_only_batch(old self, self, id)
  claim if @given_size() is none { @empty_places() == old @empty_places() }

  if not @is_on_shelf(id) { fail Refusal.not_on_shelf }
  if not @may_be_named(id, label.name) { fail Refusal.name_is_taken }
  if label.blocks <= @batches[id].spoiled.size { fail Refusal.too_few_blocks }
  was_picked_earlier = @trays.any(tray => tray.batch == id and tray.day < label.shelved)
  had_spoiled_earlier = @batches[id].spoiled.any(day => day < label.shelved)
  if was_picked_earlier or had_spoiled_earlier { fail Refusal.shelved_too_late }

  @shift_guess(label.blocks - @batches[id].label.blocks)
  @batches[id].label = label
}
