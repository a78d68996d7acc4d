// Striking out a batch, which is the only change that moves the others.
part of book

// A batch that has been picked or has lost a block has a record, which the book never gives up.
pub fn Book.refusal_to_strike(self, id: BatchId) -> Refusal? {
  if not @is_on_shelf(id) { return :not_on_shelf }
  if @trays.any(tray => tray.batch == id) { return :has_trays }
  if @batches[id].spoiled.is_empty() { none } else { :has_spoiled_blocks }
}

// The same trays are there in the same order, each with its old batch, wherever that is now.
pub spec fn keeps_harvests(was: Book, now: Book) -> Bool {
  now.trays.size == was.trays.size and every at, tray in was.trays {
    now.trays[at] == Tray { ..tray, batch: now.trays[at].batch }
      and now.batches[now.trays[at].batch] == was.batches[tray.batch]
  }
}

// That batch had no trays and has gone. The later ones have each moved down one, with their trays.
pub spec fn Book.is_without(self, id: BatchId, was: Book) -> Bool {
  id < was.batches.size
    and was.trays.all(tray => tray.batch != id)
    and @batches == was.batches[..id] + was.batches[id + 1..]
    and @trays == was.trays.map(tray => Tray {
      ..tray,
      batch: if tray.batch > id { tray.batch - 1 } else { tray.batch },
    })
}

// Takes out a batch that was written in by mistake.
pub fn Book.strike_out(edit self, id: BatchId) {
  claim succeeds
    == old (@is_on_shelf(id)
      and @batches[id].spoiled.is_empty()
      and @trays.all(tray => tray.batch != id))
  claim if fails { identical(self, old self) }
  claim if succeeds { @is_without(id, old self) }
  claim if succeeds {
    @blocks_standing() == old (@blocks_standing() - @batches[id].label.blocks)
  }

  claim @arriving == old @arriving
  claim if @given_size() is none { @empty_places() == old @empty_places() }

  // No harvest is lost or passed to another batch, and no spoiled block loses its days.
  claim keeps_harvests(old self, self)
  claim every day: Day { @total_on(day) == (old self).total_on(day) }
  claim @batches.flat_map(batch => batch.spoiled) == (old @batches).flat_map(batch => batch.spoiled)

  if @refusal_to_strike(id) is some(refusal) { fail refusal }

  @grow_guess_to_fit()  // An edited copy's guess may be too low to take anything from.
  @shift_guess(-@batches[id].label.blocks)
  _ = @batches.remove(id)
  for edit tray in @trays {
    if tray.batch > id { tray.batch -= 1 }
  }
}
