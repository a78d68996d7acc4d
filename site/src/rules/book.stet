// The book holds what the grower has entered, and nothing else. Every total and score is worked out
// from it, so none of them can drift away from the trays.
import json { Json }
import ./batch { Batch, Day, FlushNumber, Label, PinMark }

pub const max_grams = 9999

pub type Grams = Int where 1 <= it <= max_grams

pub type PlaceCount = Int where 0 <= it <= 99_999

// It's 0 until she gives it. It may be more than she could type, since it takes in the blocks
// standing.
type ShelfSize = Int where it >= 0

// A batch's position in the book. It goes down by one when an earlier batch is struck out.
pub type BatchId = Size

pub data Tray { batch: BatchId, flush: FlushNumber, day: Day, grams: Grams }

pub type Refusal =
  | not_on_shelf
  | flush_is_empty
  | flush_is_not_new
  | last_block
  | too_few_blocks
  | shelved_too_late
  | name_is_taken
  | has_trays
  | has_spoiled_blocks
  | not_last_tray
  | out_of_date
  | unreadable

pub type Book {
  pub readonly batches: List<Batch> = [],
  pub readonly trays: List<Tray> = [],  // In the order that they were entered, whatever the batch.
  places: Int = 0,                      // How many blocks the shelves seem to hold.
  pub readonly arriving: PlaceCount = 0,

  // This overrules `places`, which is still kept up in case she rubs this out.
  pub readonly shelf_size: ShelfSize = 0,
}
  // A tray names one flush of one batch, and that flush exists.
  claim every tray in @trays {
    tray.batch < @batches.size and tray.flush <= @batches[tray.batch].flush
  }

  // These hold for every change to the book, including one that's added later. They go by
  // position, so strike_out has its own claims that it keeps the same things.
  claim every method except [add_tray, undo, undo_named, strike_out] { @trays == old @trays }
  claim every method except [put_block_back, strike_out] {
    keeps_spoiled_days(old @batches, @batches)
  }
  claim every method except [relabel, strike_out] { keeps_labels(old @batches, @batches) }
  claim every method except [set_shelf_size, set_empty_places] { @shelf_size == old @shelf_size }
  claim every method except [set_arriving] {
    @arriving == old @arriving or has_taken_delivery(old @batches, @batches)
  }
  claim every method except [keep, let_go, mark_pins, unmark_pins, add_tray, strike_out] {
    keeps_marks(old @batches, @batches)
  }
  claim every method {
    if are_told_apart(old @batches) { are_told_apart(@batches) }
  }

pub Book is Json

spec fn keeps_spoiled_days(was: [Batch], now: [Batch]) -> Bool {
  was.size <= now.size and every id in 0..was.size { was[id].spoiled.is_prefix_of(now[id].spoiled) }
}

spec fn keeps_labels(was: [Batch], now: [Batch]) -> Bool {
  was.size <= now.size and every id in 0..was.size { now[id].label == was[id].label }
}

// One batch has been written in, and it isn't older than the book.
pub spec fn has_taken_delivery(was: [Batch], now: [Batch]) -> Bool {
  now.size == was.size + 1 and not now[was.size].label.has_fruited_before
}

spec fn keeps_marks(was: [Batch], now: [Batch]) -> Bool {
  was.size <= now.size and every id in 0..was.size {
    now[id].kept == was[id].kept and now[id].pins == was[id].pins
  }
}

// The advice and Undo only give a batch's name. A book that was saved with two of a name still has
// to open, so this is claimed of each change and not of every book.
spec fn are_told_apart(batches: [Batch]) -> Bool {
  every later in 0..batches.size {
    every earlier in 0..later {
      if batches[earlier].cleared is none and batches[later].cleared is none {
        batches[earlier].label.name != batches[later].label.name
      }
    }
  }
}

// The trays, the other batches and the blocks arriving are all as they were.
spec fn changes_only_batch(was: Book, now: Book, id: BatchId) -> Bool {
  now.trays == was.trays
    and now.arriving == was.arriving
    and now.batches.size == was.batches.size
    and every other in 0..was.batches.size {
      other == id or now.batches[other] == was.batches[other]
    }
}

pub fn Book.new() -> Book { Book {} }

pub fn Book.total_on(self, day: Int) -> Int {
  @trays.filter(tray => tray.day == day).sum(tray => tray.grams)
}

pub fn Book.trays_of(self, id: BatchId) -> List<Tray> { @trays.filter(tray => tray.batch == id) }

pub fn Book.is_on_shelf(self, id: BatchId) -> Bool {
  claim result == (@batches.get(id) is some(batch) and batch.cleared is none)

  id < @batches.size and @batches[id].is_on_shelf()
}

fn Book.has_picked_current_flush(self, id: BatchId) -> Bool {
  id < @batches.size and @trays.any(tray => tray.batch == id and tray.flush == @batches[id].flush)
}

// Each of the batch's trays from this position on has an earlier one in its flush.
spec fn begins_no_flush(trays: [Tray], id: BatchId, position: Int) -> Bool {
  every at, tray in trays {
    if at >= position and tray.batch == id {
      any earlier in 0..at {
        trays[earlier].batch == id and trays[earlier].flush == tray.flush
      }
    }
  }
}

// The day that the batch was marked for pins, unless a tray has begun a flush since.
spec fn day_of_mark(pins: PinMark?, trays: [Tray], id: BatchId) -> Day? {
  mark = try pins
  if begins_no_flush(trays, id, mark.position) { mark.day } else { none }
}

pub spec fn Book.day_of_pins(self, id: BatchId) -> Day? {
  day_of_mark(@batches[id].pins, @trays, id)
}

pub fn Book.pinned_on(self, id: BatchId) -> Day? {
  claim result == @day_of_pins(id)

  mark = try @batches[id].pins
  var begun = Set<Int>()
  for at, tray in @trays {
    invariant every number: Int {
      begun.has(number) == any earlier in 0..at {
        @trays[earlier].batch == id and @trays[earlier].flush == number
      }
    }

    if tray.batch != id or begun.has(tray.flush) { continue }
    if at >= mark.position { return none }
    begun.add(tray.flush)
  }

  mark.day
}

pub fn Book.is_name_taken(self, name: Str) -> Bool {
  @batches.any(batch => batch.is_on_shelf() and batch.label.name == name)
}

pub fn Book.shelve(edit self, label: Label) -> ignorable BatchId {
  claim fails == old @is_name_taken(label.name)
  claim if fails { identical(self, old self) }
  claim if succeeds {
    @batches == old @batches + [Batch { label }] and result == old @batches.size
  }

  // A batch that's older than the book was already on the shelves, so no blocks have come in.
  spec delivered = if label.has_fruited_before { 0 } else { label.blocks }
  claim if succeeds { @arriving == max(0, old @arriving - delivered) }
  claim if succeeds and @shelf_size == 0 {
    @empty_places() == max(0, old @empty_places() - delivered)
  }

  if @is_name_taken(label.name) { fail Refusal.name_is_taken }
  if label.has_fruited_before {
    @places = max(@places, @blocks_standing()) + label.blocks
  } else {
    @arriving = max(0, @arriving - label.blocks)
  }

  @batches.push(Batch { label })
  @grow_to_fit()
  @batches.size - 1
}

pub fn Book.add_tray(edit self, id: BatchId, grams: Grams, today: Day) {
  claim succeeds == old @is_on_shelf(id)
  claim if fails { identical(self, old self) }
  claim if succeeds {
    @trays == old @trays + [Tray { batch: id, flush: @batches[id].flush, day: today, grams }]
  }

  claim if succeeds { @total_on(today) == old @total_on(today) + grams }
  claim every day: Day { day == today or @total_on(day) == (old self).total_on(day) }
  claim identical(self, Book { ..old self, trays: @trays, batches: @batches })
  claim @batches.size == old @batches.size and every other, was in old @batches {
    @batches[other] == if other == id { Batch { ..was, pins: @batches[id].pins } } else { was }
  }

  // It ends its batch's pins just if it's the first of its flush, and never ends another's.
  claim every other in 0..@batches.size {
    if succeeds and other == id and not old @has_picked_current_flush(id) {
      @day_of_pins(other) is none
    } else {
      @day_of_pins(other) == (old self).day_of_pins(other)
    }
  }

  // Without this tray, as undo would leave it, the mark stands just if it did, with its old date.
  claim if succeeds {
    day_of_mark(@batches[id].pins, old @trays, id) == (old self).day_of_pins(id)
  }

  if not @is_on_shelf(id) { fail Refusal.not_on_shelf }

  // Undo may have taken trays from before the mark, and this one still comes after it.
  if edit @batches[id].pins is some(mark) { mark.position = min(mark.position, @trays.size) }
  @trays.push(Tray { batch: id, flush: @batches[id].flush, day: today, grams })
}

// Removes the last tray that was entered, and returns it. It isn't told which batch is open, so
// switching batches can't change what it does.
pub fn Book.undo(edit self) -> Tray? {
  claim (result is none) == old @trays.is_empty()
  claim if result is none { identical(self, old self) }
  claim if result is some(tray) { @trays + [tray] == old @trays }
  claim if result is some(tray) {
    @total_on(tray.day) == (old self).total_on(tray.day) - tray.grams
  }

  claim identical(self, Book { ..old self, trays: @trays })

  // It never ends a batch's pins, even if it takes a tray from before the mark.
  claim every id in 0..@batches.size {
    if (old self).day_of_pins(id) is some(day) { @day_of_pins(id) == day }
  }

  @trays.pop()
}

// She agrees to lose the tray that the page names, and another tab may have entered one since.
pub fn Book.undo_named(edit self, named: Tray) {
  claim succeeds == (old @trays.last() == named)
  claim if fails { identical(self, old self) } else { @trays + [named] == old @trays }
  claim identical(self, Book { ..old self, trays: @trays })

  if @trays.last() != named { fail Refusal.not_last_tray }
  _ = @undo()
}

// A flush with no trays can't be followed by another, so a second tap does no harm.
pub fn Book.begin_flush(edit self, id: BatchId) {
  claim succeeds == old (@is_on_shelf(id) and @has_picked_current_flush(id))
  claim if fails {
    identical(self, old self)
  } else {
    @batches[id].flush == old @batches[id].flush + 1 and not @has_picked_current_flush(id)
  }

  claim if succeeds {
    @batches[id] == Batch { ..(old self).batches[id], flush: @batches[id].flush }
  }

  claim changes_only_batch(old self, self, id) and @places == old @places

  if not @is_on_shelf(id) { fail Refusal.not_on_shelf }
  if not @has_picked_current_flush(id) { fail Refusal.flush_is_empty }
  @batches[id].flush += 1
}

// Takes back a flush that was marked by mistake, as long as it has no trays.
pub fn Book.unmark_flush(edit self, id: BatchId) {
  claim succeeds
    == old (@is_on_shelf(id) and @batches[id].flush > 1 and not @has_picked_current_flush(id))
  claim if fails {
    identical(self, old self)
  } else {
    @batches[id].flush == old @batches[id].flush - 1
  }

  claim if succeeds {
    @batches[id] == Batch { ..(old self).batches[id], flush: @batches[id].flush }
  }

  claim changes_only_batch(old self, self, id) and @places == old @places

  if not @is_on_shelf(id) { fail Refusal.not_on_shelf }
  if @batches[id].flush == 1 or @has_picked_current_flush(id) { fail Refusal.flush_is_not_new }
  @batches[id].flush -= 1
}

// Has the next tray join the flush of the batch's last tray, or else a new one. Undo may have left
// several empty flushes to go back over.
pub fn Book.turn_to_flush(edit self, id: BatchId, number: FlushNumber) {
  claim if fails { identical(self, old self) }
  claim if succeeds {
    @batches[id] == Batch { ..(old self).batches[id], flush: number }
  }

  claim changes_only_batch(old self, self, id) and @places == old @places

  if not @is_on_shelf(id) { fail Refusal.not_on_shelf }
  if number > @batches[id].flush + 1 { fail Refusal.out_of_date }
  if number > @batches[id].flush { return @begin_flush(id) }
  if @trays.any(tray => tray.batch == id and tray.flush > number) { fail Refusal.out_of_date }
  @batches[id].flush = number
}

// The last block can't be thrown out by itself, since that's clearing the batch.
pub fn Book.throw_out_block(edit self, id: BatchId, today: Day) {
  claim succeeds == old (id < @batches.size and @batches[id].blocks_left() > 1)
  claim if fails { identical(self, old self) }
  claim if succeeds {
    @batches[id].blocks_left() == old @batches[id].blocks_left() - 1
  }

  // The block's harvest stays in the book, and so does each day that it has occupied.
  claim @trays == old @trays
  claim every first: Day {
    every last: Day {
      if succeeds and last <= today {
        @batches[id].block_days(first, last) == (old self).batches[id].block_days(first, last)
      }
    }
  }

  // From tomorrow, it takes no room.
  claim every day: Day {
    if succeeds and day > today {
      @batches[id].block_days(day, day) == (old self).batches[id].block_days(day, day) - 1
    }
  }

  claim if succeeds {
    was = (old self).batches[id]
    @batches[id] == Batch { ..was, spoiled: was.spoiled + [today] }
  }

  claim changes_only_batch(old self, self, id) and @places == old @places

  if not @is_on_shelf(id) { fail Refusal.not_on_shelf }
  if @batches[id].blocks_left() == 1 { fail Refusal.last_block }
  @batches[id].spoiled.push(today)
}

// Takes back the last block that was thrown out, as if it had never left.
pub fn Book.put_block_back(edit self, id: BatchId) {
  claim succeeds == old @is_on_shelf(id)
  claim if fails {
    identical(self, old self)
  } else {
    @places == max(old @places, @blocks_standing())
  }

  claim if succeeds {
    was = (old self).batches[id]
    @batches[id] == Batch { ..was, spoiled: was.spoiled[..max(0, was.spoiled.size - 1)] }
  }

  claim changes_only_batch(old self, self, id)

  if not @is_on_shelf(id) { fail Refusal.not_on_shelf }
  _ = @batches[id].spoiled.pop()
  @grow_to_fit()
}

pub fn Book.clear_batch(edit self, id: BatchId, today: Day) {
  claim succeeds == old @is_on_shelf(id)
  claim if fails { identical(self, old self) }
  claim if succeeds {
    @batches[id] == Batch { ..(old self).batches[id], cleared: today }
  }

  claim changes_only_batch(old self, self, id) and @places == old @places

  if not @is_on_shelf(id) { fail Refusal.not_on_shelf }
  @batches[id].cleared = today
}

pub fn Book.put_batch_back(edit self, id: BatchId) {
  claim succeeds == old (id < @batches.size and not @is_name_taken(@batches[id].label.name))
  claim if fails {
    identical(self, old self)
  } else {
    @places == max(old @places, @blocks_standing())
  }

  claim if succeeds {
    @batches[id] == Batch { ..(old self).batches[id], cleared: none }
  }

  claim changes_only_batch(old self, self, id)

  if id >= @batches.size { fail Refusal.not_on_shelf }
  if @is_name_taken(@batches[id].label.name) { fail Refusal.name_is_taken }
  @batches[id].cleared = none
  @grow_to_fit()
}

// A batch that has been picked or has lost a block has a record, which the book never gives up.
pub fn Book.refusal_to_strike(self, id: BatchId) -> Refusal? {
  if not @is_on_shelf(id) { return :not_on_shelf }
  if @trays.any(tray => tray.batch == id) { return :has_trays }
  if @batches[id].spoiled.is_empty() { none } else { :has_spoiled_blocks }
}

// The same trays are there in the same order, each with its old batch, wherever that is now.
pub spec fn keeps_harvests(was: Book, now: Book) -> Bool {
  now.trays.size == was.trays.size and every at, tray in was.trays {
    now.trays[at] == Tray { ..tray, batch: now.trays[at].batch }
      and now.batches[now.trays[at].batch] == was.batches[tray.batch]
  }
}

// That batch had no trays and has gone. The later ones have each moved down one, with their trays.
pub spec fn Book.is_without(self, id: BatchId, was: Book) -> Bool {
  id < was.batches.size
    and was.trays.all(tray => tray.batch != id)
    and @batches == was.batches[..id] + was.batches[id + 1..]
    and @trays == was.trays.map(tray => Tray {
      ..tray,
      batch: if tray.batch > id { tray.batch - 1 } else { tray.batch },
    })
}

// Takes out a batch that was written in by mistake.
pub fn Book.strike_out(edit self, id: BatchId) {
  claim succeeds
    == old (@is_on_shelf(id)
      and @batches[id].spoiled.is_empty()
      and @trays.all(tray => tray.batch != id))
  claim if fails { identical(self, old self) }
  claim if succeeds { @is_without(id, old self) }
  claim if succeeds {
    @blocks_standing() == old (@blocks_standing() - @batches[id].label.blocks)
  }

  claim @arriving == old @arriving
  claim if @shelf_size == 0 { @empty_places() == old @empty_places() }

  // No harvest is lost or passed to another batch, and no spoiled block loses its days.
  claim keeps_harvests(old self, self)
  claim every day: Day { @total_on(day) == (old self).total_on(day) }
  claim @batches.flat_map(batch => batch.spoiled) == (old @batches).flat_map(batch => batch.spoiled)

  if @refusal_to_strike(id) is some(refusal) { fail refusal }

  // As with a miscount, no blocks have moved, so the same places seem empty afterward.
  @grow_to_fit()
  @places -= @batches[id].label.blocks
  _ = @batches.remove(id)
  for edit tray in @trays {
    if tray.batch > id { tray.batch -= 1 }
  }
}

pub fn Book.keep(edit self, id: BatchId, today: Day) {
  claim succeeds == old @is_on_shelf(id)
  claim if fails { identical(self, old self) }
  claim if succeeds {
    @batches[id] == Batch { ..(old self).batches[id], kept: today }
  }

  claim changes_only_batch(old self, self, id) and @places == old @places

  if not @is_on_shelf(id) { fail Refusal.not_on_shelf }
  @batches[id].kept = today
}

pub fn Book.let_go(edit self, id: BatchId) {
  claim succeeds == old @is_on_shelf(id)
  claim if fails { identical(self, old self) }
  claim if succeeds {
    @batches[id] == Batch { ..(old self).batches[id], kept: none }
  }

  claim changes_only_batch(old self, self, id) and @places == old @places

  if not @is_on_shelf(id) { fail Refusal.not_on_shelf }
  @batches[id].kept = none
}

pub fn Book.mark_pins(edit self, id: BatchId, today: Day) {
  claim succeeds == old @is_on_shelf(id)
  claim if fails { identical(self, old self) } else { @day_of_pins(id) == today }
  claim if succeeds {
    @batches[id] == Batch { ..(old self).batches[id], pins: @batches[id].pins }
  }

  claim changes_only_batch(old self, self, id) and @places == old @places

  if not @is_on_shelf(id) { fail Refusal.not_on_shelf }
  @batches[id].pins = PinMark { day: today, position: @trays.size }
}

pub fn Book.unmark_pins(edit self, id: BatchId) {
  claim succeeds == old @is_on_shelf(id)
  claim if fails { identical(self, old self) }
  claim if succeeds {
    @batches[id] == Batch { ..(old self).batches[id], pins: none }
  }

  claim changes_only_batch(old self, self, id) and @places == old @places

  if not @is_on_shelf(id) { fail Refusal.not_on_shelf }
  @batches[id].pins = none
}

spec fn Book.fits_history(self, id: BatchId, label: Label) -> Bool {
  id < @batches.size
    and label.blocks > @batches[id].spoiled.size
    and @batches[id].spoiled.all(day => day >= label.shelved)
    and @trays.all(tray => tray.batch != id or tray.day >= label.shelved)
}

fn Book.may_be_named(self, id: BatchId, name: Str) -> Bool {
  name == @batches[id].label.name or not @is_name_taken(name)
}

// Corrects a label, unless it would contradict what has happened to the batch since.
pub fn Book.relabel(edit self, id: BatchId, label: Label) {
  claim succeeds
    == old (@is_on_shelf(id) and @fits_history(id, label) and @may_be_named(id, label.name))
  claim if fails { identical(self, old self) }
  claim if succeeds { @batches[id] == Batch { ..(old self).batches[id], label } }
  claim changes_only_batch(old self, self, id)
  claim if @shelf_size == 0 { @empty_places() == old @empty_places() }

  if not @is_on_shelf(id) { fail Refusal.not_on_shelf }
  if not @may_be_named(id, label.name) { fail Refusal.name_is_taken }
  if label.blocks <= @batches[id].spoiled.size { fail Refusal.too_few_blocks }
  was_picked_earlier = @trays.any(tray => tray.batch == id and tray.day < label.shelved)
  had_spoiled_earlier = @batches[id].spoiled.any(day => day < label.shelved)
  if was_picked_earlier or had_spoiled_earlier { fail Refusal.shelved_too_late }

  // Correcting a miscount moves no blocks, so the same places seem empty afterward.
  @places += label.blocks - @batches[id].label.blocks
  @batches[id].label = label
}

pub fn Book.blocks_standing(self) -> Int { @batches.sum(batch => batch.blocks_left()) }

// A copy can hold any number of places, so this compares before it subtracts.
pub fn Book.empty_places(self) -> Int {
  spec blocks = @batches.sum(batch => batch.blocks_left())
  claim if @shelf_size == 0 { result == max(0, @places - blocks) }
  claim if @shelf_size > 0 { result == max(0, @shelf_size - blocks) }

  standing = @blocks_standing()
  room = if @shelf_size > 0 { @shelf_size } else { @places }
  max(room, standing) - standing
}

pub fn Book.blocks_over(self) -> Int {
  spec blocks = @batches.sum(batch => batch.blocks_left())
  claim if 0 < @shelf_size < blocks { @shelf_size + result == blocks } else { result == 0 }

  if @shelf_size == 0 { 0 } else { max(0, @blocks_standing() - @shelf_size) }
}

// How many blocks have to go. It's below 0 if there's room to spare.
pub fn Book.places_needed(self) -> Int {
  claim if @shelf_size == 0 { result == @arriving - @empty_places() }

  // With that many gone and the arrivals in, the shelves are just full.
  claim if @shelf_size > 0 {
    @batches.sum(batch => batch.blocks_left()) - result + @arriving == @shelf_size
  }

  @arriving + @blocks_over() - @empty_places()
}

pub fn Book.set_shelf_size(edit self, count: PlaceCount) {
  claim identical(self, Book { ..old self, shelf_size: count })

  @shelf_size = count
}

pub fn Book.set_empty_places(edit self, count: PlaceCount) {
  claim @empty_places() == count and @blocks_over() == 0
  claim @shelf_size == if old @shelf_size == 0 { 0 } else { @blocks_standing() + count }
  claim identical(self, Book { ..old self, places: @places, shelf_size: @shelf_size })

  @places = @blocks_standing() + count
  if @shelf_size > 0 { @shelf_size = @places }
}

pub fn Book.set_arriving(edit self, count: PlaceCount) {
  claim identical(self, Book { ..old self, arriving: count })

  @arriving = count
}

// The shelves evidently hold whatever is on them, so nobody has to measure them to get started.
fn Book.grow_to_fit(edit self) { @places = max(@places, @blocks_standing()) }
