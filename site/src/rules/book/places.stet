// How many places the shelves have, and how many are needed.
part of book

pub fn Book.blocks_standing(self) -> Int { @batches.sum(batch => batch.blocks_left()) }

// A copy can hold any number of places, so this compares before it subtracts.
pub fn Book.empty_places(self) -> Int {
  spec blocks = @batches.sum(batch => batch.blocks_left())
  claim if @shelf_size == 0 { result == max(0, @places - blocks) }
  claim if @shelf_size > 0 { result == max(0, @shelf_size - blocks) }

  standing = @blocks_standing()
  room = if @shelf_size > 0 { @shelf_size } else { @places }
  max(room, standing) - standing
}

pub fn Book.blocks_over(self) -> Int {
  spec blocks = @batches.sum(batch => batch.blocks_left())
  claim if 0 < @shelf_size < blocks { @shelf_size + result == blocks } else { result == 0 }

  if @shelf_size == 0 { 0 } else { max(0, @blocks_standing() - @shelf_size) }
}

// How many blocks have to go. It's below 0 if there's room to spare.
pub fn Book.places_needed(self) -> Int {
  claim if @shelf_size == 0 { result == @arriving - @empty_places() }

  // With that many gone and the arrivals in, the shelves are just full.
  claim if @shelf_size > 0 {
    @batches.sum(batch => batch.blocks_left()) - result + @arriving == @shelf_size
  }

  @arriving + @blocks_over() - @empty_places()
}

pub fn Book.set_shelf_size(edit self, count: PlaceCount) {
  claim identical(self, Book { ..old self, shelf_size: count })

  @shelf_size = count
}

pub fn Book.set_empty_places(edit self, count: PlaceCount) {
  claim @empty_places() == count and @blocks_over() == 0
  claim @shelf_size == if old @shelf_size == 0 { 0 } else { @blocks_standing() + count }
  claim identical(self, Book { ..old self, places: @places, shelf_size: @shelf_size })

  @places = @blocks_standing() + count
  if @shelf_size > 0 { @shelf_size = @places }
}

pub fn Book.set_arriving(edit self, count: PlaceCount) {
  claim identical(self, Book { ..old self, arriving: count })

  @arriving = count
}

// The shelves evidently hold whatever is on them, so nobody has to measure them to get started.
fn Book.grow_to_fit(edit self) { @places = max(@places, @blocks_standing()) }
