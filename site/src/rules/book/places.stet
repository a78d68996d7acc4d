// How many places the shelves have, and how many are needed.
//
// The shelves have two sizes. The given size is hers, and is used whenever there is one. The
// guessed size is the page's own, and is kept up all along in case she rubs hers out. Only this
// file writes either of them.
part of book

// It's none until she gives it, and once she has rubbed it out. That's saved as 0.
pub fn Book.given_size(self) -> ShelfSize? {
  claim if result is some(size) {
    size > 0 and size == @given_size_or_zero
  } else {
    @given_size_or_zero == 0
  }

  if @given_size_or_zero == 0 { none } else { @given_size_or_zero }
}

pub fn Book.blocks_standing(self) -> Int { @batches.sum(batch => batch.blocks_left()) }

// A copy can hold any number of places, so this compares before it subtracts.
pub fn Book.empty_places(self) -> Int {
  spec blocks = @batches.sum(batch => batch.blocks_left())
  claim if @given_size() is none { result == max(0, @guessed_size - blocks) }
  claim if @given_size() is some(given) { result == max(0, given - blocks) }

  standing = @blocks_standing()
  size = @given_size() else @guessed_size
  max(size, standing) - standing
}

pub fn Book.blocks_over(self) -> Int {
  spec blocks = @batches.sum(batch => batch.blocks_left())
  claim if @given_size() is some(given) and given < blocks {
    given + result == blocks
  } else {
    result == 0
  }

  size = @given_size() else return 0
  max(0, @blocks_standing() - size)
}

// How many blocks have to go. It's below 0 if there's room to spare.
pub fn Book.places_needed(self) -> Int {
  claim if @given_size() is none { result == @arriving - @empty_places() }

  // With that many gone and the arrivals in, the shelves are just full.
  claim if @given_size() is some(given) {
    @batches.sum(batch => batch.blocks_left()) - result + @arriving == given
  }

  @arriving + @blocks_over() - @empty_places()
}

// A count of 0 rubs the size out.
pub fn Book.set_given_size(edit self, count: PlaceCount) {
  claim identical(self, Book { ..old self, given_size_or_zero: count })

  @given_size_or_zero = count
}

// With a size given and no block standing, the empty places are that size.
pub fn Book.is_given_size_all_empty(self) -> Bool {
  @given_size() is not none and @blocks_standing() == 0
}

// The empty places tell the shelves' size, so they set the guess, and the given size if there is
// one. If that was all empty, rubbing out the old number has left none, and `is_retyping_size` has
// her next key give it again.
pub fn Book.set_empty_places(edit self, count: PlaceCount, is_retyping_size: Bool = false) {
  spec is_given = old (@given_size() is not none or (is_retyping_size and @blocks_standing() == 0))
  claim @empty_places() == count and @blocks_over() == 0
  claim @given_size_or_zero == if is_given { @blocks_standing() + count } else { 0 }
  claim identical(self, Book {
    ..old self,
    guessed_size: @guessed_size,
    given_size_or_zero: @given_size_or_zero,
  })

  standing = @blocks_standing()
  @guessed_size = standing + count
  if @given_size() is not none or (is_retyping_size and standing == 0) {
    @given_size_or_zero = @guessed_size
  }
}

pub fn Book.set_arriving(edit self, count: PlaceCount) {
  claim identical(self, Book { ..old self, arriving: count })

  @arriving = count
}

// For when blocks come onto the shelves. Those evidently hold whatever is on them, so nobody has to
// measure them to get started. Blocks that leave don't change the guess, so their places are empty.
fn Book.grow_guess_to_fit(edit self) { @guessed_size = max(@guessed_size, @blocks_standing()) }

// For when the book gains or loses blocks that haven't really moved, as with a miscount. The guess
// changes by as many, so that the same places seem empty afterward.
fn Book.shift_guess(edit self, blocks: Int) { @guessed_size += blocks }
