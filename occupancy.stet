// Records which of a wheel's slots hold packets, so that the next one is found without visiting the
// empty ones.

import bitset { BitSet }

// There's a bit in `words` for each slot, and `busy_words` has the position of each word that isn't
// zero. So a search passes over 4,096 empty slots at a time.
pub type Occupancy { words: List<u64>, busy_words: BitSet }

// Returns a record of `size` slots, all of them empty.
pub fn Occupancy.new(size: Size) -> Occupancy {
  Occupancy { words: List.filled(size.ceil_div(64), u64(0)), busy_words: BitSet.new() }
}

pub fn Occupancy.add(edit self, slot: Size) {
  @words[slot / 64] |= u64(1) << (slot % 64)
  @busy_words.add(slot / 64)
}

pub fn Occupancy.remove(edit self, slot: Size) {
  @words[slot / 64] &= ~(u64(1) << (slot % 64))
  if @words[slot / 64] == 0 { @busy_words.remove(slot / 64) }
}

// Returns the first occupied slot that's `start` or later.
pub fn Occupancy.first_from(self, start: Size) -> Size? {
  rest_of_word = @words[start / 64] >> (start % 64)
  if rest_of_word != 0 { return start + rest_of_word.trailing_zeros() }

  at = try @busy_words.first_from(start / 64 + 1)
  at * 64 + @words[at].trailing_zeros()
}
