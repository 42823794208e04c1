// Records which of a wheel's slots hold packets, so that the next one is found without visiting the
// empty ones.

import bitset { BitSet }

// There's a bit in `words` for each slot, and `busy_words` has the position of each word that isn't
// zero. So a search passes over 4,096 empty slots at a time.
pub type Occupancy { words: List<u64>, busy_words: BitSet }
  claim every at: Int {
    @busy_words.has(at) == (0 <= at < @words.size and @words[at] != 0)
  }

// How many slots there's room for.
pub spec fn Occupancy.capacity(self) -> Int { @words.size * 64 }

pub spec fn Occupancy.has(self, slot: Int) -> Bool {
  0 <= slot < @capacity() and has_bit(@words[slot / 64], slot % 64)
}

// Returns a record of `size` slots, all of them empty.
pub fn Occupancy.new(size: Size) -> Occupancy {
  claim result.capacity() >= size
  claim every slot: Int { not result.has(slot) }

  Occupancy { words: List.filled(size.ceil_div(64), u64(0)), busy_words: BitSet.new() }
}

pub fn Occupancy.add(edit self, slot: Size) {
  proved require slot < @capacity()
  claim @capacity() == old @capacity()
  claim every other: Int { @has(other) == (other == slot or (old self).has(other)) }

  @words[slot / 64] |= u64(1) << (slot % 64)
  @busy_words.add(slot / 64)
}

pub fn Occupancy.remove(edit self, slot: Size) {
  proved require slot < @capacity()
  claim @capacity() == old @capacity()
  claim every other: Int { @has(other) == (other != slot and (old self).has(other)) }

  @words[slot / 64] &= ~(u64(1) << (slot % 64))
  if @words[slot / 64] == 0 { @busy_words.remove(slot / 64) }
}

// Returns the first occupied slot that's `start` or later.
pub fn Occupancy.first_from(self, start: Size) -> Size? {
  proved require start < @capacity()
  claim if result is some(found) { found >= start and @has(found) }
  claim every slot: Int {
    if slot >= start and @has(slot) { result is some(found) and found <= slot }
  }

  rest_of_word = @words[start / 64] >> (start % 64)
  if rest_of_word != 0 { return start + rest_of_word.trailing_zeros() }

  at = try @busy_words.first_from(start / 64 + 1)
  at * 64 + @words[at].trailing_zeros()
}
