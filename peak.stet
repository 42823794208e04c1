// Says when a collection should free its spare room. A map or a deque keeps its room as items are
// removed, so a burst that has gone would otherwise still take memory.

// Shrinking one that has held fewer items than this would free too little to be worth the time.
const fewest_to_shrink = 16

// The most items that a collection has held since it was last shrunk.
pub type Peak { pub readonly size: Size = 0 }

pub fn Peak.new() -> Peak { Peak {} }

// Records the collection's size after an item was added.
pub fn Peak.rise_to(edit self, size: Size) { @size = max(@size, size) }

// Records its size after a removal, and returns true if it should be shrunk now. By then, three
// quarters of its items have gone, which pays for moving the rest.
pub fn Peak.fall_to(edit self, size: Size) -> Bool {
  claim @size == if result { size } else { old @size }
  claim @size < fewest_to_shrink or @size <= 4 * size + 3

  if @size < fewest_to_shrink or size >= @size / 4 { return false }
  @size = size
  true
}
