// Says when a collection should free its spare room. It keeps that room as items are removed, so a
// burst that has gone would otherwise still take memory. Freeing it moves the items that are left,
// so it waits until enough have gone to pay for that.

// Room is freed once no more than one part in `parts` is in use, unless it's for fewer than
// `least_room` items, which would free too little to be worth the time.
pub table Thrift | parts: Int | least_room: Int {
  // For a map, a deque or a crowd. These may well fill again, so waiting long saves regrowing them.
  usual          | 4          | 16

  // For the emptied slots amid a backlog's others. They also count as items when its deque is
  // shrunk, so the two waits multiply, and they lengthen its searches. A few are quick to close up.
  gaps           | 2          | 0

  // For a list whose packets are all moving elsewhere, in one call. A host's memory limit only lets
  // a call add about twice what the pacer holds, and the slot that they go to may need all of that,
  // so this can't wait long. A short list is no threat to a limit, and is about to be freed anyway.
  moving         | 2          | 2000
}

// Returns true if it's time to shrink a collection that has `room` for items, and holds `used`.
pub fn Thrift.should_shrink(self, used: Int, room: Size) -> Bool {
  claim result or room < @least_room or room < 4 * used

  room >= @least_room and used <= room / @parts
}

// The most items that a collection has held since it was last shrunk. This stands for the room of
// one that doesn't say how much it has.
pub type Peak { pub readonly size: Size = 0 }

pub fn Peak.new(size: Size = 0) -> Peak { Peak { size } }

// Records the collection's size after an item was added.
pub fn Peak.rise_to(edit self, size: Size) { @size = max(@size, size) }

// Records its size after a removal, and returns true if it should be shrunk now.
pub fn Peak.fall_to(edit self, size: Size, thrift: Thrift = :usual) -> Bool {
  claim @size == if result { size } else { old @size }
  claim @size < thrift.least_room or @size <= 4 * size

  if not thrift.should_shrink(size, @size) { return false }
  @size = size
  true
}
