part of wheel

// Two ticks that are less than a turn apart don't share a slot.
proof fn slots_differ(a: Int, b: Int, size: Int) {
  about slot_for(a, size), slot_for(b, size)

  require size > 0

  claim if a < b < a + size { slot_for(a, size) != slot_for(b, size) }
}

proof fn with_stamp_joins(a: [Packet], b: [Packet], stamp: Int) {
  about with_stamp(a + b, stamp)
  claim with_stamp(a + b, stamp) == with_stamp(a, stamp) + with_stamp(b, stamp)
}

// The wheel holds nothing for a tick that it has passed, or that's more than a turn ahead.
pub proof fn Wheel.holds_one_turn(self, stamp: Int) {
  about @stamped(stamp)
  claim if not 0 <= tick_for(stamp, @width) - @next_tick < @size() { @stamped(stamp) == [] }
}
