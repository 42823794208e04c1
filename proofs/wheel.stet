part of wheel

// Two ticks that are less than a turn apart don't share a slot.
proof fn slots_differ(a: Int, b: Int, size: Int) {
  about slot_for(a, size), slot_for(b, size)

  require size > 0

  claim if a < b < a + size { slot_for(a, size) != slot_for(b, size) }
}

// The wheel holds nothing for a tick that it has passed, or that's more than a turn ahead.
pub proof fn Wheel.other_turns_find_nothing(self, stamp: Int) {
  about @stamped(stamp)
  claim if not 0 <= tick_for(stamp, @width) - @next_tick < @size() { @stamped(stamp) == [] }
}

// An occupied slot has a packet for the tick that it now stands for.
proof fn Wheel.occupied_slot_gives_stamp(self, tick: Int) {
  require 0 <= tick - @next_tick < @size(), @packets_at(tick).size > 0
  claim any stamp: Int { @stamped(stamp) != [] and tick_for(stamp, @width) == tick }

  prove tick_for(@packets_at(tick)[0].stamp, @width) == tick
}
