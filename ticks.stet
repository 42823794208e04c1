// Time is counted in ticks of one slot width. A slot ends at each tick, and a packet belongs to the
// first tick that isn't before its stamp.

import ./packet_lists { Packet, with_stamp }

// A slot's width, in nanoseconds. The upper limit is 73 years, and keeps sums of times in 64 bits.
pub type Width = Int where 1 <= it <= 1 << 61

// The first tick that isn't before `stamp`. Claims use this, and code uses `tick_of`.
pub spec fn tick_for(stamp: Int, width: Width) -> Int {
  opaque

  claim (result - 1) * width < stamp <= result * width

  stamp.ceil_div(width)
}

// True if all of these packets belong to `tick`.
pub spec fn is_for_tick(packets: [Packet], tick: Int, width: Width) -> Bool {
  every stamp: Int {
    if with_stamp(packets, stamp) != [] { tick_for(stamp, width) == tick }
  }
}

// Returns the tick at which a packet with this stamp is due.
pub fn tick_of(stamp: Int, width: Width) -> Int {
  claim result == tick_for(stamp, width)

  stamp.ceil_div(width)
}
