// The ring of slots. Time is counted in ticks of one slot width, and a packet belongs to the first
// tick that isn't before its stamp.

import ./occupancy { Occupancy }

// A slot's width, in nanoseconds. The upper limit is 73 years, and keeps sums of times in 64 bits.
pub type Width = Int where 1 <= it <= 1 << 61

// A packet, and the earliest time at which it may leave, in nanoseconds.
pub data Packet { stamp: Int, payload: List<u8> }

// The slots stand for `next_tick` and the ticks that follow it, one each. A slot keeps its packets
// in the order they were inserted.
pub type Wheel {
  pub readonly width: Width,
  pub readonly next_tick: Int,
  slots: List<List<Packet>>,
  occupied: Occupancy,
}

// Returns an empty wheel at time 0, whose next tick is therefore 1.
pub fn Wheel.new(width: Width, size: Size) -> Wheel {
  require size > 0

  Wheel {
    width,
    next_tick: 1,
    slots: List.filled(size, List<Packet>()),
    occupied: Occupancy.new(size),
  }
}

// Returns the tick at which a packet with this stamp is due.
pub fn Wheel.tick_of(self, stamp: Int) -> Int { stamp.ceil_div(@width) }

pub fn Wheel.insert(edit self, take packet: Packet) {
  // Any other tick would share its slot with a different one.
  require 0 <= @tick_of(packet.stamp) - @next_tick < @slots.size

  slot = @tick_of(packet.stamp) % @slots.size
  @slots[slot].push(packet)
  @occupied.add(slot)
}

// Returns the tick of the earliest slot that holds a packet.
pub fn Wheel.first_occupied(self) -> Int? {
  head = @next_tick % @slots.size
  if @occupied.first_from(head) is some(slot) { return @next_tick + (slot - head) }

  wrapped = try @occupied.first_from(0)
  @next_tick + (@slots.size - head + wrapped)
}

// Moves the next tick's packets to the end of `due`, and goes on to the tick after it.
fn Wheel.step(edit self, edit due: List<Packet>) {
  slot = @next_tick % @slots.size
  if not @slots[slot].is_empty() {
    due.append(replace(edit @slots[slot], []))
    @occupied.remove(slot)
  }

  @next_tick += 1
}

// Moves the packets of every tick before `end` to `due`, a tick at a time. This is the plain
// version, which says what `jump_to` has to do.
fn Wheel.step_to(edit self, end: Int, edit due: List<Packet>) {
  require @next_tick <= end

  for _ in 0..end - @next_tick { @step(edit due) }
}

// Does what `step_to` does, but only visits the slots that hold packets.
pub fn Wheel.jump_to(edit self, end: Int, edit due: List<Packet>) {
  require @next_tick <= end
  tested claim same as Wheel.step_to

  while @next_tick < end {
    @next_tick = min(@first_occupied() else end, end)
    if @next_tick < end { @step(edit due) }
  }
}
