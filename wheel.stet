// The ring of slots. Time is counted in ticks of one slot width, and a packet belongs to the first
// tick that isn't before its stamp.

import ./occupancy { Occupancy }

// A slot's width, in nanoseconds. The upper limit is 73 years, and keeps sums of times in 64 bits.
pub type Width = Int where 1 <= it <= 1 << 61

// A tick that the wheel can reach. The limit allows for 146 years of the narrowest slots.
pub type Tick = Int where 1 <= it <= (1 << 62) + 1

// A packet, and the earliest time at which it may leave, in nanoseconds.
pub data Packet { stamp: Int, payload: List<u8> }

// The slots stand for `next_tick` and the ticks that follow it, one each. A slot keeps its packets
// in the order they were inserted.
pub type Wheel {
  pub readonly width: Width,
  pub readonly next_tick: Tick,
  slots: List<List<Packet>>,
  occupied: Occupancy,
}
  claim 0 < @slots.size <= @occupied.capacity()
  claim every slot: Int {
    @occupied.has(slot) == (0 <= slot < @slots.size and @slots[slot].size > 0)
  }

spec fn Wheel.slot_at(self, tick: Int) -> [Packet] { @slots[tick.floor_mod(@slots.size)] }

spec fn Wheel.differs_only_in_tick(self, other: Wheel) -> Bool {
  @width == other.width and identical(@slots, other.slots) and identical(@occupied, other.occupied)
}

// Returns an empty wheel at time 0, whose next tick is therefore 1.
pub fn Wheel.new(width: Width, size: Size) -> Wheel {
  require size > 0

  Wheel {
    width,
    next_tick: 1,
    slots: List.filled(size, List<Packet>()),
    occupied: Occupancy.new(size),
  }
}

// Returns the tick at which a packet with this stamp is due.
pub fn Wheel.tick_of(self, stamp: Int) -> Int { stamp.ceil_div(@width) }

pub fn Wheel.insert(edit self, take packet: Packet) {
  // Any other tick would share its slot with a different one.
  require 0 <= @tick_of(packet.stamp) - @next_tick < @slots.size

  slot = @tick_of(packet.stamp) % @slots.size
  @slots[slot].push(packet)
  @occupied.add(slot)
}

// Returns the tick of the earliest slot that holds a packet.
pub fn Wheel.first_occupied(self) -> Int? {
  claim if result is some(first) { first >= @next_tick and @slot_at(first).size > 0 }
  claim every tick: Int {
    if tick >= @next_tick and @slot_at(tick).size > 0 { result is some(first) and first <= tick }
  }

  head = @next_tick % @slots.size
  if @occupied.first_from(head) is some(slot) { return @next_tick + (slot - head) }

  wrapped = try @occupied.first_from(0)
  @next_tick + (@slots.size - head + wrapped)
}

// Moves the next tick's packets to the end of `due`, and goes on to the tick after it.
fn Wheel.step(edit self, edit due: List<Packet>) {
  claim @next_tick == old @next_tick + 1 and @width == old @width
  claim if (old self).slot_at(old @next_tick).size == 0 {
    @differs_only_in_tick(old self) and identical(due, old due)
  }

  slot = @next_tick % @slots.size
  if not @slots[slot].is_empty() {
    due.append(replace(edit @slots[slot], []))
    @occupied.remove(slot)
  }

  @next_tick += 1
}

// Moves the packets of every tick before `end` to `due`, a tick at a time. This is the plain
// version, which says what `jump_to` has to do.
fn Wheel.step_to(edit self, end: Tick, edit due: List<Packet>) {
  require @next_tick <= end

  for _ in 0..end - @next_tick { @step(edit due) }
}

// Does what `step_to` does, but only visits the slots that hold packets.
pub fn Wheel.jump_to(edit self, end: Tick, edit due: List<Packet>) {
  require @next_tick <= end
  claim same as Wheel.step_to
  claim @next_tick == end and @width == old @width

  spec start = @next_tick
  while @next_tick < end {
    invariant start <= @next_tick <= end
    invariant identical(self, Wheel.step_to.after(@next_tick - start).self)
    invariant identical(due, Wheel.step_to.after(@next_tick - start).due)

    stop = min(@first_occupied() else end, end)

    prove every tick in @next_tick..stop { @slot_at(tick).size == 0 }

    // Stepping through the empty slots changes nothing but the tick.
    prove every i in @next_tick - start..stop - start + 1 {
      @differs_only_in_tick(Wheel.step_to.after(i).self)
        and Wheel.step_to.after(i).self.next_tick == start + i
        and identical(Wheel.step_to.after(i).due, due)
    }

    @next_tick = stop
    if @next_tick < end { @step(edit due) }
  }
}
