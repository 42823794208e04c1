// The ring of the slots that haven't ended yet.

part proofs/wheel

import ./backlog { Backlog }
import ./occupancy { Occupancy }
import ./packet_lists { Packet, flow_and_stamp_commute, with_flow, with_stamp, without_flow }
import ./slot { Slot, stamped_in_slot }
import ./ticks { Width, is_for_tick, tick_for, tick_of }

const last_tick = (1 << 62) + 1  // This allows for 146 years of the narrowest slots.

pub type Tick = Int where 1 <= it <= last_tick

// The slots stand for `next_tick` and the ticks that follow it, one each. A slot keeps its packets
// in the order they were inserted.
pub type Wheel {
  pub readonly width: Width,
  pub readonly next_tick: Tick,
  slots: List<Slot>,
  occupied: Occupancy,
}
  claim 0 < @slots.size <= @occupied.capacity()
  claim every slot: Int {
    @occupied.has(slot) == (0 <= slot < @slots.size and @slots[slot].items().size > 0)
  }
  // Nothing has wrapped around: each packet is in the slot that now stands for its own tick.
  claim every slot in 0..@slots.size {
    every packet in @slots[slot].items() {
      0 <= tick_for(packet.stamp, @width) - @next_tick < @slots.size
        and slot_for(tick_for(packet.stamp, @width), @slots.size) == slot
    }
  }

spec fn slot_for(tick: Int, size: Int) -> Int {
  opaque

  require size > 0
  claim 0 <= result < size

  tick.floor_mod(size)
}

// The wheel's packets that have this stamp, in the order they were inserted.
pub spec fn Wheel.stamped(self, stamp: Int) -> [Packet] {
  with_stamp(@packets_at(tick_for(stamp, @width)), stamp)
}

pub spec fn Wheel.size(self) -> Int { @slots.size }

spec fn Wheel.packets_at(self, tick: Int) -> [Packet] {
  @slots[slot_for(tick, @slots.size)].items()
}

spec fn Wheel.differs_only_in_tick(self, other: Wheel) -> Bool {
  @width == other.width and identical(@slots, other.slots) and identical(@occupied, other.occupied)
}

// True if the wheel's next slot can be added to `backlog`.
pub spec fn Wheel.follows(self, backlog: Backlog) -> Bool {
  backlog.width == @width and backlog.ends_before(@next_tick)
}

// True if this is the wheel `before`, less the packets of the ticks that it has passed since, and
// just those packets were added to `backlog_before` to make `backlog`.
pub spec fn Wheel.has_moved(
  self,
  before: Wheel,
  backlog_before: Backlog,
  backlog: Backlog,
) -> Bool {
  @width == before.width and @size() == before.size() and @follows(backlog) and every stamp: Int {
    if tick_for(stamp, @width) < @next_tick {
      backlog.stamped(stamp) == backlog_before.stamped(stamp) + before.stamped(stamp)
    } else {
      backlog.stamped(stamp) == backlog_before.stamped(stamp)
        and @stamped(stamp) == before.stamped(stamp)
    }
  }
}

// Returns an empty wheel at time 0, whose next tick is therefore 1.
pub fn Wheel.new(width: Width, size: Size) -> Wheel {
  require size > 0
  claim result.width == width and result.size() == size and result.next_tick == 1
  claim every stamp: Int { result.stamped(stamp) == [] }

  Wheel {
    width,
    next_tick: 1,
    slots: List.filled(size, Slot.of([])),
    occupied: Occupancy.new(size),
  }
}

pub fn Wheel.insert(edit self, take packet: Packet) {
  // Any other tick would share its slot with a different one.
  proved require 0 <= tick_for(packet.stamp, @width) - @next_tick < @size()
  claim @width == old @width and @size() == old @size() and @next_tick == old @next_tick
  claim every stamp: Int {
    @stamped(stamp) == (old self).stamped(stamp) + with_stamp([old packet], stamp)
  }

  slot = tick_of(packet.stamp, @width) % @slots.size
  @slots[slot].push(packet)
  @occupied.add(slot)
}

// Returns the slot for `tick`, if that's within a turn of the wheel.
pub fn Wheel.slot_at(self, tick: Int) -> read Slot? {
  claim every stamp: Int {
    stamped_in_slot(result, stamp)
      == if tick_for(stamp, @width) == tick { @stamped(stamp) } else { [] }
  }

  if not @has_slot_for(tick) { return none }
  @slots[tick % @slots.size]
}

// Any other tick's slot stands for a different one.
fn Wheel.has_slot_for(self, tick: Int) -> Bool {
  tick >= @next_tick and tick - @next_tick < @slots.size
}

// Moves a flow's packets for `tick` to the end of `taken`.
pub fn Wheel.withdraw_at(edit self, flow: u64, tick: Int, edit taken: List<Packet>) {
  claim @width == old @width and @size() == old @size() and @next_tick == old @next_tick
  claim every stamp: Int {
    if tick_for(stamp, @width) == tick {
      with_stamp(taken, stamp)
          == with_stamp(old taken, stamp) + with_flow((old self).stamped(stamp), flow)
        and @stamped(stamp) == without_flow((old self).stamped(stamp), flow)
    } else {
      with_stamp(taken, stamp) == with_stamp(old taken, stamp)
        and @stamped(stamp) == (old self).stamped(stamp)
    }
  }

  if not @has_slot_for(tick) { return }

  slot = tick % @slots.size
  prove slot == slot_for(tick, @slots.size)
  proof flow_and_stamp_commute(@slots[slot].items(), flow)
  @slots[slot].take_flow(flow, edit taken)
  if @slots[slot].is_empty() { @occupied.remove(slot) }
}

// Returns the tick of the earliest slot that holds a packet.
pub fn Wheel.first_occupied(self) -> Int? {
  claim if result is some(first) {
    any stamp: Int { @stamped(stamp) != [] and tick_for(stamp, @width) == first }
  }

  claim every stamp: Int {
    if @stamped(stamp) != [] { result is some(first) and first <= tick_for(stamp, @width) }
  }

  claim if result is some(first) { first >= @next_tick and @packets_at(first).size > 0 }
  claim every tick: Int {
    if tick >= @next_tick and @packets_at(tick).size > 0 { result is some(first) and first <= tick }
  }

  head = @next_tick % @slots.size
  distance = match @occupied.first_from(head) {
    some(slot) => slot - head
    none => @slots.size - head + try @occupied.first_from(0)  // It's past the ring's end.
  }

  proof @occupied_slot_gives_stamp(@next_tick + distance)
  @next_tick + distance
}

// Moves the next tick's packets to the end of `backlog`, and goes on to the tick after it.
fn Wheel.step(edit self, edit backlog: Backlog) {
  require @next_tick < last_tick
  require backlog.width == @width, backlog.can_add(@next_tick)
  claim @next_tick == old @next_tick + 1 and @has_moved(old self, old backlog, backlog)
  claim if (old self).packets_at(old @next_tick).size == 0 {
    @differs_only_in_tick(old self) and identical(backlog, old backlog)
  }

  slot = @next_tick % @slots.size
  prove slot == slot_for(@next_tick, @slots.size)
  prove is_for_tick(@slots[slot].items(), @next_tick, @width)
  if not @slots[slot].is_empty() {
    backlog.add(@next_tick, replace(edit @slots[slot], Slot.of([])))
    @occupied.remove(slot)
  }

  @next_tick += 1
}

// Moves the packets of every tick before `end` to `backlog`, a tick at a time. This is the plain
// version, which says what `jump_to` has to do.
fn Wheel.step_to(edit self, end: Tick, edit backlog: Backlog) {
  require @next_tick <= end
  require backlog.width == @width, backlog.can_add(@next_tick)

  for _ in 0..end - @next_tick { @step(edit backlog) }
}

// Does what `step_to` does, but only visits the slots that hold packets.
pub fn Wheel.jump_to(edit self, end: Tick, edit backlog: Backlog) {
  require @next_tick <= end
  require backlog.width == @width, backlog.can_add(@next_tick)
  claim same as Wheel.step_to
  claim @next_tick == end and @has_moved(old self, old backlog, backlog)

  spec start = @next_tick
  while @next_tick < end {
    invariant start <= @next_tick <= end and @has_moved(old self, old backlog, backlog)
    invariant identical(self, Wheel.step_to.after(@next_tick - start).self)
    invariant identical(backlog, Wheel.step_to.after(@next_tick - start).backlog)

    stop = min(@first_occupied() else end, end)

    prove every tick in @next_tick..stop { @packets_at(tick).size == 0 }

    // Stepping through the empty slots changes nothing but the tick.
    prove every i in @next_tick - start..stop - start + 1 {
      @differs_only_in_tick(Wheel.step_to.after(i).self)
        and Wheel.step_to.after(i).self.next_tick == start + i
        and identical(Wheel.step_to.after(i).backlog, backlog)
    }

    @next_tick = stop
    if @next_tick < end { @step(edit backlog) }
  }
}
