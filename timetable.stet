// All the waiting packets, by slot. A slot is in the wheel until it ends, and then in the backlog.
// Keeping those apart leaves the wheel room for a whole horizon, however late the sender is.

import ./backlog { Backlog }
import ./packet_lists { Packet, with_flow, with_stamp, without_flow }
import ./slot { Slot, stamped_in_slot }
import ./ticks { Width, tick_for, tick_of }
import ./wheel { Tick, Wheel }

pub type Timetable { wheel: Wheel, backlog: Backlog }
  claim @wheel.follows(@backlog)
  claim every method {
    @width() == old @width() and @wheel_size() == old @wheel_size()
  }
  claim every method except [jump_to] { @next_tick() == old @next_tick() }

// The packets that have this stamp, in the order they were inserted.
pub spec fn Timetable.stamped(self, stamp: Int) -> [Packet] {
  @backlog.stamped(stamp) + @wheel.stamped(stamp)
}

// The tick of the first slot that hasn't ended.
pub spec fn Timetable.next_tick(self) -> Int { @wheel.next_tick }

pub spec fn Timetable.wheel_size(self) -> Int { @wheel.size() }

// True if `ticks` has each tick where the flow has packets.
pub spec fn Timetable.has_flow_within(self, flow: u64, ticks: [Int]) -> Bool {
  every stamp: Int {
    if with_flow(@stamped(stamp), flow) != [] { ticks.has(tick_for(stamp, @width())) }
  }
}

// True if, of the packets in `before` with this stamp, `taken` has the flow's and this timetable
// has the rest.
pub spec fn Timetable.gave_flow(
  self,
  taken: [Packet],
  before: Timetable,
  flow: u64,
  stamp: Int,
) -> Bool {
  with_stamp(taken, stamp) == with_flow(before.stamped(stamp), flow)
    and @stamped(stamp) == without_flow(before.stamped(stamp), flow)
}

// True if `taken` is the first few of the packets that were due in `before`, and this timetable has
// kept the rest.
pub spec fn Timetable.gave_earliest(self, taken: [Packet], before: Timetable) -> Bool {
  @backlog.gave_earliest(taken, before.backlog) and identical(@wheel, before.wheel)
}

// Returns an empty timetable at time 0.
pub fn Timetable.new(width: Width, wheel_size: Size) -> Timetable {
  require wheel_size > 0
  claim result.width() == width and result.wheel_size() == wheel_size and result.next_tick() == 1
  claim every stamp: Int { result.stamped(stamp) == [] }

  Timetable { wheel: Wheel.new(width, wheel_size), backlog: Backlog.new(width) }
}

pub fn Timetable.width(self) -> Width { @wheel.width }

// Returns true if a packet is in a slot that has ended.
pub fn Timetable.has_packets_due(self) -> Bool {
  claim result == any stamp: Int { @backlog.stamped(stamp) != [] }

  not @backlog.is_empty()
}

// Returns the tick of the earliest slot that holds a packet and hasn't ended.
pub fn Timetable.next_occupied(self) -> Int? { @wheel.first_occupied() }

// Ends the slots of every tick before `end`.
pub fn Timetable.jump_to(edit self, end: Tick) {
  proved require @next_tick() <= end
  claim @next_tick() == end
  claim every stamp: Int { @stamped(stamp) == (old self).stamped(stamp) }

  @wheel.jump_to(end, edit @backlog)
}

// Puts a packet behind those with the same stamp. Its slot has to be the latest that has ended, or
// else within a turn of the wheel.
pub fn Timetable.insert(edit self, take packet: Packet) {
  proved require -1 <= tick_for(packet.stamp, @width()) - @next_tick() < @wheel_size()
  claim every stamp: Int {
    @stamped(stamp) == (old self).stamped(stamp) + with_stamp([old packet], stamp)
  }

  if @has_ended(tick_of(packet.stamp, @width())) {
    @backlog.insert(packet)
  } else {
    @wheel.insert(packet)
  }
}

// Returns true if one of a flow's packets is stamped after `time`. It only visits those slots of
// `ticks` that are late enough to have one.
pub fn Timetable.has_stamp_after(self, flow: u64, time: Int, ticks: [Int]) -> Bool {
  proved require @has_flow_within(flow, ticks)
  claim result == any stamp: Int { stamp > time and with_flow(@stamped(stamp), flow) != [] }

  first = tick_of(time, @width())
  for at, tick in ticks {
    invariant every stamp: Int {
      if stamp > time and ticks[..at].has(tick_for(stamp, @width())) {
        with_flow(@stamped(stamp), flow) == []
      }
    }

    if tick >= first and @slot_at(tick) is some(slot) and slot.has_stamp_after(flow, time) {
      return true
    }
  }

  false
}

// Moves a flow's packets to `taken`. It only visits the slots of `ticks`.
pub fn Timetable.take_flow(edit self, flow: u64, ticks: [Int], edit taken: List<Packet>) {
  proved require @has_flow_within(flow, ticks), taken == []
  claim every stamp: Int { @gave_flow(taken, old self, flow, stamp) }

  for at, tick in ticks {
    invariant every stamp: Int {
      if ticks[..at].has(tick_for(stamp, @width())) {
        @gave_flow(taken, old self, flow, stamp)
      } else {
        with_stamp(taken, stamp) == [] and @stamped(stamp) == (old self).stamped(stamp)
      }
    }

    if @has_ended(tick) {
      @backlog.withdraw_at(flow, tick, edit taken)
    } else {
      @wheel.withdraw_at(flow, tick, edit taken)
    }
  }
}

// Removes and returns up to `most` packets from the slots that have ended, which are the first in
// order of stamp and then of arrival.
pub fn Timetable.take_earliest(edit self, most: Int) -> List<Packet> {
  proved require most > 0
  claim result.size <= most and @gave_earliest(result, old self)
  claim if result.size < most { not @has_packets_due() }

  @backlog.take_earliest(most)
}

// Returns true if the slot for `tick` has ended, and so belongs to the backlog and not the wheel.
fn Timetable.has_ended(self, tick: Int) -> Bool { tick < @wheel.next_tick }

fn Timetable.slot_at(self, tick: Int) -> read Slot? {
  claim every stamp: Int {
    stamped_in_slot(result, stamp)
      == if tick_for(stamp, @width()) == tick { @stamped(stamp) } else { [] }
  }

  if @has_ended(tick) { @backlog.slot_at(tick) } else { @wheel.slot_at(tick) }
}
