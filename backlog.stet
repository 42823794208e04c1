// The slots that have ended, and still have packets. They stay apart, so that a flow's overdue
// packets are found as quickly as its others, and a batch only sorts the slots that it takes from.

import ./packet_lists { Packet, with_flow, with_stamp, without_flow }
import ./peak { Peak }
import ./slot { Slot }
import ./wheel { Width, tick_for }

pub type Backlog {
  pub readonly width: Width,
  slots: Deque<EndedSlot> = Deque(),
  most_slots: Peak = Peak.new(),

  // How many slots withdrawals have emptied since the empty ones were last removed.
  emptied: Size = 0,
}

type EndedSlot { tick: Int, packets: Slot }

// The packets that have this stamp, in the order they arrived.
pub spec fn Backlog.stamped(self, stamp: Int) -> [Packet] {
  with_stamp(packets_at(@slots.items(), tick_for(stamp, @width)), stamp)
}

spec fn packets_at(slots: [EndedSlot], tick: Int) -> [Packet] {
  at = slots.find_where(slot => slot.tick == tick) else return []
  slots[at].packets.items()
}

pub fn Backlog.new(width: Width) -> Backlog { Backlog { width } }

pub fn Backlog.is_empty(self) -> Bool { @slots.is_empty() }

// Adds a slot that has just ended.
pub fn Backlog.add(edit self, tick: Int, take packets: Slot) {
  @slots.push_back(EndedSlot { tick, packets })
  @most_slots.rise_to(@slots.size)
}

// Adds a packet to the latest slot that has ended.
pub fn Backlog.insert(edit self, take packet: Packet) {
  tick = packet.stamp.ceil_div(@width)
  if edit @slots.last() is some(last) and last.tick == tick {
    last.packets.push(packet)
  } else {
    @add(tick, Slot.of([packet]))
  }
}

// Returns true if a flow has a packet for `tick` that's stamped after `time`.
pub fn Backlog.has_stamp_after(self, flow: u64, time: Int, tick: Int) -> Bool {
  @find(tick) is some(at) and @slots[at].packets.has_stamp_after(flow, time)
}

// Moves a flow's packets for `tick` to the end of `taken`.
pub fn Backlog.withdraw_at(edit self, flow: u64, tick: Int, edit taken: List<Packet>) {
  at = @find(tick) else return
  @slots[at].packets.take_flow(flow, edit taken)
  if @slots[at].packets.is_empty() { @emptied += 1 }
  @tidy()
}

// Removes and returns up to `most` packets, which are the first in order of stamp and then of
// arrival.
pub fn Backlog.take_earliest(edit self, most: Int) -> List<Packet> {
  var taken = List<Packet>()
  while taken.size < most and not @slots.is_empty() {
    taken.append(@slots[0].packets.take_earliest(most - taken.size))
    @tidy()
  }

  taken
}

fn Backlog.find(self, tick: Int) -> Size? {
  var low = 0, high = @slots.size
  while low < high {
    middle = (low + high) / 2
    if @slots[middle].tick < tick { low = middle + 1 } else { high = middle }
  }

  if low < @slots.size and @slots[low].tick == tick { low } else { none }
}

// Removing an empty slot from the middle would move the others, so those are removed in bulk.
fn Backlog.tidy(edit self) {
  while @slots.first() is some(first) and first.packets.is_empty() { @slots.pop_front() }

  if @emptied > @slots.size / 2 {
    @slots.retain(slot => not slot.packets.is_empty())
    @emptied = 0
  }

  if @most_slots.fall_to(@slots.size) { @slots.shrink_to_fit() }
}
