// The slots that have ended, and still have packets. They stay apart, so that a flow's overdue
// packets are found as quickly as its others, and a batch only sorts the slots that it takes from.

part proofs/backlog

import ./packet_lists {
  Packet, flow_and_stamp_commute, is_in_order, stamps_find_their_packets, with_flow, with_stamp,
  without_flow,
}
import ./room { Peak, Thrift }
import ./slot { Slot, stamped_in_slot }
import ./ticks { Width, is_for_tick, tick_for, tick_of }

pub type Backlog {
  pub readonly width: Width,
  slots: Deque<EndedSlot> = Deque(),
  most_slots: Peak = Peak.new(),

  // How many slots withdrawals have emptied since the empty ones were last removed.
  emptied: Size = 0,
}
  claim every method { @width == old @width }
  claim are_in_place(@slots.items(), @width)
  claim @slots.items().size == 0 or @slots.items()[0].packets.items().size > 0

type EndedSlot { tick: Int, packets: Slot }

// True if the slots are in order, and each only has packets for its own tick.
spec fn are_in_place(slots: [EndedSlot], width: Width) -> Bool {
  (every j in 0..slots.size {
    every i in 0..j { slots[i].tick < slots[j].tick }
  }) and every slot in slots { is_for_tick(slot.packets.items(), slot.tick, width) }
}

// The packets that have this stamp, in the order they arrived.
pub spec fn Backlog.stamped(self, stamp: Int) -> [Packet] { stamped_in(@slots.items(), stamp) }

spec fn stamped_in(slots: [EndedSlot], stamp: Int) -> [Packet] {
  slots.flat_map(slot => with_stamp(slot.packets.items(), stamp))
}

// True if it has no slot for `tick`, or for a later one.
pub spec fn Backlog.ends_before(self, tick: Int) -> Bool {
  every slot in @slots.items() { slot.tick < tick }
}

// Returns true if a slot for `tick` would go after all the others.
pub fn Backlog.can_add(self, tick: Int) -> Bool {
  claim result == @ends_before(tick)

  @slots.is_empty() or @slots[@slots.size - 1].tick < tick
}

pub fn Backlog.new(width: Width) -> Backlog {
  claim result.width == width
  claim every tick: Int { result.ends_before(tick) }
  claim every stamp: Int { result.stamped(stamp) == [] }

  Backlog { width }
}

pub fn Backlog.is_empty(self) -> Bool {
  claim result == every stamp: Int { @stamped(stamp) == [] }

  proof first_slot_gives_stamp(@slots.items())
  @slots.is_empty()
}

// Adds a slot that has just ended.
pub fn Backlog.add(edit self, tick: Int, take packets: Slot) {
  proved require @ends_before(tick)
  proved require packets.items().size > 0, is_for_tick(packets.items(), tick, @width)
  claim @ends_before(tick + 1)
  claim every stamp: Int {
    @stamped(stamp) == (old self).stamped(stamp) + with_stamp(old packets.items(), stamp)
  }

  @slots.push_back(EndedSlot { tick, packets })
  @most_slots.rise_to(@slots.size)
}

// Adds a packet to the latest slot that has ended.
pub fn Backlog.insert(edit self, take packet: Packet) {
  proved require @ends_before(tick_for(packet.stamp, @width) + 1)
  claim @ends_before(tick_for(old packet.stamp, @width) + 1)
  claim every stamp: Int {
    @stamped(stamp) == (old self).stamped(stamp) + with_stamp([old packet], stamp)
  }

  tick = tick_of(packet.stamp, @width)
  last = @slots.size - 1
  if last >= 0 and @slots[last].tick == tick {
    spec before = @slots.items()
    @slots[last].packets.push(packet)
    proof editing_a_slot(before, @slots.items(), last, @width)
  } else {
    @add(tick, Slot.of([packet]))
  }
}

// Returns the slot for `tick`, if it has one.
pub fn Backlog.slot_at(self, tick: Int) -> read Slot? {
  claim every stamp: Int {
    stamped_in_slot(result, stamp)
      == if tick_for(stamp, @width) == tick { @stamped(stamp) } else { [] }
  }

  @slots[try @find(tick)].packets
}

// Moves a flow's packets for `tick` to the end of `taken`.
pub fn Backlog.withdraw_at(edit self, flow: u64, tick: Int, edit taken: List<Packet>) {
  claim every end: Int {
    if (old self).ends_before(end) { @ends_before(end) }
  }

  claim every stamp: Int {
    if tick_for(stamp, @width) == tick {
      with_stamp(taken, stamp)
          == with_stamp(old taken, stamp) + with_flow((old self).stamped(stamp), flow)
        and @stamped(stamp) == without_flow((old self).stamped(stamp), flow)
    } else {
      with_stamp(taken, stamp) == with_stamp(old taken, stamp)
        and @stamped(stamp) == (old self).stamped(stamp)
    }
  }

  at = @find(tick) else return
  spec before = @slots.items()
  proof flow_and_stamp_commute(before[at].packets.items(), flow)
  @slots[at].packets.take_flow(flow, edit taken)
  proof editing_a_slot(before, @slots.items(), at, @width)
  if not @slots[at].packets.is_empty() { return }

  // Removing one slot from the middle would move the others, so the empty ones go in bulk.
  emptied = @emptied + 1
  if Thrift.gaps.should_shrink(@slots.size - emptied, @slots.size) {
    proof dropping_empty_slots(@slots.items(), @width)
    @slots.retain(slot => not slot.packets.is_empty())
    @emptied = 0
  } else {
    @emptied = emptied
  }

  trim_front(edit @slots, edit @most_slots)
}

// Removes and returns up to `most` packets, which are the first in order of stamp and then of
// arrival.
pub fn Backlog.take_earliest(edit self, most: Int) -> List<Packet> {
  proved require most > 0
  claim every end: Int {
    if (old self).ends_before(end) { @ends_before(end) }
  }

  claim result.size <= most and @gave_earliest(result, old self)
  claim if result.size < most {
    every stamp: Int { @stamped(stamp) == [] }
  }

  var taken = List<Packet>()
  while taken.size < most and not @is_empty() {
    decreases most - taken.size

    spec before = self
    more = @take_from_first(most - taken.size)
    proof @taking_twice_joins(old self, before, taken, more)
    taken.append(more)
  }

  taken
}

// True if `taken` is the first few packets of `before`, in order of stamp and then of arrival, and
// this backlog has kept the rest.
pub spec fn Backlog.gave_earliest(self, taken: [Packet], before: Backlog) -> Bool {
  is_in_order(taken) and every stamp: Int {
    with_stamp(taken, stamp) + @stamped(stamp) == before.stamped(stamp)
      and if @stamped(stamp) != [] {
        every packet in taken { packet.stamp <= stamp }
      }
  }
}

fn Backlog.take_from_first(edit self, most: Int) -> List<Packet> {
  proved require most > 0, @slots.size > 0
  claim every end: Int {
    if (old self).ends_before(end) { @ends_before(end) }
  }

  claim 0 < result.size <= most and @gave_earliest(result, old self)

  spec before = @slots.items()
  taken = @slots[0].packets.take_earliest(most)
  proof editing_a_slot(before, @slots.items(), 0, @width)
  proof taking_from_first(before, @slots.items(), taken, @width)
  trim_front(edit @slots, edit @most_slots)
  taken
}

// Returns the position of the slot for `tick`.
fn Backlog.find(self, tick: Int) -> Size? {
  claim if result is some(at) { at < @slots.size and @slots.items()[at].tick == tick }
  claim every stamp: Int {
    if tick_for(stamp, @width) == tick {
      @stamped(stamp) == match result {
        some(at) => with_stamp(@slots.items()[at].packets.items(), stamp)
        none => []
      }
    }
  }

  var low = 0, high = @slots.size
  while low < high {
    invariant every at in 0..low { @slots.items()[at].tick < tick }
    invariant every at in high..@slots.size { @slots.items()[at].tick >= tick }

    middle = (low + high) / 2
    if @slots[middle].tick < tick { low = middle + 1 } else { high = middle }
  }

  if low < @slots.size and @slots[low].tick == tick {
    proof slot_covers_its_tick(@slots.items(), low, @width)
    return low
  }

  none
}

// Drops the empty slots from the front, and frees the room that the slots no longer need.
fn trim_front(edit slots: Deque<EndedSlot>, edit most: Peak) {
  claim slots.size <= old slots.size
    and slots.items() == (old slots.items())[old slots.size - slots.size..]
  claim slots.size == 0 or slots.items()[0].packets.items().size > 0
  claim every stamp: Int {
    stamped_in(slots.items(), stamp) == stamped_in(old slots.items(), stamp)
  }

  while not slots.is_empty() and slots[0].packets.is_empty() { slots.pop_front() }

  if most.fall_to(slots.size) { slots.shrink_to_fit() }
}
