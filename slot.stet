// The packets that are due at one tick. However many there are, a flow's can be found without
// visiting more than a few others.

import ./crowd { Crowd }
import ./packet_lists {
  Packet, is_in_order, search_finds_late_stamps, sorted_by_stamp, splitting_in_order, take_flow,
  with_flow, with_stamp, without_flow,
}

// Up to this many are just a list, since passing over them is cheaper than keeping chains.
const most_in_a_list = 32

pub type Slot = few(List<Packet>) | many(Box<Crowd>)

// The packets. Those with equal stamps are in the order they were added.
pub spec fn Slot.items(self) -> [Packet] {
  match self {
    :few(packets) => packets
    :many(crowd) => crowd.items()
  }
}

// The packets that have this stamp, in a slot that may not be there.
pub spec fn stamped_in_slot(slot: Slot?, stamp: Int) -> [Packet] {
  if slot is some(found) { with_stamp(found.items(), stamp) } else { [] }
}

pub fn Slot.of(take packets: List<Packet>) -> Slot {
  claim result.items() == old packets

  if packets.size <= most_in_a_list { :few(packets) } else { :many(Box.of(Crowd.of(packets))) }
}

pub fn Slot.size(self) -> Size {
  claim result == @items().size

  match self {
    :few(packets) => packets.size
    :many(crowd) => crowd.size
  }
}

pub fn Slot.is_empty(self) -> Bool { @size() == 0 }

pub fn Slot.push(edit self, take packet: Packet) {
  claim @items() == old @items() + [old packet]

  match edit self {
    :few(packets) => {
      packets.push(packet)
      if packets.size > most_in_a_list { self = Slot.of(@take_all()) }
    }
    :many(crowd) => crowd.push(packet)
  }
}

// Returns true if one of a flow's packets is stamped after `time`.
pub fn Slot.has_stamp_after(self, flow: u64, time: Int) -> Bool {
  claim result == any stamp: Int {
    stamp > time and with_flow(with_stamp(@items(), stamp), flow) != []
  }

  proof search_finds_late_stamps(@items(), flow, time)
  match self {
    :few(packets) => packets.any(packet => packet.is_after(flow, time))
    :many(crowd) => crowd.has_stamp_after(flow, time)
  }
}

// Moves a flow's packets to the end of `taken`.
pub fn Slot.take_flow(edit self, flow: u64, edit taken: List<Packet>) {
  claim taken == old taken + with_flow(old @items(), flow)
  claim @items() == without_flow(old @items(), flow)

  match edit self {
    :few(packets) => taken.append(take_flow(edit packets, flow))
    :many(crowd) => crowd.take_flow(flow, edit taken)
  }

  @shrink_if_sparse()
}

// Removes and returns up to `most` packets, which are the first in order of stamp and then of
// arrival. The rest are left in that order, so draining a crowd in small batches only sorts it
// once.
pub fn Slot.take_earliest(edit self, most: Int) -> List<Packet> {
  proved require most > 0
  claim result.size == min(most, old @items().size)
  claim @items().size == old @items().size - result.size
  claim is_in_order(result)
  claim every stamp: Int {
    with_stamp(result, stamp) + with_stamp(@items(), stamp) == with_stamp(old @items(), stamp)
      and if with_stamp(@items(), stamp) != [] {
        every packet in result { packet.stamp <= stamp }
      }
  }

  if edit self is :many(crowd) and crowd.is_sorted {
    taken = crowd.take_first(most)
    @shrink_if_sparse()
    proof splitting_in_order(taken, @items())
    return taken
  }

  var all = sorted_by_stamp(@take_all())
  if all.size > most { self = Slot.of(all.split_off(most)) }
  proof splitting_in_order(all, @items())
  all
}

fn Slot.take_all(edit self) -> List<Packet> {
  claim result == old @items() and @items() == []

  match take replace(edit self, :few([])) {
    :few(packets) => packets
    :many(crowd) => crowd.value.into_list()
  }
}

fn Slot.shrink_if_sparse(edit self) {
  claim @items() == old @items()

  if self is :many(crowd) and crowd.is_sparse() { self = Slot.of(@take_all()) }
}
