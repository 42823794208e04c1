// The packets that are due at one tick. However many there are, a flow's can be found without
// visiting more than a few others.

import ./crowd { Crowd }
import ./packet_lists { Packet, take_flow, with_flow, with_stamp, without_flow }

// Up to this many are just a list, since passing over them is cheaper than keeping chains.
const most_in_a_list = 32

pub type Slot = few(List<Packet>) | many(Box<Crowd>)

// The packets. Those with equal stamps are in the order they were added.
pub spec fn Slot.items(self) -> [Packet] {
  match self {
    :few(packets) => packets
    :many(crowd) => crowd.items()
  }
}

pub fn Slot.of(take packets: List<Packet>) -> Slot {
  claim result.items() == old packets

  if packets.size <= most_in_a_list { :few(packets) } else { :many(Box.of(Crowd.of(packets))) }
}

pub fn Slot.size(self) -> Size {
  claim result == @items().size

  match self {
    :few(packets) => packets.size
    :many(crowd) => crowd.size
  }
}

pub fn Slot.is_empty(self) -> Bool { @size() == 0 }

pub fn Slot.push(edit self, take packet: Packet) {
  claim @items() == old @items() + [old packet]

  match edit self {
    :few(packets) => {
      packets.push(packet)
      if packets.size > most_in_a_list { self = Slot.of(@take_all()) }
    }
    :many(crowd) => crowd.push(packet)
  }
}

// Returns true if one of a flow's packets is stamped after `time`.
pub fn Slot.has_stamp_after(self, flow: u64, time: Int) -> Bool {
  claim result == any stamp: Int {
    stamp > time and with_flow(with_stamp(@items(), stamp), flow) != []
  }

  match self {
    :few(packets) => packets.any(packet => packet.is_after(flow, time))
    :many(crowd) => crowd.has_stamp_after(flow, time)
  }
}

// Removes and returns a flow's packets.
pub fn Slot.take_flow(edit self, flow: u64) -> List<Packet> {
  claim result == with_flow(old @items(), flow) and @items() == without_flow(old @items(), flow)

  taken = match edit self {
    :few(packets) => take_flow(edit packets, flow)
    :many(crowd) => crowd.take_flow(flow)
  }

  @shrink_if_sparse()
  taken
}

pub fn Slot.take_all(edit self) -> List<Packet> {
  claim result == old @items() and @items() == []

  match take replace(edit self, :few([])) {
    :few(packets) => packets
    :many(crowd) => crowd.value.into_list()
  }
}

fn Slot.shrink_if_sparse(edit self) {
  claim @items() == old @items()

  if self is :many(crowd) and crowd.is_sparse() { self = Slot.of(@take_all()) }
}
