// Packets, and lists of them.

part proofs/flows, proofs/sorting, proofs/stamps

// A packet, with the number of its flow and the earliest time at which it may leave, in
// nanoseconds.
pub data Packet { flow: u64, stamp: Int, payload: List<u8> }

// Returns true if this packet belongs to `flow`, and is stamped after `time`.
pub fn Packet.is_after(self, flow: u64, time: Int) -> Bool { @flow == flow and @stamp > time }

spec fn is_earlier(a: Packet, b: Packet) -> Bool { a.stamp < b.stamp }

// True if the packets are in order of stamp.
pub spec fn is_in_order(packets: [Packet]) -> Bool { packets.sorted(is_earlier) }

pub spec fn with_stamp(packets: [Packet], stamp: Int) -> [Packet] {
  packets.filter(packet => packet.stamp == stamp)
}

pub spec fn with_flow(packets: [Packet], flow: u64) -> [Packet] {
  packets.filter(packet => packet.flow == flow)
}

pub spec fn without_flow(packets: [Packet], flow: u64) -> [Packet] {
  packets.filter(packet => packet.flow != flow)
}

pub spec fn payload_bytes(packets: [Packet]) -> Int {
  claim result >= 0

  packets.sum(packet => packet.payload.size)
}

// Removes and returns a flow's packets. It has just visited the whole list, so it frees their room
// at once.
pub fn take_flow(edit packets: List<Packet>, flow: u64) -> List<Packet> {
  claim result == with_flow(old packets, flow) and packets == without_flow(old packets, flow)

  taken = packets.filter(packet => packet.flow == flow)
  packets.retain(packet => packet.flow != flow)
  packets.shrink_to_fit()
  taken
}

// The sort is stable, so packets with equal stamps stay in the order they were queued.
pub fn sorted_by_stamp(take packets: List<Packet>) -> List<Packet> {
  claim is_in_order(result) and result.size == old packets.size
  claim every stamp: Int { with_stamp(result, stamp) == with_stamp(old packets, stamp) }

  packets.sort_by_int(packet => packet.stamp)
  proof sorting_keeps_each_stamp(packets, old packets)
  packets
}
