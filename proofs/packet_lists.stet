part of packet_lists

pub proof fn with_stamp_joins(a: [Packet], b: [Packet], stamp: Int) {
  about with_stamp(a + b, stamp)
  claim with_stamp(a + b, stamp) == with_stamp(a, stamp) + with_stamp(b, stamp)
}

// A packet's stamp is among those that a list has packets for.
pub proof fn has_own_stamp(packets: [Packet]) {
  claim every packet in packets { with_stamp(packets, packet.stamp) != [] }
}

pub proof fn with_flow_joins(a: [Packet], b: [Packet], flow: u64) {
  about with_flow(a + b, flow)
  claim with_flow(a + b, flow) == with_flow(a, flow) + with_flow(b, flow)
}

pub proof fn without_flow_joins(a: [Packet], b: [Packet], flow: u64) {
  about without_flow(a + b, flow)
  claim without_flow(a + b, flow) == without_flow(a, flow) + without_flow(b, flow)
}

pub proof fn flow_splits(packets: [Packet], flow: u64) {
  about without_flow(packets, flow)
  claim with_flow(without_flow(packets, flow), flow) == []
  claim without_flow(without_flow(packets, flow), flow) == without_flow(packets, flow)
  claim if with_flow(packets, flow) == [] { without_flow(packets, flow) == packets }
}

// It doesn't matter whether packets are picked by their stamp first, or by their flow.
pub proof fn flow_and_stamp_commute(packets: [Packet], flow: u64) {
  claim every stamp: Int {
    with_stamp(with_flow(packets, flow), stamp) == with_flow(with_stamp(packets, stamp), flow)
      and with_stamp(without_flow(packets, flow), stamp)
        == without_flow(with_stamp(packets, stamp), flow)
  } by {
    commute_at(packets, flow, stamp)
  }
}

proof fn commute_at(packets: [Packet], flow: u64, stamp: Int) {
  claim with_stamp(with_flow(packets, flow), stamp) == with_flow(with_stamp(packets, stamp), flow)
  claim with_stamp(without_flow(packets, flow), stamp)
    == without_flow(with_stamp(packets, stamp), flow)

  if packets.last() is some(last) {
    rest = packets[..packets.size - 1]
    commute_at(rest, flow, stamp)
    prove packets == rest + [last]
  }
}

// If a list has only one flow's packets at each stamp, it has no others at all.
pub proof fn has_only_flow(packets: [Packet], flow: u64) {
  require every stamp: Int {
    every packet in with_stamp(packets, stamp) { packet.flow == flow }
  }

  claim every packet in packets { packet.flow == flow }

  prove every packet in packets { with_stamp(packets, packet.stamp).has(packet) }
}

// Searching a list finds a late packet just if the flow has packets for a late stamp.
pub proof fn finds_stamp_after(packets: [Packet], flow: u64, time: Int) {
  claim every packet in packets {
    if packet.flow == flow { with_flow(with_stamp(packets, packet.stamp), flow) != [] }
  } by {
    prove with_stamp(packets, packet.stamp).has(packet)
  }

  claim every stamp: Int {
    if stamp > time and with_flow(with_stamp(packets, stamp), flow) != [] {
      any packet in packets { packet.flow == flow and packet.stamp > time }
    }
  }
}

// If a list that's in order is split, nothing in the back is earlier than anything in the front.
pub proof fn splitting_in_order(front: [Packet], back: [Packet]) {
  require (front + back).sorted((a, b) => a.stamp < b.stamp)
  claim front.sorted((a, b) => a.stamp < b.stamp)
  claim every stamp: Int {
    if with_stamp(back, stamp) != [] {
      every packet in front { packet.stamp <= stamp }
    }
  }
}
