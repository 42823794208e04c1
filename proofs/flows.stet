// Facts about picking packets by their flows.

part of packet_lists

pub proof fn with_flow_joins(a: [Packet], b: [Packet], flow: u64) {
  about with_flow(a + b, flow)
  claim with_flow(a + b, flow) == with_flow(a, flow) + with_flow(b, flow)
}

pub proof fn without_flow_joins(a: [Packet], b: [Packet], flow: u64) {
  about without_flow(a + b, flow)
  claim without_flow(a + b, flow) == without_flow(a, flow) + without_flow(b, flow)
}

pub proof fn flow_splits(packets: [Packet], flow: u64) {
  about without_flow(packets, flow)
  claim with_flow(without_flow(packets, flow), flow) == []
  claim without_flow(without_flow(packets, flow), flow) == without_flow(packets, flow)
  claim if with_flow(packets, flow) == [] { without_flow(packets, flow) == packets }
}

pub proof fn flow_is_part(packets: [Packet], flow: u64) {
  claim with_flow(packets, flow).size <= packets.size
  claim payload_bytes(with_flow(packets, flow)) <= payload_bytes(packets)
}

// Removing a flow takes its share from the totals, and nothing from any other flow.
pub proof fn removing_a_flow(packets: [Packet], flow: u64) {
  spec rest = without_flow(packets, flow)
  claim rest.size == packets.size - with_flow(packets, flow).size
  claim payload_bytes(rest) == payload_bytes(packets) - payload_bytes(with_flow(packets, flow))
  claim every other: u64 {
    if other != flow { with_flow(rest, other) == with_flow(packets, other) }
  } by {
    other_flow_stays(packets, flow, other)
  }
}

proof fn other_flow_stays(packets: [Packet], flow: u64, other: u64) {
  claim if other != flow {
    with_flow(without_flow(packets, flow), other) == with_flow(packets, other)
  }

  if packets.last() is some(last) {
    rest = packets[..packets.size - 1]
    other_flow_stays(rest, flow, other)
    prove packets == rest + [last]
  }
}

pub proof fn withdrawing_loses_nothing(waiting: [Packet], flow: u64) {
  claim every other: u64 {
    with_flow(with_flow(waiting, flow), other) + with_flow(without_flow(waiting, flow), other)
      == with_flow(waiting, other)
  } by {
    other_flow_stays(waiting, flow, other)
  }
}

// It doesn't matter whether packets are picked by their stamp first, or by their flow.
pub proof fn flow_and_stamp_commute(packets: [Packet], flow: u64) {
  claim every stamp: Int {
    with_stamp(with_flow(packets, flow), stamp) == with_flow(with_stamp(packets, stamp), flow)
      and with_stamp(without_flow(packets, flow), stamp)
        == without_flow(with_stamp(packets, stamp), flow)
  } by {
    commute_at(packets, flow, stamp)
  }
}

proof fn commute_at(packets: [Packet], flow: u64, stamp: Int) {
  claim with_stamp(with_flow(packets, flow), stamp) == with_flow(with_stamp(packets, stamp), flow)
  claim with_stamp(without_flow(packets, flow), stamp)
    == without_flow(with_stamp(packets, stamp), flow)

  if packets.last() is some(last) {
    rest = packets[..packets.size - 1]
    commute_at(rest, flow, stamp)
    prove packets == rest + [last]
  }
}

// If a list has only one flow's packets at each stamp, it has no others at all.
pub proof fn flow_carries_over_stamps(packets: [Packet], flow: u64) {
  require every stamp: Int {
    every packet in with_stamp(packets, stamp) { packet.flow == flow }
  }

  claim every packet in packets { packet.flow == flow }

  prove every packet in packets { with_stamp(packets, packet.stamp).has(packet) }
}

proof fn one_flow_excludes_others(packets: [Packet], flow: u64, other: u64) {
  require every packet in packets { packet.flow == flow }
  claim if other != flow { with_flow(packets, other) == [] }
}

// Replacing a flow's packets with `later`, at the end, leaves the other flows' as they were.
pub proof fn replacing_a_flow(all: [Packet], flow: u64, later: [Packet]) {
  spec joined = without_flow(all, flow) + later

  require every packet in later { packet.flow == flow }

  claim with_flow(joined, flow) == later
  claim every other: u64 {
    if other != flow { with_flow(joined, other) == with_flow(all, other) }
  } by {
    other_flow_stays(all, flow, other)
    one_flow_excludes_others(later, flow, other)
  }

  claim every stamp: Int {
    with_flow(with_stamp(joined, stamp), flow) == with_stamp(later, stamp)
      and with_stamp(joined, stamp)
        == without_flow(with_stamp(all, stamp), flow) + with_stamp(later, stamp)
  }

  flow_and_stamp_commute(all, flow)
  flow_and_stamp_commute(joined, flow)
  prove with_flow(joined, flow) == later
}

// Searching a list finds a late packet just if the flow has packets for a late stamp.
pub proof fn search_finds_late_stamps(packets: [Packet], flow: u64, time: Int) {
  claim every packet in packets {
    if packet.flow == flow { with_flow(with_stamp(packets, packet.stamp), flow) != [] }
  } by {
    prove with_stamp(packets, packet.stamp).has(packet)
  }

  claim every stamp: Int {
    if stamp > time and with_flow(with_stamp(packets, stamp), flow) != [] {
      any packet in packets { packet.flow == flow and packet.stamp > time }
    }
  }
}
