part of ledger

// True if `fewer` is `packets` less one packet, as far as a count can tell.
spec fn lacks_just(fewer: [Packet], packets: [Packet], packet: Packet, width: Width) -> Bool {
  fewer.size == packets.size - 1
    and payload_bytes(fewer) == payload_bytes(packets) - packet.payload.size
    and every tick: Int {
      count_at(fewer, tick, width)
        == count_at(packets, tick, width)
          - if tick == tick_for(packet.stamp, width) { 1 } else { 0 }
    }
}

proof fn removing_from_a_flow(packets: [Packet], at: Int, width: Width) {
  require 0 <= at < packets.size

  spec own = packets[at].flow
  claim lacks_just(with_flow(packets.without(at), own), with_flow(packets, own), packets[at], width)
  claim payload_bytes(packets.without(at)) == payload_bytes(packets) - packets[at].payload.size
  claim every flow: u64 {
    if flow != own {
      with_flow(packets.without(at), flow) == with_flow(packets, flow)
    }
  }

  prove packets == packets[..at] + [packets[at]] + packets[at + 1..]
}

proof fn stamps_have_ticks(packets: [Packet], width: Width) {
  claim every stamp: Int {
    if with_stamp(packets, stamp) != [] { count_at(packets, tick_for(stamp, width), width) > 0 }
  }
}
