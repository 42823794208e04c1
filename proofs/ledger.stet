part of ledger

// Where the first packet with this stamp is.
spec fn place_of(packets: [Packet], stamp: Int) -> Int {
  claim if with_stamp(packets, stamp) != [] {
    0 <= result < packets.size
      and packets[result].stamp == stamp
      and with_stamp(packets[..result], stamp) == []
  }

  packets.find_where(packet => packet.stamp == stamp) else 0
}

// A batch's next packet is the first with its stamp, once those before it have gone.
proof fn next_is_first(batch: [Packet], at: Int, left: [Packet], all: [Packet]) {
  require 0 <= at < batch.size

  spec stamp = batch[at].stamp

  require with_stamp(batch, stamp).is_prefix_of(with_stamp(all, stamp))
  require with_stamp(batch[..at], stamp) + with_stamp(left, stamp) == with_stamp(all, stamp)

  claim with_stamp(left, stamp).first() == batch[at]

  prove batch == batch[..at] + [batch[at]] + batch[at + 1..]
}

proof fn removing_keeps_each_stamp(packets: [Packet], packet: Packet) {
  spec at = place_of(packets, packet.stamp)

  require with_stamp(packets, packet.stamp).first() == packet

  claim 0 <= at < packets.size and packets[at] == packet
  claim every stamp: Int {
    with_stamp([packet], stamp) + with_stamp(packets.without(at), stamp)
      == with_stamp(packets, stamp)
  }
}

// True if `fewer` is `packets` less one packet, as far as a count can tell.
spec fn lacks_just(fewer: [Packet], packets: [Packet], packet: Packet, width: Width) -> Bool {
  fewer.size == packets.size - 1
    and payload_bytes(fewer) == payload_bytes(packets) - packet.payload.size
    and every tick: Int {
      count_at(fewer, tick, width)
        == count_at(packets, tick, width)
          - if tick == tick_for(packet.stamp, width) { 1 } else { 0 }
    }
}

proof fn removing_from_a_flow(packets: [Packet], at: Int, width: Width) {
  require 0 <= at < packets.size

  spec own = packets[at].flow
  claim lacks_just(with_flow(packets.without(at), own), with_flow(packets, own), packets[at], width)
  claim payload_bytes(packets.without(at)) == payload_bytes(packets) - packets[at].payload.size
  claim every flow: u64 {
    if flow != own {
      with_flow(packets.without(at), flow) == with_flow(packets, flow)
    }
  }

  prove packets == packets[..at] + [packets[at]] + packets[at + 1..]
}

pub proof fn removing_a_flow(packets: [Packet], flow: u64) {
  spec rest = without_flow(packets, flow)
  claim rest.size == packets.size - with_flow(packets, flow).size
  claim payload_bytes(rest) == payload_bytes(packets) - payload_bytes(with_flow(packets, flow))
  claim with_flow(rest, flow) == []
  claim if with_flow(packets, flow) == [] { rest == packets }
  claim every other: u64 {
    if other != flow { with_flow(rest, other) == with_flow(packets, other) }
  } by {
    other_flow_stays(packets, flow, other)
  }
}

pub proof fn other_flow_stays(packets: [Packet], flow: u64, other: u64) {
  claim if other != flow {
    with_flow(without_flow(packets, flow), other) == with_flow(packets, other)
  }

  if packets.last() is some(last) {
    rest = packets[..packets.size - 1]
    other_flow_stays(rest, flow, other)
    prove packets == rest + [last]
  }
}

proof fn stamps_have_ticks(packets: [Packet], width: Width) {
  claim every stamp: Int {
    if with_stamp(packets, stamp) != [] { count_at(packets, tick_for(stamp, width), width) > 0 }
  }
}
