// Facts about picking packets by their stamps.

part of packet_lists

pub proof fn with_stamp_joins(a: [Packet], b: [Packet], stamp: Int) {
  about with_stamp(a + b, stamp)
  claim with_stamp(a + b, stamp) == with_stamp(a, stamp) + with_stamp(b, stamp)
}

// A packet's stamp is among those that a list has packets for.
pub proof fn stamps_find_their_packets(packets: [Packet]) {
  claim every packet in packets { with_stamp(packets, packet.stamp) != [] }
}

pub proof fn earlier_stamps_find_nothing(packets: [Packet], time: Int) {
  require every packet in packets { packet.stamp >= time }
  claim every stamp: Int {
    if stamp < time { with_stamp(packets, stamp) == [] }
  }
}

// If a list that's in order is split, nothing in the back is earlier than anything in the front.
pub proof fn splitting_in_order(front: [Packet], back: [Packet]) {
  require is_in_order(front + back)
  claim is_in_order(front)
  claim every stamp: Int {
    if with_stamp(back, stamp) != [] {
      every packet in front { packet.stamp <= stamp }
    }
  }
}

// Two lists that are in order are the same, if they have the same packets for each stamp.
pub proof fn sorted_lists_agree(a: [Packet], b: [Packet]) {
  require is_in_order(a), is_in_order(b)
  require every stamp: Int { with_stamp(a, stamp) == with_stamp(b, stamp) }
  claim a == b

  stamps_find_their_packets(a)
  stamps_find_their_packets(b)
  if a.last() is some(last) and b.last() is some(end) {
    front = a[..a.size - 1]
    rest = b[..b.size - 1]
    prove last.stamp == end.stamp
    sorted_lists_agree(front, rest)
  }
}

// Where the first packet with this stamp is.
pub spec fn place_of(packets: [Packet], stamp: Int) -> Int {
  claim if with_stamp(packets, stamp) != [] {
    0 <= result < packets.size
      and packets[result].stamp == stamp
      and with_stamp(packets[..result], stamp) == []
  }

  packets.find_where(packet => packet.stamp == stamp) else 0
}

pub proof fn removing_keeps_each_stamp(packets: [Packet], packet: Packet) {
  spec at = place_of(packets, packet.stamp)

  require with_stamp(packets, packet.stamp).first() == packet

  claim 0 <= at < packets.size and packets[at] == packet
  claim every stamp: Int {
    with_stamp([packet], stamp) + with_stamp(packets.without(at), stamp)
      == with_stamp(packets, stamp)
  }
}

// A batch's next packet is the first with its stamp, once those before it have gone.
pub proof fn next_is_first(batch: [Packet], at: Int, left: [Packet], all: [Packet]) {
  require 0 <= at < batch.size

  spec stamp = batch[at].stamp

  require with_stamp(batch, stamp).is_prefix_of(with_stamp(all, stamp))
  require with_stamp(batch[..at], stamp) + with_stamp(left, stamp) == with_stamp(all, stamp)

  claim with_stamp(left, stamp).first() == batch[at]

  prove batch == batch[..at] + [batch[at]] + batch[at + 1..]
}
