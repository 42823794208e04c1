// Shows that a stable sort leaves the packets of each stamp as they were. That's easy to see of an
// insertion sort, and all stable sorts agree.

part of packet_lists

proof fn sorting_keeps_each_stamp(sorted: [Packet], original: [Packet]) {
  require is_in_order(sorted)
  require keeps_ties(sorted, original, is_earlier)
  claim every stamp: Int { with_stamp(sorted, stamp) == with_stamp(original, stamp) }

  insertion_sorts(original)
  insertion_permutes(original)
  insertion_is_stable(original)
  keeps_ties_by_indexes(insertion_sort(original), original, sources(original), is_earlier)
  stable_sorts_agree(sorted, insertion_sort(original), original, is_earlier)
  prove every stamp: Int { with_stamp(sorted, stamp) == with_stamp(original, stamp) } by {
    insertion_keeps_stamp(original, stamp)
  }
}

// Where an insertion sort puts a packet with this stamp.
spec fn place_for(packets: [Packet], stamp: Int) -> Int {
  claim 0 <= result <= packets.size
  claim result == 0 or packets[result - 1].stamp <= stamp
  claim every i in result..packets.size { stamp < packets[i].stamp }

  last = packets.last() else return 0
  if last.stamp <= stamp { packets.size } else { place_for(packets[..packets.size - 1], stamp) }
}

pub spec fn insertion_sort(packets: [Packet]) -> [Packet] {
  claim result.size == packets.size

  last = packets.last() else return []
  rest = insertion_sort(packets[..packets.size - 1])
  at = place_for(rest, last.stamp)
  rest[..at] + [last] + rest[at..]
}

// The position in `packets` that each item of `insertion_sort(packets)` came from.
spec fn sources(packets: [Packet]) -> [Int] {
  claim result.size == packets.size
  claim every source in result { 0 <= source < packets.size }

  last = packets.last() else return []
  rest = sources(packets[..packets.size - 1])
  at = place_for(insertion_sort(packets[..packets.size - 1]), last.stamp)
  rest[..at] + [packets.size - 1] + rest[at..]
}

pub proof fn insertion_sorts(packets: [Packet]) {
  claim is_in_order(insertion_sort(packets))

  if packets.size > 0 { insertion_sorts(packets[..packets.size - 1]) }
}

proof fn insertion_permutes(packets: [Packet]) {
  claim is_gathered(insertion_sort(packets), packets, sources(packets))

  if packets.size > 0 { insertion_permutes(packets[..packets.size - 1]) }
}

proof fn insertion_is_stable(packets: [Packet]) {
  spec sorted = insertion_sort(packets)
  claim every j in 0..packets.size {
    every i in 0..j {
      sources(packets)[i] < sources(packets)[j] or sorted[i].stamp < sorted[j].stamp
    }
  }

  if packets.size > 0 { insertion_is_stable(packets[..packets.size - 1]) }
}

pub proof fn insertion_keeps_stamp(packets: [Packet], stamp: Int) {
  claim with_stamp(insertion_sort(packets), stamp) == with_stamp(packets, stamp)

  if packets.last() is some(last) {
    front = packets[..packets.size - 1]
    rest = insertion_sort(front)
    at = place_for(rest, last.stamp)
    insertion_keeps_stamp(front, stamp)
    prove packets == front + [last] and rest == rest[..at] + rest[at..]
    prove with_stamp(rest[at..], last.stamp) == []
  }
}

pub proof fn insertion_keeps_bytes(packets: [Packet]) {
  claim payload_bytes(insertion_sort(packets)) == payload_bytes(packets)

  if packets.size > 0 { insertion_keeps_bytes(packets[..packets.size - 1]) }
}
