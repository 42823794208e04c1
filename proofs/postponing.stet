// Shows that withdrawing a flow, and placing its packets again with later stamps, postpones it.

part of pacer

// What a withdrawal returns is the flow's queue.
proof fn Pacer.withdrawing_gives_queue(self, flow: u64, packets: [Packet]) {
  spec own = with_flow(@all_waiting(), flow)
  spec others = without_flow(@all_waiting(), flow)

  require is_in_order(packets)
  require every stamp: Int {
    with_stamp(packets, stamp) == with_flow(@waiting(stamp), flow)
  }

  claim packets == @queue_of(flow)
  claim packets.size == own.size and payload_bytes(packets) == payload_bytes(own)
  claim others.size + packets.size == @all_waiting().size
  claim payload_bytes(others) + payload_bytes(packets) == payload_bytes(@all_waiting())
  claim every packet in packets { with_flow(@waiting(packet.stamp), flow) != [] }

  flow_and_stamp_commute(@all_waiting(), flow)
  insertion_sorts(own)
  prove every stamp: Int {
    with_stamp(insertion_sort(own), stamp) == with_stamp(own, stamp)
  } by {
    insertion_keeps_stamp(own, stamp)
  }

  sorted_lists_agree(packets, insertion_sort(own))
  insertion_keeps_bytes(own)
  stamps_find_their_packets(packets)
}

proof fn postponing_keeps_bytes(later: [Packet], packets: [Packet], delay: Int, earliest: Int) {
  require is_postponed(later, packets, delay, earliest)
  claim payload_bytes(later) == payload_bytes(packets)

  if packets.size > 0 {
    postponing_keeps_bytes(later[..later.size - 1], packets[..packets.size - 1], delay, earliest)
  }
}

proof fn Pacer.placing_later_postpones(
  self,
  before: Pacer,
  flow: u64,
  later: [Packet],
  delay: Int,
) {
  spec queue = before.queue_of(flow)
  spec earliest = @slot_end_by(@now)

  require @all_waiting() == without_flow(before.all_waiting(), flow) + later
  require is_postponed(later, queue, delay, earliest)
  require every packet in queue { packet.flow == flow }

  claim @queue_of(flow) == later and @is_held_just_for(delay, later, queue)
  claim every stamp: Int {
    @waiting(stamp) == without_flow(before.waiting(stamp), flow) + with_flow(@waiting(stamp), flow)
  }

  claim every stamp: Int {
    if stamp < earliest { with_flow(@waiting(stamp), flow) == [] }
  }

  claim @waiting_in_all() == before.waiting_in_all()
  claim every other: u64 { @waiting_for(other) == before.waiting_for(other) }

  replacing_a_flow(before.all_waiting(), flow, later)
  insertion_sorts(with_flow(before.all_waiting(), flow))
  prove is_in_order(later)
  prove every packet in later { packet.stamp >= earliest }
  earlier_stamps_find_nothing(later, earliest)

  @withdrawing_gives_queue(flow, later)
  insertion_keeps_bytes(with_flow(before.all_waiting(), flow))
  postponing_keeps_bytes(later, queue, delay, earliest)
  removing_a_flow(before.all_waiting(), flow)
  prove every other: u64 {
    if other != flow {
      with_flow(@all_waiting(), other) == with_flow(before.all_waiting(), other)
    }
  }
}
