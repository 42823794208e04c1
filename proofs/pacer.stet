part of pacer

// Only a count of refusals, or of what's waiting, that's about to overflow can make `enqueue`
// panic.
fn enqueue_with_room_to_count(edit pacer: Pacer, packet: Packet, now: Time) {
  require max(pacer.refused_count(), max(pacer.flow_full_count(), pacer.pacer_full_count()))
    < Int.max_value()
  require pacer.ledger.total.packets < Int.max_value()
  require pacer.ledger.total.bytes + packet.payload.size <= Int.max_value()
  claim never panics

  proof flow_is_part(pacer.all_waiting(), packet.flow)
  pacer.enqueue(packet, now) catch _ {}
}

proof fn flow_is_part(packets: [Packet], flow: u64) {
  claim with_flow(packets, flow).size <= packets.size
  claim payload_bytes(with_flow(packets, flow)) <= payload_bytes(packets)
}
