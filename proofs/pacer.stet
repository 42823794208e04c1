part of pacer

// The earliest of the due packets are the earliest of all.
proof fn Pacer.split_gives_batch(self, before: Pacer, batch: [Packet]) {
  require @timetable.gave_earliest(batch, before.timetable), @now == before.now

  claim @has_released_first(before, batch)
  claim if not @timetable.has_packets_due() { @has_released(before, batch) and @is_on_time(batch) }

  prove every stamp: Int {
    if not @is_due(stamp, @now) { with_stamp(batch, stamp) == [] }
  }

  prove every packet in batch { @is_due(packet.stamp, @now) }
}

// Only a count of refusals, or of what's waiting, that's about to overflow can make `enqueue`
// panic.
fn enqueue_with_room_to_count(edit pacer: Pacer, packet: Packet, now: Time) {
  require max(pacer.refused_count(), max(pacer.flow_full_count(), pacer.pacer_full_count()))
    < Int.max_value()
  require pacer.ledger.total.packets < Int.max_value()
  require pacer.ledger.total.bytes + packet.payload.size <= Int.max_value()
  claim never panics

  proof flow_is_part(pacer.all_waiting(), packet.flow)
  pacer.enqueue(packet, now) catch _ {}
}
