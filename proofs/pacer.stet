part of pacer

proof fn Pacer.release_is_on_time(self, before: Pacer, batch: [Packet]) {
  require @has_released(before, batch)
  claim @is_on_time(batch)

  has_own_stamp(batch)
}

// Only a count of refusals that's about to overflow can make `enqueue` panic.
fn enqueue_with_room_to_count(edit pacer: Pacer, packet: Packet, now: Time) {
  require pacer.refused < Int.max_value()
  claim never panics

  pacer.enqueue(packet, now) catch _ {}
}
