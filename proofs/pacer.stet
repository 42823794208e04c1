part of pacer

proof fn Pacer.due_follows_left_over(self, sorted: [Packet]) {
  require sorted.sorted((a, b) => a.stamp < b.stamp)
  require every stamp: Int { with_stamp(sorted, stamp) == with_stamp(@due, stamp) }
  claim (@left_over.items() + sorted).sorted((a, b) => a.stamp < b.stamp)
  claim every packet in @left_over.items() + sorted { @is_due(packet.stamp, @now) }

  has_own_stamp(sorted)
}

// The due packets can be split anywhere, if those up to the end of `left_over` are in order.
proof fn Pacer.split_gives_batch(self, before: Pacer, batch: [Packet]) {
  spec ordered = batch + @left_over.items()

  require ordered.sorted((a, b) => a.stamp < b.stamp)
  require every packet in batch {
    @is_due(packet.stamp, @now) and every stamp: Int {
      if with_stamp(@due, stamp) != [] { packet.stamp <= stamp }
    }
  }

  require every stamp: Int {
    with_stamp(batch, stamp) + @waiting(stamp) == before.waiting(stamp)
  }

  claim @has_released_first(before, batch)
  claim if @left_over.items() == [] and @due == [] {
    @has_released(before, batch) and @is_on_time(batch)
  }

  prove every stamp: Int {
    if not @is_due(stamp, @now) { with_stamp(batch, stamp) == [] }
  }

  prove every i in 0..batch.size {
    every j in 0..@left_over.size { batch[i].stamp <= @left_over.items()[j].stamp }
  }

  prove every stamp: Int {
    if with_stamp(@left_over.items(), stamp) != [] {
      every packet in batch { packet.stamp <= stamp }
    }
  }
}

// Only a count of refusals, or of what's waiting, that's about to overflow can make `enqueue`
// panic.
fn enqueue_with_room_to_count(edit pacer: Pacer, packet: Packet, now: Time) {
  require max(pacer.refused_count(), max(pacer.flow_full_count(), pacer.pacer_full_count()))
    < Int.max_value()
  require pacer.ledger.total.packets < Int.max_value()
  require pacer.ledger.total.bytes + packet.payload.size <= Int.max_value()
  claim never panics

  proof flow_is_part(pacer.all_waiting(), packet.flow)
  pacer.enqueue(packet, now) catch _ {}
}

// A flow with no tick that has passed has no packets that are due.
proof fn Pacer.has_none_due(self, flow: u64, ticks: [Int]) {
  require every stamp: Int {
    if with_flow(@waiting(stamp), flow) != [] { ticks.has(tick_for(stamp, @wheel.width)) }
  }

  require every tick in ticks { tick >= @wheel.next_tick }
  claim with_flow(@left_over.items(), flow) == [] and with_flow(@due, flow) == []

  prove every stamp: Int {
    if @is_due(stamp, @now) { with_flow(@waiting(stamp), flow) == [] }
  }

  prove every stamp: Int {
    if not @is_due(stamp, @now) { with_stamp(@left_over.items(), stamp) == [] }
  }

  lacks_flow(@left_over.items(), flow)
  lacks_flow(@due, flow)
}

proof fn flow_is_part(packets: [Packet], flow: u64) {
  claim with_flow(packets, flow).size <= packets.size
  claim payload_bytes(with_flow(packets, flow)) <= payload_bytes(packets)
}
