// The pacer's claims are each about one call. These are about a whole run, of any calls in any
// order, and are said without slots or ticks. Only a test runs this code.

part of pacer

// A pacer, with every packet that it has accepted and every one that it has released.
type History { pacer: Pacer, accepted: List<Packet> = [], released: List<Packet> = [] }
  // No packet is lost, repeated, changed or made up, and ties leave as they were queued.
  claim every stamp: Int {
    with_stamp(@accepted, stamp) == with_stamp(@released, stamp) + @pacer.waiting(stamp)
  }
  // Stamps never go down, even from one batch to the next.
  claim @released.sorted((a, b) => a.stamp < b.stamp)
  // No packet has left early, or has overtaken one that's still waiting.
  claim every packet in @released {
    packet.stamp <= @pacer.now and every stamp: Int {
      if @pacer.waiting(stamp) != [] { packet.stamp <= stamp }
    }
  }

fn History.new(slot_width: Width, horizon: Horizon) -> History {
  require horizon.ceil_div(slot_width) < 1 << 48

  History { pacer: Pacer.new(slot_width, horizon) }
}

fn History.set_largest_batch(edit self, packets: BatchSize?) { @pacer.set_largest_batch(packets) }

fn History.set_limits(edit self, for_flow: Limit, for_pacer: Limit) {
  @pacer.set_flow_limit(for_flow)
  @pacer.set_pacer_limit(for_pacer)
}

fn History.enqueue(edit self, packet: Packet, now: Time) {
  @pacer.enqueue(packet, now) catch _ { return }
  @accepted.push(Packet { ..packet, stamp: max(packet.stamp, now) })
}

fn History.release(edit self, now: Time) {
  batch = @pacer.release(now) catch _ { return }
  proof has_own_stamp(batch)
  @released.extend(batch)
}

fn History.next_batch(edit self) {
  batch = @pacer.next_batch() catch _ { return }
  proof has_own_stamp(batch)
  @released.extend(batch)
}

// A sender that goes on until there's no next batch has had every packet.
fn History.is_drained(self) -> Bool {
  claim if result {
    every stamp: Int { with_stamp(@released, stamp) == with_stamp(@accepted, stamp) }
  }

  @pacer.next_due() is none
}
