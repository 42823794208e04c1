// The pacer's claims are each about one call. These are about a whole run, of any calls in any
// order, and are said without slots or ticks. Only a test runs this code.

part of pacer

// A pacer, with every packet that it has accepted, every one that it has released, and every one
// that it has handed back, whether released or withdrawn.
type History {
  pacer: Pacer,
  accepted: List<Packet> = [],
  released: List<Packet> = [],
  handed_back: List<Packet> = [],
}
  // No packet is lost, repeated, changed or made up.
  claim every stamp: Int {
    every flow: u64 {
      with_flow(with_stamp(@accepted, stamp), flow)
        == with_flow(with_stamp(@handed_back, stamp), flow) + with_flow(@pacer.waiting(stamp), flow)
    }
  }
  // Ties that aren't withdrawn leave as they were queued, whatever their flows.
  claim every stamp: Int {
    is_subsequence(
      with_stamp(@released, stamp) + @pacer.waiting(stamp),
      with_stamp(@accepted, stamp),
    )
  }
  // Stamps never go down, even from one batch to the next.
  claim is_in_order(@released)
  // No packet has left early, or has overtaken one that's still waiting.
  claim every packet in @released {
    packet.stamp <= @pacer.now and @pacer.is_due(packet.stamp, @pacer.now) and every stamp: Int {
      if @pacer.waiting(stamp) != [] { packet.stamp <= stamp }
    }
  }

fn History.new(slot_width: Width, horizon: Horizon) -> History {
  require horizon.ceil_div(slot_width) < 1 << 48

  History { pacer: Pacer.new(slot_width, horizon) }
}

fn History.set_largest_batch(edit self, packets: BatchSize?) { @pacer.set_largest_batch(packets) }

fn History.set_limits(edit self, for_flow: Limit, for_pacer: Limit) {
  @pacer.set_flow_limit(for_flow)
  @pacer.set_pacer_limit(for_pacer)
}

fn History.enqueue(edit self, packet: Packet, now: Time) {
  @pacer.enqueue(packet, now) catch _ { return }
  @accepted.push(Packet { ..packet, stamp: max(packet.stamp, now) })
}

fn History.release(edit self, now: Time) {
  batch = @pacer.release(now) catch _ { return }
  proof stamps_find_their_packets(batch)
  @released.extend(batch)
  @handed_back.extend(batch)
}

fn History.next_batch(edit self) {
  batch = @pacer.next_batch() catch _ { return }
  proof stamps_find_their_packets(batch)
  @released.extend(batch)
  @handed_back.extend(batch)
}

fn History.withdraw(edit self, flow: u64) {
  spec before = @pacer
  packets = @pacer.withdraw(flow)
  prove every stamp: Int {
    is_subsequence(
      with_stamp(@released, stamp) + @pacer.waiting(stamp),
      with_stamp(@accepted, stamp),
    )
  } by {
    withdrawing_keeps_order(
      with_stamp(@released, stamp),
      before.waiting(stamp),
      with_stamp(@accepted, stamp),
      flow,
    )
  }

  prove every stamp: Int {
    every other: u64 {
      with_flow(with_stamp(packets, stamp), other) + with_flow(@pacer.waiting(stamp), other)
        == with_flow(before.waiting(stamp), other)
    }
  } by {
    withdrawing_loses_nothing(before.waiting(stamp), flow)
  }

  @handed_back.extend(packets)
}

// A postponement counts as handing back the flow's packets, and accepting them with their new
// stamps. Withdrawing from a copy of the pacer shows what they were, and what they've become.
fn History.postpone(edit self, flow: u64, delay: Delay, now: Time) {
  spec before = @pacer
  var earlier = copy @pacer
  _ = @pacer.postpone(flow, delay, now) catch _ { return }

  // Nothing that has left is later than the latest slot end, and no postponed packet is earlier.
  prove every packet in @released { packet.stamp <= before.slot_end_by(now) }
  prove every stamp: Int {
    if @pacer.waiting(stamp) != [] {
      before.waiting(stamp) != [] or stamp >= before.slot_end_by(now)
    }
  }

  var later = copy @pacer
  taken = earlier.withdraw(flow)
  placed = later.withdraw(flow)
  prove every stamp: Int {
    @pacer.waiting(stamp) == without_flow(before.waiting(stamp), flow) + with_stamp(placed, stamp)
  }

  prove every stamp: Int {
    is_subsequence(
      with_stamp(@released, stamp) + @pacer.waiting(stamp),
      with_stamp(@accepted, stamp) + with_stamp(placed, stamp),
    )
  } by {
    withdrawing_keeps_order(
      with_stamp(@released, stamp),
      before.waiting(stamp),
      with_stamp(@accepted, stamp),
      flow,
    )
    queuing_keeps_order(
      with_stamp(@released, stamp) + without_flow(before.waiting(stamp), flow),
      with_stamp(@accepted, stamp),
      with_stamp(placed, stamp),
    )
  }

  prove every stamp: Int {
    every other: u64 {
      with_flow(with_stamp(taken, stamp), other) + with_flow(@pacer.waiting(stamp), other)
        == with_flow(before.waiting(stamp), other) + with_flow(with_stamp(placed, stamp), other)
    }
  } by {
    withdrawing_loses_nothing(before.waiting(stamp), flow)
    prove with_flow(@pacer.waiting(stamp), other)
      == with_flow(without_flow(before.waiting(stamp), flow), other)
        + with_flow(with_stamp(placed, stamp), other)
  }

  prove every stamp: Int {
    every other: u64 {
      with_flow(with_stamp(@accepted + placed, stamp), other)
        == with_flow(with_stamp(@handed_back + taken, stamp), other)
          + with_flow(@pacer.waiting(stamp), other)
    }
  } by {
    prove with_flow(with_stamp(@accepted + placed, stamp), other)
      == with_flow(with_stamp(@handed_back, stamp), other)
        + (with_flow(before.waiting(stamp), other) + with_flow(with_stamp(placed, stamp), other))
    prove with_flow(with_stamp(@handed_back + taken, stamp), other)
      == with_flow(with_stamp(@handed_back, stamp), other)
        + with_flow(with_stamp(taken, stamp), other)
  }

  @handed_back.extend(taken)
  @accepted.extend(placed)
}

// A sender that goes on until there's no next batch has had every packet.
fn History.is_drained(self) -> Bool {
  claim if result {
    every stamp: Int {
      every flow: u64 {
        with_flow(with_stamp(@handed_back, stamp), flow)
          == with_flow(with_stamp(@accepted, stamp), flow)
      }
    }
  }

  @pacer.next_due() is none
}

// True if `part` is `whole` with some packets left out, and the rest in the same order.
spec fn is_subsequence(part: [Packet], whole: [Packet]) -> Bool {
  last = part.last() else return true
  end = whole.last() else return false
  rest = whole[..whole.size - 1]
  (last == end and is_subsequence(part[..part.size - 1], rest)) or is_subsequence(part, rest)
}

proof fn withdrawing_keeps_order(
  released: [Packet],
  waiting: [Packet],
  accepted: [Packet],
  flow: u64,
) {
  claim if is_subsequence(released + waiting, accepted) {
    is_subsequence(released + without_flow(waiting, flow), accepted)
  }

  if waiting.last() is some(last) and accepted.size > 0 {
    front = waiting[..waiting.size - 1]
    withdrawing_keeps_order(released, front, accepted[..accepted.size - 1], flow)
    withdrawing_keeps_order(released, waiting, accepted[..accepted.size - 1], flow)
  }
}

proof fn queuing_keeps_order(part: [Packet], whole: [Packet], more: [Packet]) {
  claim if is_subsequence(part, whole) { is_subsequence(part + more, whole + more) }

  if more.size > 0 { queuing_keeps_order(part, whole, more[..more.size - 1]) }
}
