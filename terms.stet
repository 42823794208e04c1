// The terms that the pacer's claims are written in. None of this is built, and the code has its own
// way to work out each answer, so that one slip can't change both.

part of pacer

// The packets that are waiting with this stamp, in the order they were queued.
spec fn Pacer.waiting(self, stamp: Int) -> [Packet] { @timetable.stamped(stamp) }

// All the packets that are waiting, whatever their stamps.
spec fn Pacer.all_waiting(self) -> [Packet] {
  claim every stamp: Int { with_stamp(result, stamp) == @waiting(stamp) }

  @ledger.packets
}

// A flow's waiting packets, in the order they would leave.
spec fn Pacer.queue_of(self, flow: u64) -> [Packet] {
  insertion_sort(with_flow(@all_waiting(), flow))
}

// True if `later` is the same packets in the same order, each with the delay added to its stamp, or
// stamped `earliest` if that would still be before it.
spec fn is_postponed(later: [Packet], packets: [Packet], delay: Int, earliest: Int) -> Bool {
  later.size == packets.size and every at in 0..packets.size {
    later[at].stamp == max(packets[at].stamp + delay, earliest)
      and later[at].flow == packets[at].flow
      and later[at].payload == packets[at].payload
  }
}

// True if, from now on, each packet of `later` is due just when the slot has ended that has its
// stamp in `packets` plus the delay.
spec fn Pacer.is_held_just_for(self, delay: Int, later: [Packet], packets: [Packet]) -> Bool {
  later.size == packets.size and every at in 0..packets.size {
    every time: Int {
      if time >= @now {
        @is_due(later[at].stamp, time) == @is_due(packets[at].stamp + delay, time)
      }
    }
  }
}

// The latest slot end that isn't after `now`.
spec fn Pacer.slot_end_by(self, now: Time) -> Int {
  opaque

  claim result == now / @width() * @width() and 0 <= result <= now
  claim tick_for(result, @width()) == now / @width()
  claim every stamp: Int { @is_due(stamp, now) == (stamp <= result) }

  now - now % @width()
}

// True if the slot that has this stamp has ended by `now`.
spec fn Pacer.is_due(self, stamp: Int, now: Int) -> Bool {
  tick_for(stamp, @width()) * @width() <= now
}

spec fn Pacer.is_in_horizon(self, stamp: Int, now: Int) -> Bool {
  stamp <= now + @horizon and @is_due(stamp, last_time)
}

spec fn Limit.allows(self, packets: [Packet]) -> Bool {
  (if @packets is some(most) { packets.size <= most })
    and if @bytes is some(most) { payload_bytes(packets) <= most }
}

spec fn Pacer.has_same_packets(self, other: Pacer) -> Bool {
  every stamp: Int { @waiting(stamp) == other.waiting(stamp) }
}

// True if `batch` is the packets of `before` that are due by now, each once, in order of stamp and
// then of queuing, and this pacer has kept the rest.
spec fn Pacer.has_released(self, before: Pacer, batch: [Packet]) -> Bool {
  is_in_order(batch) and every stamp: Int {
    if @is_due(stamp, @now) {
      with_stamp(batch, stamp) == before.waiting(stamp) and @waiting(stamp) == []
    } else {
      with_stamp(batch, stamp) == [] and @waiting(stamp) == before.waiting(stamp)
    }
  }
}

// What the sender is promised after a batch leaves, said without slots or ticks: none of it is
// early, and no packet that's kept has been overtaken or has waited a slot width past its stamp.
spec fn Pacer.is_on_time(self, batch: [Packet]) -> Bool {
  (every packet in batch { packet.stamp <= @now }) and every stamp: Int {
    if @waiting(stamp) != [] {
      @now - stamp < @width() and every packet in batch { packet.stamp < stamp }
    }
  }
}

// True if `batch` is the first few packets of `before`, in order of stamp and then of queuing, each
// of them is due, and this pacer has kept the rest.
spec fn Pacer.has_released_first(self, before: Pacer, batch: [Packet]) -> Bool {
  is_in_order(batch)
    and (every packet in batch { packet.stamp <= @now and @is_due(packet.stamp, @now) })
    and every stamp: Int {
      with_stamp(batch, stamp) + @waiting(stamp) == before.waiting(stamp)
        and if @waiting(stamp) != [] {
          every packet in batch { packet.stamp <= stamp }
        }
    }
}

// The largest batch only changes where batches are split. None is over it, and one that isn't full
// is just what a pacer without one would give.
spec fn Pacer.has_given_batch(self, before: Pacer, batch: [Packet]) -> Bool {
  @has_released_first(before, batch)
    and (if @largest_batch is some(largest) { batch.size <= largest })
    and if @largest_batch != batch.size { @has_released(before, batch) and @is_on_time(batch) }
}
