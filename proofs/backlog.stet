part of backlog

proof fn slots_join(a: [EndedSlot], b: [EndedSlot], stamp: Int) {
  about stamped_in(a + b, stamp)
  claim stamped_in(a + b, stamp) == stamped_in(a, stamp) + stamped_in(b, stamp)
}

proof fn splits_at(slots: [EndedSlot], at: Int) {
  require 0 <= at < slots.size
  claim every stamp: Int {
    stamped_in(slots, stamp)
      == stamped_in(slots[..at], stamp)
        + with_stamp(slots[at].packets.items(), stamp)
        + stamped_in(slots[at + 1..], stamp)
  }
}

// It has nothing for a tick that it ends before.
pub proof fn Backlog.later_ticks_find_nothing(self, tick: Int, stamp: Int) {
  about @ends_before(tick), @stamped(stamp)
  claim if @ends_before(tick) and tick_for(stamp, @width) >= tick { @stamped(stamp) == [] }
}

// A slot has all the packets for its tick.
proof fn slot_covers_its_tick(slots: [EndedSlot], at: Int, width: Width) {
  require 0 <= at < slots.size, are_in_place(slots, width)
  claim every stamp: Int {
    if tick_for(stamp, width) == slots[at].tick {
      stamped_in(slots, stamp) == with_stamp(slots[at].packets.items(), stamp)
    }
  }

  splits_at(slots, at)
}

// Changing a slot's packets changes nothing for any other tick.
proof fn editing_a_slot(before: [EndedSlot], after: [EndedSlot], at: Int, width: Width) {
  require 0 <= at < before.size, after.size == before.size, are_in_place(before, width)
  require every other in 0..before.size { other == at or identical(after[other], before[other]) }
  require after[at].tick == before[at].tick,
    is_for_tick(after[at].packets.items(), after[at].tick, width)

  claim are_in_place(after, width)
  claim every stamp: Int {
    if tick_for(stamp, width) == before[at].tick {
      stamped_in(before, stamp) == with_stamp(before[at].packets.items(), stamp)
        and stamped_in(after, stamp) == with_stamp(after[at].packets.items(), stamp)
    } else {
      stamped_in(after, stamp) == stamped_in(before, stamp)
    }
  }

  prove identical(after[..at], before[..at]) and identical(after[at + 1..], before[at + 1..])

  splits_at(before, at)
  splits_at(after, at)
}

proof fn first_slot_gives_stamp(slots: [EndedSlot]) {
  claim if slots.size > 0 and slots[0].packets.items().size > 0 {
    stamped_in(slots, slots[0].packets.items()[0].stamp) != []
  }
}

proof fn dropping_empty_slots(slots: [EndedSlot], width: Width) {
  spec rest = slots.filter(slot => not slot.packets.is_empty())

  require are_in_place(slots, width)

  claim are_in_place(rest, width)
  claim every stamp: Int { stamped_in(rest, stamp) == stamped_in(slots, stamp) }
}

// What's earliest in the first slot is earliest of all.
proof fn taking_from_first(before: [EndedSlot], after: [EndedSlot], taken: [Packet], width: Width) {
  require before.size > 0, after.size > 0, after[0].tick == before[0].tick
  require are_in_place(before, width), are_in_place(after, width)
  require every stamp: Int {
    with_stamp(taken, stamp) + with_stamp(after[0].packets.items(), stamp)
      == with_stamp(before[0].packets.items(), stamp)
  }

  claim every stamp: Int {
    if tick_for(stamp, width) != before[0].tick {
      with_stamp(taken, stamp) == []
        and if stamped_in(after, stamp) != [] {
          every packet in taken { packet.stamp <= stamp }
        }
    }
  }

  stamps_find_their_packets(taken)
}

proof fn Backlog.taking_twice_joins(
  self,
  start: Backlog,
  middle: Backlog,
  first: [Packet],
  second: [Packet],
) {
  require middle.gave_earliest(first, start), @gave_earliest(second, middle)
  claim @gave_earliest(first + second, start)

  stamps_find_their_packets(second)
}
