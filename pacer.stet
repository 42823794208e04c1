// Holds packets until their stamped departure times. All times are in nanoseconds, on a monotonic
// clock of the sender's choosing.

pub module

part terms, proofs/history, proofs/pacer, proofs/postponing

import ./drain { Drain }
import ./ledger { Ledger }
import ./packet_lists {
  earlier_stamps_find_nothing, flow_and_stamp_commute, flow_carries_over_stamps, flow_is_part,
  insertion_keeps_bytes, insertion_keeps_stamp, insertion_sort, insertion_sorts, is_in_order,
  payload_bytes, removing_a_flow, replacing_a_flow, sorted_by_stamp, sorted_lists_agree,
  stamps_find_their_packets, with_flow, with_stamp, withdrawing_loses_nothing, without_flow,
}
import ./ticks { tick_for }
import ./timetable { Timetable }

// A panic would close the sender's handle, and lose every packet that's queued.
must only panic explicitly

pub type Amount = ledger.Amount
pub type Packet = packet_lists.Packet
pub type Width = ticks.Width

// The latest time that the sender's clock may give. It's 146 years, and keeps sums of times in 64
// bits.
export const last_time = 1 << 62

// A reading of the sender's clock.
pub type Time = Int where 0 <= it <= last_time

// How far after the present a packet may be stamped. The upper limit is 73 years.
pub type Horizon = Int where 0 <= it <= 1 << 61

// How much later a flow's packets should leave.
pub type Delay = Int where it >= 0

// A number of packets to release at once.
pub type BatchSize = Int where it >= 1

pub type Allowance = Int where it >= 0

// The most packets and payload bytes that may wait. Where one is none, there's no bound on it.
pub data Limit { packets: Allowance? = none, bytes: Allowance? = none }

// A stamp would have been after `latest`. A new packet is then refused and counted, and a flow that
// was to be postponed stays as it was.
pub data BeyondHorizon { latest: Int }

BeyondHorizon is Shown {
  fn text(self) -> Text { "the stamp is beyond the horizon, which is at {@latest} ns" }
}

// The packet was refused and counted, because with it, its flow would be over the limit for a flow.
pub data FlowFull {}

FlowFull is Shown {
  fn text(self) -> Text { "the flow is full" }
}

// The packet was refused and counted, because with it, the pacer would be over its limit.
pub data PacerFull {}

PacerFull is Shown {
  fn text(self) -> Text { "the pacer is full" }
}

// The call changed nothing, because its time was before `previous`, which an earlier call gave.
pub data ClockWentBack { previous: Time }

ClockWentBack is Shown {
  fn text(self) -> Text {
    "the time is before {@previous} ns, which an earlier call gave"
  }
}

// The sender's clock, which has to be the one that it stamps packets by. Stet's own timer won't do,
// since in a library it rounds a wait up to a millisecond, which may be many slots.
pub port SenderClock {
  now() readonly -> Time

  // Waits until `now` would return `time` or later. Waking early is harmless.
  sleep_until(time: Int) readonly within forever -> woke
}

claim never uses SenderClock except [Pacer.next_batch]

// The packets that are waiting to leave.
pub type Pacer {
  horizon: Horizon,
  timetable: Timetable,
  ledger: Ledger,
  largest_batch: BatchSize? = none,
  flow_limit: Limit = Limit {},
  pacer_limit: Limit = Limit {},

  // The latest time that a call gave.
  now: Time = 0,
  refusals: Refusals = Refusals {},
}
  claim @timetable.next_tick() == @now / @width() + 1
  claim (@timetable.wheel_size() - 1) * @width() >= @horizon
  claim every stamp: Int {
    if stamp > @now + @horizon { @waiting(stamp) == [] }
  }
  // No packet is stranded: each is due at a time that the sender can give.
  claim every stamp: Int {
    if @waiting(stamp) != [] { @is_due(stamp, last_time) }
  }
  claim @ledger.width == @width()
  // The ledger counts just the packets that are waiting.
  claim every stamp: Int { with_stamp(@ledger.packets, stamp) == @waiting(stamp) }
  claim every method { @horizon == old @horizon and @width() == old @width() }
  claim every method except [enqueue] { @refusals == old @refusals }
  claim every method except [set_largest_batch] { @largest_batch == old @largest_batch }
  claim every method except [set_flow_limit] { @flow_limit == old @flow_limit }
  claim every method except [set_pacer_limit] { @pacer_limit == old @pacer_limit }

// How many packets have been refused for each reason.
type Refusals { beyond_horizon: Int = 0, flow_full: Int = 0, pacer_full: Int = 0 }

// Returns an empty pacer, whose slots end at the multiples of `slot_width`.
export fn Pacer.new(slot_width: Width, horizon: Horizon) -> Pacer {
  require horizon.ceil_div(slot_width) < 1 << 48, "the horizon has more slots than a list can hold"
  claim result.width() == slot_width and result.horizon == horizon
  claim result.now == 0 and result.refused_count() == 0 and result.largest_batch is none
  claim result.flow_full_count() == 0 and result.pacer_full_count() == 0
  claim result.flow_limit == Limit {} and result.pacer_limit == Limit {}
  claim every stamp: Int { result.waiting(stamp) == [] }

  // The extra slot is for a horizon that starts partway through one.
  slots = horizon.ceil_div(slot_width) + 1
  Pacer { horizon, timetable: Timetable.new(slot_width, slots), ledger: Ledger.new(slot_width) }
}

// Sets the most packets that `release` or `next_batch` may return at once. None is no bound.
export fn Pacer.set_largest_batch(edit self, packets: BatchSize?) {
  claim never panics
  claim identical(self, Pacer { ..old self, largest_batch: packets })

  @largest_batch = packets
}

// Sets the limit that applies to each flow separately. What's already waiting stays.
export fn Pacer.set_flow_limit(edit self, limit: Limit) {
  claim never panics
  claim identical(self, Pacer { ..old self, flow_limit: limit })

  @flow_limit = limit
}

// Sets the limit for all flows together. What's already waiting stays.
export fn Pacer.set_pacer_limit(edit self, limit: Limit) {
  claim never panics
  claim identical(self, Pacer { ..old self, pacer_limit: limit })

  @pacer_limit = limit
}

// Queues a packet, unless it's stamped more than the horizon after `now`, its slot would end after
// the clock's last time, or it doesn't fit within a limit. A stamp in the past is replaced by
// `now`.
export fn Pacer.enqueue(edit self, take packet: Packet, now: Time)
    fails BeyondHorizon | ClockWentBack | FlowFull | PacerFull {
  spec queued = Packet { ..old packet, stamp: max(old packet.stamp, now) }
  spec is_too_far = not (old self).is_in_horizon(queued.stamp, now)
  spec with_packet = (old self).all_waiting() + [queued]

  claim terminates
  claim if now < old @now {
    fails ClockWentBack and identical(self, old self)
  } else {
    @now == now
      and if is_too_far {
        fails BeyondHorizon
      } else if not @flow_limit.allows(with_flow(with_packet, queued.flow)) {
        fails FlowFull
      } else if not @pacer_limit.allows(with_packet) {
        fails PacerFull
      } else {
        succeeds
      }
  }

  // A refusal is counted under its own reason, and no other.
  claim @refused_count() == old @refused_count() + if fails BeyondHorizon { 1 } else { 0 }
  claim @flow_full_count() == old @flow_full_count() + if fails FlowFull { 1 } else { 0 }
  claim @pacer_full_count() == old @pacer_full_count() + if fails PacerFull { 1 } else { 0 }

  // An accepted packet never leaves more waiting than a limit allows.
  claim if succeeds {
    @pacer_limit.allows(@all_waiting())
      and @flow_limit.allows(with_flow(@all_waiting(), queued.flow))
  }

  // A refusal says exactly where the horizon is.
  claim if fails BeyondHorizon(refusal) {
    every stamp: Int { @is_in_horizon(stamp, now) == (stamp <= refusal.latest) }
  }

  // An accepted packet goes behind those with the same stamp, and no other packet is touched.
  claim if fails { @has_same_packets(old self) }
  claim if succeeds {
    every stamp: Int {
      @waiting(stamp)
        == (old self).waiting(stamp) + if stamp == queued.stamp { [queued] } else { [] }
    }
  }

  if now < @now { fail ClockWentBack { previous: @now } }
  @advance(now)

  packet.stamp = max(packet.stamp, now)
  latest = @latest_stamp(now)
  if packet.stamp > latest {
    @refusals.beyond_horizon += 1
    fail BeyondHorizon { latest }
  }

  if not @flow_limit.has_room(@ledger.amount_of(packet.flow), packet) {
    @refusals.flow_full += 1
    fail FlowFull {}
  }

  if not @pacer_limit.has_room(@ledger.total, packet) {
    @refusals.pacer_full += 1
    fail PacerFull {}
  }

  @place(packet)
}

// Removes and returns the packets whose slots have ended by `now`, in the order they should leave.
// If there are more than the largest batch, the rest stay queued and due.
export fn Pacer.release(edit self, now: Time) -> List<Packet> fails ClockWentBack {
  claim terminates
  claim never panics
  claim fails == (now < old @now)
  claim if fails { identical(self, old self) }
  claim if succeeds { @now == now and @has_given_batch(old self, result) }

  if now < @now { fail ClockWentBack { previous: @now } }
  @take_due(now)
}

// Sleeps until the earliest occupied slot ends, and then does what `release` does. If nothing is
// queued, it returns an empty batch at once.
//
// The call holds the pacer while it sleeps. To queue a packet meanwhile, drop the future and ask
// again afterward, which loses nothing.
export fn Pacer.next_batch(edit self) waits -> List<Packet> fails NoAnswer uses SenderClock {
  claim never panics

  // It only sleeps until the earliest occupied slot ends, and only if that's still ahead.
  claim before SenderClock.sleep_until(time) {
    (old self).next_due() == time and last SenderClock.now returned reading and reading < time
  }

  // No sleep runs a slot width past any packet's stamp, unless the clock went back and the sleep is
  // only until the time that an earlier call gave.
  claim before SenderClock.sleep_until(time) {
    time == old @now or every stamp: Int {
      if (old self).waiting(stamp) != [] { time - stamp < old @width() }
    }
  }

  // Nor does it sleep on what a full batch left over, with the same exception.
  claim before SenderClock.sleep_until(time) {
    time == old @now or every stamp: Int {
      if (old self).waiting(stamp) != [] { not (old self).is_due(stamp, old @now) }
    }
  }

  // It never spins on the clock: it sleeps between one reading and the next.
  claim before SenderClock.now() {
    SenderClock.now.calls.size == SenderClock.sleep_until.calls.size
  }

  // Nor on its sleeps: it reads the clock afresh before each one.
  claim before SenderClock.sleep_until(_) {
    SenderClock.now.calls.size == SenderClock.sleep_until.calls.size + 1
  }

  // A sleep that's cut off ends the call. A dropped future still runs to its end, so going on would
  // take a batch that nobody receives.
  claim before SenderClock.now() {
    every SenderClock.sleep_until returned answer { answer is :woke }
  }

  claim if succeeds {
    every SenderClock.sleep_until returned answer { answer is :woke }
  }

  // It only fails if a sleep is cut off, and then it keeps every packet.
  claim if fails { identical(self, old self) }
  claim if fails {
    last SenderClock.sleep_until returned answer and answer is not :woke
  }

  claim if succeeds {
    if (old self).next_due() is none {
      result == [] and identical(self, old self)
    } else {
      result != []
        and @has_given_batch(old self, result)
        and @now >= old @now
        and last SenderClock.now returned reading
        and reading == @now
    }
  }

  due = @next_due() else return []

  // Nothing is edited until the wait is over, since an error from the clock would otherwise close
  // the sender's handle.
  var now = SenderClock.now()
  while now < due {
    :woke = SenderClock.sleep_until(due) else fail NoAnswer {}
    now = SenderClock.now()
  }

  @take_due(now)
}

// Removes and returns all of a flow's packets, due or not, in the order they would have left. The
// largest batch doesn't apply.
export fn Pacer.withdraw(edit self, flow: u64) -> List<Packet> {
  claim terminates
  claim never panics
  claim @now == old @now

  // Every other packet stays, with its stamp and its place among those with the same one.
  claim is_in_order(result)
  claim every stamp: Int {
    with_stamp(result, stamp) == with_flow((old self).waiting(stamp), flow)
      and @waiting(stamp) == without_flow((old self).waiting(stamp), flow)
  }

  // No other flow loses a packet, and this one has all its room back.
  claim every packet in result { packet.flow == flow }
  claim @waiting_for(flow) == Amount { packets: 0, bytes: 0 }
  claim @all_waiting() == without_flow((old self).all_waiting(), flow)

  proof flow_and_stamp_commute(@ledger.packets, flow)

  // Spare room would count against a host's memory limit.
  var taken = List<Packet>()
  taken.reserve_exact(@waiting_for(flow).packets)
  ticks = @ledger.remove_flow(flow)
  @timetable.take_flow(flow, ticks, edit taken)
  proof flow_carries_over_stamps(taken, flow)
  sorted_by_stamp(taken)
}

// Adds `delay` to the stamp of each of a flow's packets, due or not, and returns how many there
// are. A stamp that's still before the latest slot end becomes that slot end, so the packet is due
// at once. The packets keep their order, and count as just queued, though no limit applies. If any
// would be beyond the horizon, none is moved.
export fn Pacer.postpone(edit self, flow: u64, delay: Delay, now: Time) -> Int
    fails BeyondHorizon | ClockWentBack {
  spec earliest = (old self).slot_end_by(now)
  spec is_too_far = any stamp: Int {
    with_flow((old self).waiting(stamp), flow) != []
      and not (old self).is_in_horizon(max(stamp + delay, earliest), now)
  }

  claim terminates
  claim never panics
  claim if now < old @now {
    fails ClockWentBack and identical(self, old self)
  } else {
    @now == now and if is_too_far { fails BeyondHorizon } else { succeeds }
  }

  claim if fails { @has_same_packets(old self) }
  claim if fails BeyondHorizon(refusal) {
    every stamp: Int { @is_in_horizon(stamp, now) == (stamp <= refusal.latest) }
  }

  claim if succeeds {
    result == (old self).waiting_for(flow).packets
      and is_postponed(@queue_of(flow), (old self).queue_of(flow), delay, earliest)
  }

  // No packet is held back for longer than was asked, or for less.
  claim if succeeds {
    @is_held_just_for(delay, @queue_of(flow), (old self).queue_of(flow))
  }

  // Every other packet stays, with its stamp and its place, ahead of the postponed ones.
  claim if succeeds {
    every stamp: Int {
      @waiting(stamp)
        == without_flow((old self).waiting(stamp), flow) + with_flow(@waiting(stamp), flow)
    }
  }

  // No packet is put before the latest slot end, where it could overtake one that has left.
  claim if succeeds {
    every stamp: Int {
      if stamp < earliest { with_flow(@waiting(stamp), flow) == [] }
    }
  }

  // However it ends, no flow gains or loses a packet or a byte.
  claim @waiting_in_all() == (old self).waiting_in_all()
  claim every other: u64 { @waiting_for(other) == (old self).waiting_for(other) }

  if now < @now { fail ClockWentBack { previous: @now } }

  // This has to come first, since packets that were put back would lose their places among ties.
  latest = @latest_stamp(now)
  proof flow_and_stamp_commute(@ledger.packets, flow)
  if @timetable.has_stamp_after(flow, latest - delay, @ledger.ticks_of(flow)) {
    @advance(now)
    fail BeyondHorizon { latest }
  }

  spec before = self
  packets = @withdraw(flow)
  @advance(now)

  proof before.withdrawing_gives_queue(flow, packets)
  prove every packet in packets { max(packet.stamp + delay, earliest) <= latest }
  prove @ledger.total.packets + packets.size == before.ledger.total.packets
  prove @ledger.total.bytes + payload_bytes(packets) == before.ledger.total.bytes
  count = packets.size
  spec others = @all_waiting()
  @place_all_later(packets, delay)
  spec later = @all_waiting()[others.size..]
  proof @placing_later_postpones(before, flow, later, delay)
  count
}

// Returns the first time at which `release` would return a packet, or none if nothing is queued.
export fn Pacer.next_due(self) -> Int? {
  claim terminates
  claim never panics

  // Sleeping until then misses no packet.
  claim every stamp: Int {
    if @waiting(stamp) != [] {
      result is some(due) and (due == @now or not @is_due(stamp, due - 1))
    }
  }

  // And it isn't for nothing.
  claim if result is some(due) {
    due >= @now and any stamp: Int { @waiting(stamp) != [] and @is_due(stamp, due) }
  }

  if @timetable.has_packets_due() { return @now }
  tick = try @timetable.next_occupied()
  tick * @width()
}

// Returns how much is waiting in all. A packet counts until it's handed back, even if it's overdue.
export fn Pacer.waiting_in_all(self) -> Amount {
  claim result.measures(@all_waiting())

  @ledger.total
}

// Returns how much is waiting for one flow.
export fn Pacer.waiting_for(self, flow: u64) -> Amount {
  claim result.measures(with_flow(@all_waiting(), flow))

  @ledger.amount_of(flow)
}

// Returns how many packets have been refused for being stamped beyond the horizon.
export fn Pacer.refused_count(self) -> Int { @refusals.beyond_horizon }

// Returns how many packets have been refused because their flow was full.
export fn Pacer.flow_full_count(self) -> Int { @refusals.flow_full }

// Returns how many packets have been refused because the pacer was full.
export fn Pacer.pacer_full_count(self) -> Int { @refusals.pacer_full }

fn Pacer.width(self) -> Width { @timetable.width() }

fn Limit.has_room(self, waiting: Amount, packet: Packet) -> Bool {
  if @packets is some(most) and waiting.packets >= most { return false }
  if @bytes is some(most) and waiting.bytes > most - packet.payload.size { return false }
  true
}

// Returns where the horizon is. It stops at the last slot that ends by the clock's last time.
fn Pacer.latest_stamp(self, now: Time) -> Int {
  claim 0 <= result <= last_time
  claim every stamp: Int { @is_in_horizon(stamp, now) == (stamp <= result) }

  min(now + @horizon, last_time / @width() * @width())
}

// Puts a packet behind those with the same stamp, and counts it.
fn Pacer.place(edit self, take packet: Packet) {
  proved require packet.stamp >= @slot_end_by(@now), @is_in_horizon(packet.stamp, @now)
  claim @now == old @now and @all_waiting() == (old self).all_waiting() + [old packet]
  claim every stamp: Int {
    @waiting(stamp) == (old self).waiting(stamp) + with_stamp([old packet], stamp)
  }

  @ledger.add(packet)
  @timetable.insert(packet)
}

// Places packets that were withdrawn. The totals had room for them before, so none can overflow.
fn Pacer.place_all_later(edit self, take packets: List<Packet>, delay: Delay) {
  spec start = (old self).all_waiting().size
  spec earliest = (old self).slot_end_by(old @now)

  proved require every packet in packets { @is_in_horizon(packet.stamp + delay, @now) }
  proved require @ledger.total.packets + packets.size <= Int.max_value()
  proved require @ledger.total.bytes + payload_bytes(packets) <= Int.max_value()
  claim never panics
  claim @now == old @now and (old self).all_waiting().is_prefix_of(@all_waiting())
  claim is_postponed(@all_waiting()[start..], old packets, delay, earliest)

  count = packets.size
  var rest = Drain.of(packets)
  for at in 0..count {
    invariant @now == old @now and (old self).all_waiting().is_prefix_of(@all_waiting())
    invariant @horizon == old @horizon and @width() == old @width()
    invariant rest.items() == (old packets)[at..]
    invariant is_postponed(@all_waiting()[start..], (old packets)[..at], delay, earliest)
    invariant @ledger.total.bytes == old @ledger.total.bytes + payload_bytes((old packets)[..at])

    packet = rest.take_first()
    prove old packets == (old packets)[..at] + [packet] + (old packets)[at + 1..]
    prove payload_bytes((old packets)[at + 1..]) >= 0
    @place_later(packet, delay)
  }
}

fn Pacer.place_later(edit self, take packet: Packet, delay: Delay) {
  spec stamp = max(old packet.stamp + delay, (old self).slot_end_by(old @now))

  proved require @is_in_horizon(packet.stamp + delay, @now)
  proved require @ledger.total.packets < Int.max_value()
  proved require @ledger.total.bytes + packet.payload.size <= Int.max_value()
  claim never panics
  claim @now == old @now
    and @all_waiting() == (old self).all_waiting() + [Packet { ..old packet, stamp }]

  proof flow_is_part(@all_waiting(), packet.flow)

  // The present wouldn't do here. It's usually in a slot that hasn't ended, so a sender that
  // postponed at each wake would put the packet off for good.
  packet.stamp = max(packet.stamp + delay, @now - @now % @width())
  @place(packet)
}

fn Pacer.advance(edit self, now: Time) {
  proved require now >= @now
  claim @now == now and @has_same_packets(old self)

  @timetable.jump_to(now / @width() + 1)
  @now = now
}

fn Pacer.take_due(edit self, now: Time) -> List<Packet> {
  proved require now >= @now
  claim @now == now and @has_given_batch(old self, result)

  @advance(now)

  spec before = self
  batch = @timetable.take_earliest(@largest_batch else Int.max_value())
  @ledger.remove_batch(batch)
  proof @split_gives_batch(before, batch)
  batch
}
