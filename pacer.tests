fn packet(stamp: Int, name: Str, flow: u64 = 0) -> Packet {
  Packet { flow, stamp, payload: copy name.bytes }
}

fn sized(flow: u64, stamp: Int, bytes: Size) -> Packet {
  Packet { flow, stamp, payload: List.filled(bytes, u8(7)) }
}

// The tests call these A to F. Flow 1 has A, C, D and F, and flow 2 has B and E.
const example: List<Packet> = [
  sized(1, 15, 100),
  sized(2, 12, 200),
  sized(1, 15, 300),
  sized(1, 3, 0),
  sized(2, 31, 50),
  sized(1, 55, 10),
]

fn example_pacer(largest_batch: BatchSize? = none) -> Pacer {
  var pacer = Pacer.new(10, 100)
  pacer.set_largest_batch(largest_batch)
  for queued in example { pacer.enqueue(queued, 0) }
  pacer
}

// A packet with the flow and the bytes of one in the example goes by its letter. Any other goes by
// its payload, and its flow unless that's 0.
fn name_of(sent: Packet) -> Text {
  at = example.find_where(known => known.flow == sent.flow and known.payload == sent.payload)
  if at is some(found) { return "ABCDEF"[found..found + 1] }
  name = sent.payload.utf8_lossy()
  if sent.flow == 0 { name } else { "{name}/{sent.flow}" }
}

// Returns each packet's name and stamp, as in "B@12 x@20 y/1@20".
fn shown(batch: [Packet]) -> Text { batch.map(sent => "{name_of(sent)}@{sent.stamp}").join(" ") }

test "a packet leaves when its slot ends, and only once" {
  var pacer = Pacer.new(10, 100)
  stamp = each(21, 29, 30)
  pacer.enqueue(packet(stamp, "a"), 0)
  expect pacer.next_due() == 30
  expect pacer.release(29) == []
  expect shown(pacer.release(30)) == "a@{stamp}"
  expect pacer.next_due() is none
  expect pacer.release(1000) == []
}

test "packets leave in order of stamp, and ties in the order they were queued" {
  var pacer = Pacer.new(10, 100)
  for (stamp, name) in [(25, "e"), (8, "b"), (3, "a"), (8, "c"), (11, "d"), (25, "f")] {
    pacer.enqueue(packet(stamp, name), 0)
  }

  expect shown(pacer.release(30)) == "a@3 b@8 c@8 d@11 e@25 f@25"
}

test "ties keep their order in a slot that's long enough for another way of sorting" {
  var pacer = Pacer.new(10, 10)
  for n in 0..3000 { pacer.enqueue(packet(10 - n % 3, "{n}"), 0) }

  var expected = List<Packet>()
  for first in [2, 1, 0] {
    for n in first..3000 by 3 { expected.push(packet(10 - first, "{n}")) }
  }

  expect pacer.release(10) == expected
}

test "a stamp in the past means now, and overtakes nothing" {
  var pacer = Pacer.new(10, 100)
  pacer.enqueue(packet(42, "a"), 0)
  pacer.enqueue(packet(44, "b"), 45)
  pacer.enqueue(packet(each(43, 0, Int.min_value()), "c"), 45)
  expect shown(pacer.release(50)) == "a@42 b@45 c@45"
}

test "a packet for now, at the end of a slot, is due at once" {
  var pacer = Pacer.new(10, 100)
  now = each(0, 50)
  pacer.enqueue(packet(0, "a"), now)
  expect pacer.next_due() == now
  expect shown(pacer.release(now)) == "a@{now}"
}

test "the horizon is exact, wherever in a slot it starts" {
  horizon = each(0, 1, 9, 10, 11, 35, 40)
  now = each(0..21)
  var pacer = Pacer.new(10, horizon)
  latest = now + horizon
  expect pacer.enqueue(packet(latest + 1, "x"), now) fails BeyondHorizon { .. }
  expect pacer.enqueue(packet(Int.max_value(), "y"), now) fails BeyondHorizon { .. }
  pacer.enqueue(packet(latest, "a"), now)
  expect pacer.refused_count() == 2
  if latest > now { expect pacer.release(latest - 1) == [] }
  expect shown(pacer.release(latest + 9)) == "a@{latest}"
}

test "a sender that's late still has the whole horizon, and nothing wraps" {
  var pacer = Pacer.new(10, 30)
  pacer.enqueue(packet(10, "a"), 0)
  pacer.enqueue(packet(50, "b"), 25)  // The ring has four slots, so this shares one with a.
  expect shown(pacer.release(49)) == "a@10"
  expect shown(pacer.release(50)) == "b@50"
}

test "a time that goes back is an error, and changes nothing" {
  var pacer = Pacer.new(10, 100)
  pacer.enqueue(packet(20, "a"), 20)
  expect pacer.release(19) fails ClockWentBack { previous: 20 }
  expect pacer.enqueue(packet(each(20, 999), "b"), 19) fails ClockWentBack { previous: 20 }
  expect pacer.refused_count() == 0
  expect shown(pacer.release(20)) == "a@20"
}

test "the largest times don't overflow" {
  var pacer = Pacer.new(each(1 << 61, (1 << 61) - 1), 1 << 61)
  pacer.enqueue(packet((1 << 62) - 2, "a"), 1 << 61)
  expect pacer.enqueue(packet(3 << 61, "x"), 1 << 62) fails BeyondHorizon { .. }
  expect pacer.next_due() == 1 << 62
  expect shown(pacer.release(1 << 62)) == "a@{(1 << 62) - 2}"
}

// The clock's last time ends in a 4, so the last slot that can end does so 4 ns before it.
test "a packet is refused if its slot would end after the clock's last time" {
  last_end = (1 << 62) - 4
  var pacer = Pacer.new(10, 100)
  pacer.enqueue(packet(last_end, "a"), last_end - 50)
  too_late = last_end + each(1, 4, 5, 50)
  expect pacer.enqueue(packet(too_late, "x"), last_end - 50) fails BeyondHorizon { .. }
  expect pacer.enqueue(packet(0, "y"), last_end + 1) fails BeyondHorizon { .. }
  expect pacer.refused_count() == 2
  expect shown(pacer.release(1 << 62)) == "a@{last_end}"
  expect pacer.next_due() is none
}

test "what doesn't fit in a batch stays due" {
  var pacer = example_pacer(largest_batch: 2)
  expect shown(pacer.release(20)) == "D@3 B@12"
  expect pacer.next_due() == 20
  expect shown(pacer.release(20)) == "A@15 C@15"
  expect pacer.next_due() == 40
  expect pacer.release(20) == []
}

test "a packet that's queued between batches overtakes nothing" {
  var pacer = example_pacer(largest_batch: 2)
  expect shown(pacer.release(20)) == "D@3 B@12"
  pacer.enqueue(packet(0, "g"), 20)
  expect shown(pacer.release(40)) == "A@15 C@15"
  expect shown(pacer.release(40)) == "g@20 E@31"
  expect pacer.next_due() == 60
  expect shown(pacer.release(60)) == "F@55"
  expect pacer.next_due() is none
}

test "a new packet goes behind those with its stamp that a full batch left over" {
  var pacer = Pacer.new(10, 100)
  pacer.set_largest_batch(2)
  for name in ["a", "b", "c"] { pacer.enqueue(packet(20, name), 0) }
  expect shown(pacer.release(20)) == "a@20 b@20"
  for name in ["d", "e"] { pacer.enqueue(packet(0, name), 20) }
  expect shown(pacer.release(20)) == "c@20 d@20"
  expect shown(pacer.release(20)) == "e@20"
}

test "the largest batch can be raised or lifted between batches" {
  var pacer = example_pacer(largest_batch: 2)
  expect shown(pacer.release(20)) == "D@3 B@12"
  pacer.set_largest_batch(each(none, some(3), some(Int.max_value())))
  expect shown(pacer.release(40)) == "A@15 C@15 E@31"
}

test "a packet comes back with its flow, which doesn't affect the order" {
  var pacer = example_pacer()
  batch = pacer.release(20)
  expect shown(batch) == "D@3 B@12 A@15 C@15"
  expect batch.map(sent => sent.flow) == [1, 2, 1, 1]
}

fn amount(packets: Int, bytes: Int) -> Amount { Amount { packets, bytes } }

test "what's waiting is counted for each flow and in all, until it's released" {
  var pacer = example_pacer()
  expect pacer.waiting_in_all() == amount(6, 660)
  expect pacer.waiting_for(1) == amount(4, 410)
  expect pacer.waiting_for(2) == amount(2, 250)
  expect pacer.waiting_for(9) == amount(0, 0)
  expect shown(pacer.release(20)) == "D@3 B@12 A@15 C@15"
  expect pacer.waiting_in_all() == amount(2, 60)
}

test "flows are still counted while a crowd of others comes and goes" {
  var pacer = Pacer.new(10, 100)
  for flow in 0..100 {
    pacer.enqueue(sized(u64(flow), if flow % 10 == 0 { 20 } else { 10 }, 3), 0)
  }

  expect pacer.release(10).size == 90
  for flow in 0..100 {
    expect pacer.waiting_for(u64(flow)) == if flow % 10 == 0 { amount(1, 3) } else { amount(0, 0) }
  }
}

fn Pacer.refusal_counts(self) -> List<Int> {
  [@refused_count(), @flow_full_count(), @pacer_full_count()]
}

test "a refusal gives the first reason that applies, and moves the pacer's time" {
  var pacer = example_pacer()
  pacer.set_flow_limit(Limit { packets: 4 })
  pacer.set_pacer_limit(Limit { bytes: 700 })
  expect pacer.enqueue(sized(1, 101, 100), 0) fails BeyondHorizon { .. }
  expect pacer.enqueue(sized(1, 50, 100), 0) fails FlowFull {}
  expect pacer.enqueue(sized(2, 50, 41), 0) fails PacerFull {}
  pacer.enqueue(sized(2, 50, 40), 0)
  expect pacer.refusal_counts() == [1, 1, 1]

  expect pacer.enqueue(sized(1, 50, 0), 10) fails FlowFull {}
  expect pacer.release(9) fails ClockWentBack { previous: 10 }
  expect pacer.enqueue(sized(1, 50, 0), 9) fails ClockWentBack { previous: 10 }
  expect shown(pacer.release(10)) == "D@3"
  pacer.enqueue(sized(1, 50, 0), 10)
  expect pacer.refusal_counts() == [1, 2, 1]
}

test "a limit that's lowered drops nothing, and refuses even an empty packet" {
  var pacer = example_pacer()
  pacer.set_pacer_limit(Limit { bytes: 100 })
  expect pacer.waiting_in_all() == amount(6, 660)
  expect pacer.enqueue(sized(3, 50, 0), 0) fails PacerFull {}
  expect shown(pacer.release(20)) == "D@3 B@12 A@15 C@15"
  pacer.enqueue(sized(3, 50, 40), 20)
  expect pacer.enqueue(sized(3, 50, 1), 20) fails PacerFull {}
}

test "a limit may be zero, and can be lifted" {
  var pacer = Pacer.new(10, 100)
  pacer.set_flow_limit(Limit { packets: 0 })
  expect pacer.enqueue(sized(1, 50, 0), 0) fails FlowFull {}
  pacer.set_flow_limit(Limit { bytes: 0 })
  pacer.enqueue(sized(1, 50, 0), 0)
  expect pacer.enqueue(sized(1, 50, 1), 0) fails FlowFull {}
  pacer.set_flow_limit(each(Limit {}, Limit { packets: Int.max_value(), bytes: Int.max_value() }))
  pacer.enqueue(sized(1, 50, 1), 0)
  expect pacer.waiting_for(1) == amount(2, 1)
}

test "a withdrawal takes what a full batch left behind, and the flow can be used again" {
  var pacer = example_pacer(largest_batch: 2)
  expect shown(pacer.release(20)) == "D@3 B@12"
  expect pacer.waiting_for(1) == amount(3, 410)
  expect shown(pacer.withdraw(1)) == "A@15 C@15 F@55"
  expect pacer.next_due() == 40
  pacer.enqueue(packet(31, "g", 1), 20)
  expect shown(pacer.release(40)) == "E@31 g/1@31"
}

test "a withdrawal keeps ties in order, wherever they wait, and makes room at once" {
  var pacer = Pacer.new(10, 30)
  pacer.set_largest_batch(1)
  pacer.set_flow_limit(Limit { packets: 5 })
  for name in ["a", "b"] { pacer.enqueue(packet(10, name), 0) }
  pacer.enqueue(packet(10, "x", 1), 0)
  expect shown(pacer.release(10)) == "a@10"
  pacer.enqueue(packet(0, "c"), 10)

  // The ring has four slots, so the last three of these are in the one that b was in.
  for (stamp, name) in [(50, "f"), (41, "d"), (41, "e")] { pacer.enqueue(packet(stamp, name), 20) }
  pacer.enqueue(packet(45, "y", 1), 20)
  expect pacer.enqueue(packet(30, "g"), 20) fails FlowFull {}
  expect shown(pacer.withdraw(0)) == "b@10 c@10 d@41 e@41 f@50"
  pacer.enqueue(packet(30, "g"), 20)
  pacer.set_largest_batch(none)
  expect shown(pacer.release(50)) == "x/1@10 g@30 y/1@45"
}

test "postponed packets go behind other flows' with the same stamp, and can be withdrawn" {
  var pacer = example_pacer()
  expect pacer.postpone(1, 16, 0) == 4
  expect shown(pacer.release(20)) == "B@12 D@19"
  expect shown(pacer.release(40)) == "E@31 A@31 C@31"
  expect shown(pacer.withdraw(1)) == "F@71"
  expect pacer.next_due() is none
}

test "a postponement moves what a full batch left behind, whatever the largest batch" {
  var pacer = example_pacer(largest_batch: 1)
  expect shown(pacer.release(20)) == "D@3"
  expect pacer.postpone(2, 25, 20) == 2
  pacer.set_largest_batch(none)
  expect shown(pacer.release(20)) == "A@15 C@15"
  expect pacer.next_due() == 40
  expect shown(pacer.release(60)) == "B@37 F@55 E@56"
}

test "a postponed stamp that's still before the latest slot end becomes that slot end" {
  var pacer = example_pacer()
  expect pacer.postpone(1, 30, 41) == 4
  expect shown(pacer.release(41)) == "B@12 E@31 D@40"
  expect pacer.next_due() == 50
  expect shown(pacer.release(50)) == "A@45 C@45"
  expect pacer.next_due() == 90
}

test "a postponed stamp may be a little in the past, unlike a new packet's" {
  var pacer = example_pacer()
  expect pacer.postpone(1, 26, 44) == 4
  pacer.enqueue(packet(39, "g", 2), 44)
  expect shown(pacer.release(44)) == "B@12 E@31 D@40"
  expect shown(pacer.release(50)) == "A@41 C@41 g/2@44"
}

test "a postponed packet that's due at once doesn't overtake what a full batch left behind" {
  var pacer = example_pacer(largest_batch: 1)
  expect shown(pacer.release(25)) == "D@3"
  expect pacer.postpone(2, 0, 25) == 2
  pacer.set_largest_batch(none)
  expect shown(pacer.release(25)) == "A@15 C@15 B@20"
  expect pacer.next_due() == 40
}

test "a flow that's postponed by each wake's lateness still leaves" {
  var pacer = Pacer.new(100_000, 50_000_000), left = List<(Int, Int)>()
  for n in 1..=40 { pacer.enqueue(packet(n * 430_000, "{n}"), 0) }
  for n in 1..=40 {
    now = (pacer.next_due() else panic("a packet is waiting")) + 1
    expect pacer.postpone(0, 1, now) == 41 - n
    batch = pacer.release(now)
    expect batch.map(name_of) == ["{n}"]
    left.push((now, batch[0].stamp))
  }

  expect left[0] == (500_001, 500_000) and left[39] == (17_300_001, 17_300_000)
  expect pacer.next_due() is none
}

test "no limit applies to a postponement, and even an empty one moves the pacer's time" {
  var pacer = example_pacer()
  pacer.set_flow_limit(Limit { packets: 1 })
  pacer.set_pacer_limit(each(Limit {}, Limit { packets: 0, bytes: 0 }))
  expect pacer.postpone(1, 5, 0) == 4
  expect pacer.postpone(9, each(5, Int.max_value()), 10) == 0
  expect pacer.postpone(1, 5, 9) fails ClockWentBack { previous: 10 }
  expect pacer.refusal_counts() == [0, 0, 0]
  expect shown(pacer.release(20)) == "D@8 B@12 A@20 C@20"
}

test "a delay of zero brings overdue stamps forward, and puts the flow behind its ties" {
  var pacer = example_pacer()
  pacer.enqueue(packet(55, "g", 2), 0)
  expect pacer.postpone(1, 0, 20) == 4
  expect shown(pacer.release(20)) == "B@12 D@20 A@20 C@20"
  expect shown(pacer.release(60)) == "E@31 g/2@55 F@55"
}

test "a flow can be postponed up to the horizon, which is counted from the call's time" {
  var pacer = example_pacer()
  now = each(0, 7, 60)
  expect pacer.postpone(1, 45 + now, now) == 4
  expect shown(pacer.release(99 + now)) == "B@12 E@31 D@{48 + now} A@{60 + now} C@{60 + now}"
  expect shown(pacer.release(109 + now)) == "F@{100 + now}"
}

// By the time of the call, F is still ahead, is overdue, or was left behind by a full batch.
test "a postponement that fails at the horizon moves no packet, even among its ties" {
  var pacer = example_pacer()
  for (stamp, name) in [(15, "g"), (55, "h")] { pacer.enqueue(packet(stamp, name, 2), 0) }
  (now, is_left_behind) = each((7, false), (60, false), (60, true))
  var left = List<Packet>()
  if is_left_behind {
    pacer.set_largest_batch(1)
    left = pacer.release(now)
    pacer.set_largest_batch(none)
  }

  expect pacer.postpone(1, each(46 + now, Int.max_value()), now) fails BeyondHorizon { .. }
  expect pacer.release(now - 1) fails ClockWentBack { .. }
  expect pacer.refusal_counts() == [0, 0, 0]
  expect shown(left + pacer.release(60)) == "D@3 B@12 A@15 C@15 g/2@15 E@31 F@55 h/2@55"
}

test "another flow's later stamp in the same slot doesn't stop a postponement" {
  var pacer = example_pacer()
  pacer.enqueue(packet(59, "g", 2), 0)
  now = each(0, 60)
  expect pacer.postpone(1, 45 + now, now) == 4
}

test "nothing is postponed into a slot that would end after the clock's last time" {
  last_end = (1 << 62) - 4
  var pacer = Pacer.new(10, 100)
  pacer.enqueue(packet(last_end - 20, "a"), last_end - 50)
  expect pacer.postpone(0, 21, last_end - 50) fails BeyondHorizon { .. }
  expect pacer.postpone(0, 20, last_end - 50) == 1
  expect pacer.postpone(0, 1, last_end + 1) fails BeyondHorizon { .. }
  expect pacer.postpone(0, 0, last_end + 1) == 1
  expect pacer.postpone(1, 0, last_end + 1) == 0
  expect shown(pacer.release(1 << 62)) == "a@{last_end}"
}

test "a crowded slot keeps its order through a full batch, a postponement and a withdrawal" {
  queued = List.filled_by(40, n => packet(20 - n % 10, "{n}", u64(n % 4)))
  var pacer = Pacer.new(10, 100)
  for offered in queued { pacer.enqueue(offered, 0) }
  pacer.set_largest_batch(5)
  expect pacer.release(25) == [9, 19, 29, 39, 8].map(n => queued[n])
  expect pacer.postpone(2, 3, 25) == 10
  expect pacer.withdraw(0) == [28, 16, 36, 4, 24, 12, 32, 0, 20].map(n => queued[n])

  pacer.set_largest_batch(none)
  batch = pacer.release(25)
  expect batch[..16]
    == [7, 17, 27, 37, 5, 15, 25, 35, 3, 13, 23, 33, 1, 11, 21, 31].map(n => queued[n])
  expect shown(batch[16..]) == "18/2@20 38/2@20 6/2@20 26/2@20 14/2@20 34/2@20"
  expect pacer.next_due() == 30
  expect shown(pacer.release(30)) == "2/2@21 22/2@21 10/2@23 30/2@23"
}

test "with a horizon of zero, a flow can be postponed up to the present" {
  var pacer = Pacer.new(10, 0)
  pacer.enqueue(packet(5, "a"), 5)
  expect pacer.postpone(0, 2, 7) == 1
  expect pacer.postpone(0, 1, 7) fails BeyondHorizon { latest: 7 }
  expect pacer.next_due() == 10
  expect pacer.postpone(0, 0, 25) == 1
  expect shown(pacer.release(25)) == "a@20"
  expect pacer.refusal_counts() == [0, 0, 0]
}

test "a flow that's spread over many turns of the wheel is postponed as a whole" {
  var pacer = Pacer.new(10, 20)
  pacer.enqueue(packet(15, "a", 1), 0)
  pacer.enqueue(packet(115, "b", 1), 100)
  pacer.enqueue(packet(112, "x", 2), 100)
  pacer.enqueue(packet(215, "c", 1), 200)
  expect pacer.postpone(1, 11, 205) fails BeyondHorizon { latest: 225 }
  expect pacer.postpone(1, 10, 205) == 3
  expect shown(pacer.release(205)) == "x/2@112 a/1@200 b/1@200"
  expect pacer.next_due() == 230
  expect shown(pacer.release(230)) == "c/1@225"
}

type SmallFlow = u64 where it <= 2
type SmallWidth = Int where 1 <= it <= 12
type Lead = Int where -20 <= it <= 150
type SmallDelay = Int where 0 <= it <= 150
type SmallBatch = Int where 1 <= it <= 4

type SmallAllowance = Int where 0 <= it <= 8
type SmallLimit { packets: SmallAllowance?, bytes: SmallAllowance? }

type Action =
  | queue(SmallFlow, Lead)
  | queue_tie(SmallFlow)
  | pass(u8)
  | pass_one
  | collect
  | set_largest_batch(SmallBatch?)
  | limit_flows(SmallLimit)
  | limit_pacer(SmallLimit)
  | withdraw(SmallFlow)
  | postpone(SmallFlow, SmallDelay)

fn amount_of(packets: [Packet]) -> Amount {
  amount(packets.size, packets.sum(queued => queued.payload.size))
}

fn is_over(limit: Limit, packets: [Packet]) -> Bool {
  total = amount_of(packets)
  total.packets > (limit.packets else total.packets) or total.bytes > (limit.bytes else total.bytes)
}

// What a pacer should do, said with one list. Each `check_` method makes a call on a real pacer,
// expects the answer that the list gives, and changes the list to match.
type Model {
  width: SmallWidth,
  horizon: u8,
  packets: List<Packet> = [],  // These are in the order that they should leave.
  latest_call: Int = 0,
  largest_batch: Int? = none,
  flow_limit: Limit = Limit {},
  pacer_limit: Limit = Limit {},
  beyond_horizon: Int = 0,
  flow_full: Int = 0,
  pacer_full: Int = 0,
}

fn Model.packets_of(self, flow: u64) -> List<Packet> {
  @packets.filter(waiting => waiting.flow == flow)
}

fn Model.insert(edit self, queued: Packet) {
  @packets.insert(@packets.count(other => other.stamp <= queued.stamp), queued)
}

fn Model.check_enqueue(edit self, edit pacer: Pacer, offered: Packet, now: Int) {
  @latest_call = now
  if offered.stamp - now > @horizon {
    expect pacer.enqueue(offered, now) fails BeyondHorizon { .. }
    @beyond_horizon += 1
  } else if is_over(@flow_limit, @packets_of(offered.flow) + [offered]) {
    expect pacer.enqueue(offered, now) fails FlowFull {}
    @flow_full += 1
  } else if is_over(@pacer_limit, @packets + [offered]) {
    expect pacer.enqueue(offered, now) fails PacerFull {}
    @pacer_full += 1
  } else {
    pacer.enqueue(offered, now)
    @insert(Packet { ..offered, stamp: max(offered.stamp, now) })
  }
}

fn Model.check_release(edit self, edit pacer: Pacer, now: Int) {
  @latest_call = now
  batch = pacer.release(now)
  due = @packets.filter(waiting => waiting.stamp.round_up(@width) <= now)
  expect batch == due.first_items(@largest_batch else due.size)
  @packets.remove_range(0, batch.size)
  expect batch.all(sent => sent.stamp <= now)
  if @largest_batch != batch.size { expect @packets.all(waiting => now - waiting.stamp < @width) }
}

fn Model.check_withdraw(edit self, edit pacer: Pacer, flow: u64) {
  expect pacer.withdraw(flow) == @packets_of(flow)
  @packets.retain(waiting => waiting.flow != flow)
}

fn Model.check_postpone(edit self, edit pacer: Pacer, flow: u64, delay: Int, now: Int) {
  @latest_call = now
  slot_end = now / @width * @width
  moved = @packets_of(flow)
    .map(waiting => Packet { ..waiting, stamp: max(waiting.stamp + delay, slot_end) })
  if moved.any(later => later.stamp - now > @horizon) {
    expect pacer.postpone(flow, delay, now) fails BeyondHorizon { .. }
  } else {
    expect pacer.postpone(flow, delay, now) == moved.size
    @packets.retain(waiting => waiting.flow != flow)
    for later in moved { @insert(later) }
  }
}

fn Model.check_queries(self, pacer: Pacer) {
  expect pacer.waiting_in_all() == amount_of(@packets)
  for flow in u64(0)..3 {
    expect pacer.waiting_for(flow) == amount_of(@packets_of(flow))
  }

  expect pacer.refusal_counts() == [@beyond_horizon, @flow_full, @pacer_full]
  expect pacer.next_due()
    == @packets.first().map(first => max(first.stamp.round_up(@width), @latest_call))
}

fn compare_with_sorted_list(width: SmallWidth, horizon: u8, actions: [Action]) {
  var pacer = Pacer.new(width, horizon), model = Model { width, horizon }
  var now = 0, stamp = 0
  for number, action in actions {
    match action {
      :pass(time) => now += time
      :pass_one => now += 1
      :set_largest_batch(packets) => {
        model.largest_batch = packets
        pacer.set_largest_batch(packets)
      }
      :limit_flows(limit) => {
        model.flow_limit = Limit { packets: limit.packets, bytes: limit.bytes }
        pacer.set_flow_limit(model.flow_limit)
      }
      :limit_pacer(limit) => {
        model.pacer_limit = Limit { packets: limit.packets, bytes: limit.bytes }
        pacer.set_pacer_limit(model.pacer_limit)
      }
      :queue(flow, _) | :queue_tie(flow) => {
        if action is :queue(_, lead) { stamp = now + lead }
        model.check_enqueue(edit pacer, packet(stamp, "{number}", flow), now)
      }
      :collect => model.check_release(edit pacer, now)
      :withdraw(flow) => model.check_withdraw(edit pacer, flow)
      :postpone(flow, delay) => model.check_postpone(edit pacer, flow, delay, now)
    }

    model.check_queries(pacer)
  }
}

test "a pacer agrees with a sorted list" (width: SmallWidth, horizon: u8, actions: List<Action>) {
  compare_with_sorted_list(width, horizon, actions)
}

// Each packet that's queued brings 35 more, of all three flows, with stamps close to its own.
test "a crowded pacer agrees with a sorted list" (width: SmallWidth, actions: [Action; 16]) {
  set_time_limit(120s)  // The model is slow.

  var crowded = List<Action>()
  for action in actions {
    crowded.push(action)
    if action is :queue(_, lead) {
      for n in 0..35 { crowded.push(:queue(u64(n % 3), max(lead - n % 2, -20))) }
    }
  }

  compare_with_sorted_list(width, 255, crowded)
}

// A clock that only moves while the pacer sleeps. Its first sleeps are off by `errors`.
type FakeClock { time: Time = 0, errors: List<Int> = [] }

FakeClock is SenderClock {
  fn now(self) -> Time { @time }

  fn sleep_until(edit self, time: Int) -> SenderClock.sleep_until {
    @time = time + if @errors.is_empty() { 0 } else { @errors.remove(0) }
    :woke
  }
}

fn two_far_apart() -> Pacer {
  var pacer = Pacer.new(10, 10_000)
  pacer.enqueue(packet(9995, "b"), 0)
  pacer.enqueue(packet(41, "a"), 0)
  pacer
}

test "an idle pacer sleeps once for each occupied slot" with SenderClock = FakeClock {} {
  var pacer = two_far_apart()
  expect shown(pacer.next_batch()) == "a@41"
  expect shown(pacer.next_batch()) == "b@9995"
  expect pacer.next_batch() == []
  expect SenderClock.sleep_until.calls.map(call => call.args.time) == [50, 10_000]
}

test "a pacer doesn't sleep if a batch is due" with SenderClock = FakeClock { time: 50 } {
  var pacer = two_far_apart()
  expect shown(pacer.next_batch()) == "a@41"
  expect SenderClock.sleep_until never called
}

test "a pacer doesn't sleep for what a full batch left over"
    with SenderClock = FakeClock { time: 20 } {
  var pacer = example_pacer(largest_batch: 2)
  expect shown(pacer.next_batch()) == "D@3 B@12"
  expect shown(pacer.next_batch()) == "A@15 C@15"
  expect SenderClock.sleep_until never called
  expect shown(pacer.next_batch()) == "E@31"
  expect SenderClock.sleep_until.calls.map(call => call.args.time) == [40]
}

test "a pacer isn't woken for packets that were withdrawn" with SenderClock = FakeClock {} {
  var pacer = example_pacer()
  expect shown(pacer.withdraw(1)) == "D@3 A@15 C@15 F@55"
  expect pacer.withdraw(1) == []
  expect shown(pacer.next_batch()) == "B@12"
  expect SenderClock.sleep_until.calls.map(call => call.args.time) == [20]
  expect shown(pacer.next_batch()) == "E@31"
  expect SenderClock.sleep_until.calls.map(call => call.args.time) == [20, 40]
  expect pacer.next_due() is none
}

test "a pacer is only woken for a postponed flow's new stamps" with SenderClock = FakeClock {} {
  var pacer = example_pacer()
  expect pacer.postpone(1, 20, 0) == 4
  expect pacer.waiting_in_all() == amount(6, 660) and pacer.waiting_for(1) == amount(4, 410)
  for expected in ["B@12", "D@23", "E@31 A@35 C@35", "F@75"] {
    expect shown(pacer.next_batch()) == expected
  }

  expect SenderClock.sleep_until.calls.map(call => call.args.time) == [20, 30, 40, 80]
}

test "a pacer that wakes early sleeps again" with SenderClock = FakeClock { errors: [-1, -30] } {
  var pacer = two_far_apart()
  expect shown(pacer.next_batch()) == "a@41"
  expect SenderClock.time == 50 and SenderClock.sleep_until.calls.size == 3
}

test "a pacer that wakes late releases all that's due"
    with SenderClock = FakeClock { errors: [9950] } {
  var pacer = two_far_apart()
  expect shown(pacer.next_batch()) == "a@41 b@9995"
}

test "a pacer waits for a clock that went back to catch up"
    with SenderClock = FakeClock { time: 30 } {
  var pacer = two_far_apart()
  pacer.enqueue(packet(0, "now"), 60)
  expect shown(pacer.next_batch()) == "a@41 now@60"
  expect SenderClock.time == 60
}

test "even an overdue packet waits for a clock that went back"
    with SenderClock = FakeClock { time: 30 } {
  var pacer = two_far_apart()
  pacer.enqueue(packet(100, "c"), 75)
  expect shown(pacer.next_batch()) == "a@41"
  expect SenderClock.sleep_until.calls.map(call => call.args.time) == [75]
}

test "a wait that's cut off loses nothing" with SenderClock = FakeClock {} {
  var pacer = two_far_apart()
  SenderClock.sleep_until.answer_next(each(:canceled, :timed_out, :malformed))
  expect pacer.next_batch() fails NoAnswer {}
  expect shown(pacer.next_batch()) == "a@41"
}

test "a wait that's cut off after an early wake loses nothing" with SenderClock = FakeClock {} {
  var pacer = two_far_apart()
  SenderClock.sleep_until.answer_next(:woke)
  SenderClock.sleep_until.answer_next(each(:canceled, :timed_out, :malformed))
  expect pacer.next_batch() fails NoAnswer {}
  expect SenderClock.sleep_until.calls.size == 2
  expect shown(pacer.release(10_000)) == "a@41 b@9995"
}

test "a history records what was accepted and handed back"
    with SenderClock = FakeClock { time: 25 } {
  var history = History.new(10, 100)
  for (stamp, name) in [(50, "c"), (101, "x"), (20, "a")] {
    history.enqueue(packet(stamp, name), 0)
  }

  history.set_limits(Limit { packets: 2 }, Limit {})
  history.enqueue(packet(30, "y"), 0)
  history.set_largest_batch(each(none, some(1)))
  history.enqueue(packet(20, "w", 1), 0)
  history.withdraw(1)
  history.release(25)
  history.enqueue(packet(3, "b"), 25)
  history.next_batch()
  expect not history.is_drained()

  history.next_batch()
  expect history.is_drained()
  expect shown(history.accepted) == "c@50 a@20 w/1@20 b@25"
  expect shown(history.handed_back) == "w/1@20 a@20 b@25 c@50"
  expect shown(history.released) == "a@20 b@25 c@50"
}

test "a history records a postponed packet as handed back, and accepted again" {
  var history = History.new(10, 100)
  history.enqueue(packet(20, "a", 1), 0)
  history.enqueue(packet(30, "b", 2), 0)
  history.postpone(1, 81, 0)
  history.postpone(1, 10, 0)
  history.release(30)
  expect history.is_drained()
  expect shown(history.accepted) == "a/1@20 b/2@30 a/1@30"
  expect shown(history.handed_back) == "a/1@20 b/2@30 a/1@30"
  expect shown(history.released) == "b/2@30 a/1@30"
}
