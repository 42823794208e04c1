# Reviews

## 2027-01-07, of 06501e6
I found one bug, which is in speed, and no wrong answer.

### Bug: postponing every flow after a hold-up takes minutes
- **Input.** Make `Pacer::new(100_000, 1_000_000_000)`. At time 0, queue 4 packets of 100 bytes for
  each of 100,000 flows, with packet `k` of flow `f` stamped `k * 100_000_000 + f * 1000`, counting
  both from 0. The sender is held up for 400 ms, and calls `postpone(f, 400_000_000, 400_000_000)`
  once for each flow.
- **Right answer.** It should take about a second at most. A hold-up is what the ticket wants
  postponing for, and it makes every busy flow overdue at once. README.md gives costs for up to a
  million flows. Releasing, restamping and queuing these packets by hand gave the same result in
  0.3 s.
- **What it did.** It took 171 s, though the stamps and order were right. With the same shape, 50,000
  flows took 43 s, and 10,000 took 1.3 s. Even that is longer than the hold-up, so on a real clock
  the packets would be overdue again. README.md admits to 20 s for 10,000 flows with a larger backlog.

### For the owner to decide
README.md or NOTES.md names each of these gaps. I tried them, and each could hurt a user.
- **Under a memory limit, a postponement can lose the whole pacer.** Make
  `Pacer::new(1000, 262_145_000)`. At time 0, queue 262,145 empty packets for flow 1, stamped 1000,
  2000 and so on. At 262,145,000, queue one byte for flow 3, and then, under a limit of 1 MiB,
  postpone flow 1 by 262,145,000. It fails with `TooLarge`, and the handle is closed, with every
  flow's packets. Rule 16 says that a failure moves none, and README.md reports no failure, from
  trials of up to 140,000 packets. I saw none with payloads of a byte or more, up to a million.
- **Under a memory limit, a large batch or withdrawal is lost.** With 10,000 packets of 1,200 bytes
  and a limit of 1 MiB, `withdraw` and an uncapped `release` each fail with `AnswerLost`, and leave
  nothing waiting. I couldn't reproduce README.md's `TooLarge` for a capped release of empty packets.
- **Postponing a new or idle flow may not hold it back.** At time 1000, with slots of 10, call
  `Sender::postpone` on a new flow with a delay of 50, and send a packet. It's written at 1000. A
  reader of the ticket's "even if nothing was waiting" could expect 1050. NOTES.md asks about this.
- **One wrong reading stops the pacer.** After one `enqueue` whose `now` is an hour ahead, `enqueue`
  and `release` at the true time fail with `ClockWentBack`, even with a packet overdue (rule 10).

### What I tried
All of it was from Rust, against the built crate.
- 1.8 million random calls, compared with a plain sorted list. They had widths from 1 ns to 2^61,
  horizons from 0, times up to 2^62, extreme stamps and flow numbers, ties, caps, limits, withdrawals,
  and delays that ended at the horizon or just past it. All agreed.
- Waits that were dropped at each poll, after early wakes on a busy machine, on another thread and
  during a panic, and 5,000 pacers waiting at once. No packet was lost. Half a million each of dropped
  waits, clock errors and clock panics leaked no memory.
- A million flows numbered in steps of 2^16, 2^32 and 2^44, a wheel of 100 million slots, and a
  payload of over 4 GiB. None was wrong or slow.
- About 5,000 calls under a limit of 1 MiB, with backlogs of different sizes and shapes.
- The demo and README.md's three examples, which print what it says.

## 2027-01-07, of a52bace
This looked where the review above didn't. I found one bug in speed, and a small one in the Rust
sender. The library gave no wrong answer. The findings above still stand, since no code has changed.

### Bug: withdrawing or postponing flows that share their stamps takes minutes
- **Input.** Make `Pacer::new(100_000, 50_000_000)`. At time 0, queue 4 packets of 100 bytes for each
  of 100,000 flows, stamped 10, 20, 30 and 40 ms, as for one stream with many listeners. Then call
  `withdraw(f)` for each flow, as when their connections close, or `postpone(f, 5_000_000, 0)`.
- **Right answer.** It should take a few seconds at most. With flow `f`'s stamps `f * 100` ns earlier,
  withdrawing took 1.8 s and postponing 2.8 s. Releasing the tied packets and grouping them by flow
  took 0.4 s. README.md gives costs for up to a million flows, and says that a million packets are
  withdrawn or postponed flow by flow in under 10 seconds.
- **What it did.** Each took 268 s, though the packets, stamps and order were right. Withdrawing took
  44 s for 50,000 flows, and 1.4 s for 10,000. Rule 14 allows this, and README.md's 12 ns for each
  other packet in a slot implies it. Unlike the bug above, it needs no hold-up and nothing overdue.

### Small bug: `run_until` writes nothing at its last wake, however late that is
- **Input.** Give a `Sender` slots of 10, a horizon of 1000 and a flow with a gap of 100. At time 0,
  send a, b and c, and call `run_until(0)`, which writes a. Call `run_until(50)`, on a clock whose
  sleep ends 200 late.
- **Right answer.** It writes b and c at 250. NOTES.md says "At each wake, even a late one,
  `run_until` and `flush` write all that's due", and they were due at 100 and 200.
- **What it did.** It returned `Ok` at 250 with both still queued, to wait for a later call. It does
  the same on `SystemClock`. The comment on `run_until` promises only what's due by the time given,
  so it may be NOTES.md that should change.

### For the owner to decide
- **Postponing by each wake's lateness stops a flow for good.** On the demo's pacer, queue 40 packets
  stamped 430 us, 860 us and so on. Sleep until `due`, from `next_due()`, call
  `postpone(flow, now - due, now)` and `release(now)`, and repeat. On `SystemClock`, no packet left in
  a second of 9,813 wakes, and no call failed. Waking 1 ns late does it too. The first packet is
  restamped `now` each time, and so waits for another slot's end. That follows from the ticket and
  rule 9, and NOTES.md says it of a delay of zero. README.md's example has a packet due straight
  after postponing only because its `now` is exactly a slot's end.
- **A hold-up during the small sender's sleep still makes the ticket's burst.** Send the 40 packets of
  case 6, and call `run_until(500_000)` on a clock whose sleep ends 10 ms late. It writes 24 at once,
  and the link drops 16, before the caller can postpone. A largest batch of 1 changes nothing.
  NOTES.md asks for that, so `Sender::postpone` can't help with a hold-up that comes while the sender
  is waiting for a batch.
- **The limits don't bound memory, since a flow keeps room for its largest burst until it's empty.**
  Use slots of 100 us, a horizon of 100 ms and a pacer limit of 20,499 packets. Every 49.9 ms, queue
  one byte for each of 10,000 flows, stamped 50 ms ahead, and have the next flow in turn add a
  one-byte packet in each of the next 499 slots. Release at the end of each round. The process grew
  from 5 MB to 206 MB over 10,000 rounds, with 10,000 bytes waiting at the end. With 1,000 flows and
  bursts of 10,000 it reached 565 MB. Nearly all came back once the flows were empty, as rule 11 says.

### What I tried
All of it was from Rust, against the built crate. I didn't repeat the comparison with a plain list.
- Six million packets through one pacer behind a mutex, with short-lived threads queuing and postponing
  while another released. The counts added up, none was early, out of order or changed, and memory
  stayed flat.
- A million pacers made and dropped, 100,000 held at once, and 60 rounds of ever larger payloads.
  Nothing leaked. A wheel of 2^47 slots is refused with an error.
- A clock that awaits a second pacer inside its sleep, and threads with stacks of 16 to 256 KiB. At
  16 KiB calls are refused with `TooDeep`, and the pacer stays open.
- `enqueue` under memory limits of 4 KiB to 1 MiB, with up to 1.1 million packets waiting, and 2,300
  calls under 1 MiB after a hold-up, some following a withdrawal or a capped release. None failed. A
  payload that's over the limit is refused, and the pacer stays open.
- The time to drain a million packets with a cap of 1, to queue five million without collecting, to
  replace flows steadily at 108 sizes of table, and to release five awkward orders of stamps. None
  was slow.
