# Departure Time Pacer

A timing wheel that holds packets until their stamped departure times, so that a sender can spread
a flow evenly instead of sending it in bursts. It's written in Stet and called from Rust.

## Try it
Build the crate, and run the small sender in hosts/rust:

    stet build --lib rust pacer.stet -o dist/rust
    cargo run --release --manifest-path hosts/rust/Cargo.toml

It sends a second of video over a simulated link with a small buffer, at three paces:

    bursts: 400 delivered, 1600 dropped by the link, 0 refused, longest hold 0 us, 0 held over a slot
    paced: 2000 delivered, 0 dropped by the link, 0 refused, longest hold 90 us, 0 held over a slot
    too slow: 1374 delivered, 0 dropped by the link, 626 refused, longest hold 50 us, 0 held over a slot

Add `-- --real-time` to measure your own machine. That runs on its clock, with a stretch of 300 us
(see "Waking closely"). `test/hosts.sh` runs the sender's tests, and `slow/timing.sh` those that
need a quiet machine.

## Use it
Add `stet_pacer = { path = "dist/rust" }` to your dependencies. Times are in nanoseconds, on a
monotonic clock that you supply by implementing `SenderClock`. This borrows one of the two in
hosts/rust/src/clock.rs, and is also in hosts/rust/examples/basic.rs.

```rust
use sender::clock::SystemClock;
use stet_pacer::{stet, Pacer, Packet, SenderClock};

fn main() -> Result<(), stet::BoxError> {
    let clock = SystemClock::default();
    let mut pacer = Pacer::new(100_000, 50_000_000)?; // Slots of 100 us, and a horizon of 50 ms.
    let now = clock.now()?;
    for n in 0..3 {
        let stamp = now + i64::from(n) * 1_000_000;
        pacer.enqueue(&Packet { flow: 1, stamp, payload: vec![n] }, now)?;
    }

    while pacer.next_due()?.is_some() {
        for packet in stet::block_on(pacer.next_batch(&clock))? {
            println!("sending {:?}", packet.payload);
        }
    }
    Ok(())
}
```

| Call | What it does |
|-|-|
| `Pacer::new(slot_width, horizon)` | Makes a wheel with `horizon / slot_width` slots or so, of 24 bytes each, all allocated at once. |
| `enqueue(&packet, now)` | Queues a packet for its flow. A stamp in the past becomes `now`. It fails with the first that applies of `ClockWentBack`, `BeyondHorizon` (a stamp after `now + horizon`), `FlowFull` and `PacerFull`. |
| `next_batch(&clock).await` | Sleeps until the earliest occupied slot ends, and returns all that's due. With nothing queued, it returns an empty batch at once. To queue a packet meanwhile, drop the future, which loses nothing. |
| `release(now)` | Returns all that's due, without waiting. |
| `set_largest_batch(Some(n))` | Has those two return only the first `n` packets of all that's due. The rest stay queued and due. `None` lifts the cap, and a new pacer has none. An `n` below 1 is rejected, and changes nothing. |
| `next_due()` | Says when the next batch is due, if anything is queued. For overdue packets, that's the time of the latest call. |
| `set_flow_limit(&limit)`, `set_pacer_limit(&limit)` | Bound the packets and payload bytes that may wait, for each flow separately or in all. `None` is no bound, and a new pacer has none. A negative number is rejected, and changes nothing. Lowering a limit drops nothing. |
| `waiting_for(flow)`, `waiting_in_all()` | Say how many packets and payload bytes are waiting. A packet counts until it's handed back. |
| `withdraw(flow)` | Removes and returns all of a flow's packets, due or not, in the order they would have left. The largest batch doesn't apply. |
| `postpone(flow, delay, now)` | Adds `delay` to the stamps of all of a flow's packets, due or not, and returns how many there are. It fails with `ClockWentBack` or `BeyondHorizon`, and then moves none. A negative delay is rejected, and changes nothing. |
| `refused_count()`, `flow_full_count()`, `pacer_full_count()` | Say how many packets `enqueue` refused because they were beyond the horizon, found their flow full, or found the pacer full. |

## Limit and withdraw a flow
A flow is any `u64`, and needn't be opened or closed. This is also in hosts/rust/examples/flows.rs.

```rust
use stet_pacer::{stet, Limit, Pacer, PacerEnqueueFailure, Packet};

fn main() -> Result<(), stet::BoxError> {
    let mut pacer = Pacer::new(100_000, 50_000_000)?;
    pacer.set_flow_limit(&Limit { packets: Some(2), bytes: Some(64_000) })?;
    for n in 0..3 {
        let packet = Packet { flow: 7, stamp: n * 1_000_000, payload: vec![0; 1200] };
        match pacer.enqueue(&packet, 0) {
            Err(stet::Error::Failed(PacerEnqueueFailure::FlowFull(_))) => println!("{n} refused"),
            other => other?,
        }
    }
    println!("{} bytes waiting", pacer.waiting_for(7)?.bytes); // 2400

    // The connection closes.
    println!("{} packets withdrawn", pacer.withdraw(7)?.len()); // 2
    assert_eq!(pacer.next_due()?, None);
    Ok(())
}
```

In the small sender, `send` says why a packet was refused. To change the pace of packets that are
already queued, call `Sender::withdraw` and `Flow::set_gap`, and send them again.

## Postpone a flow
A sender that was held up can slide a flow along, so that it keeps its pace and doesn't leave in a
burst. This is also in hosts/rust/examples/postpone.rs.

```rust
use stet_pacer::{stet, Pacer, Packet};

fn main() -> Result<(), stet::BoxError> {
    let mut pacer = Pacer::new(100_000, 50_000_000)?;
    for n in 0..40 {
        pacer.enqueue(&Packet { flow: 7, stamp: n * 430_000, payload: vec![0; 1200] }, 0)?;
    }

    // The sender is held up for 10 ms, by when 24 packets are due.
    let (delay, now) = (10_000_000, 10_000_000);
    println!("{} packets postponed", pacer.postpone(7, delay, now)?); // 40
    println!("{} due now", pacer.release(now)?.len()); // 1
    assert_eq!(pacer.next_due()?, Some(10_500_000));
    Ok(())
}
```

- A stamp that's still before the latest slot end, at or before `now`, becomes that slot end, so the
  packet is due at once. Any other is just the old stamp plus the delay, even if that's a little in
  the past. Packets come back with their new stamps.
- They keep their order, and count as just queued, so they go behind other flows' packets with the
  same stamp. That goes for a delay of zero too.
- The totals stay as they are, and neither the limits nor the largest batch apply.
- **The horizon does apply.** If any new stamp would be after `now + horizon`, the call fails with
  `BeyondHorizon`, and the whole flow stays as it was. No refusal is counted.
- Unless the delay is negative or the clock went back, `now` becomes the pacer's latest time.

In the small sender, `Sender::postpone` also puts off the flow's next turn by the same delay, even
if nothing was waiting. A turn that's then still in the past means now.

**A hold-up while the small sender waits for a batch still gives a burst.** When it wakes, it writes
all that's due, whatever the largest batch, before its caller can postpone anything. To postpone at
each wake, sleep until `next_due()` yourself, and then call `postpone` and `release`.

## What it costs
This is the time for each packet that hosts/rust/tests/load.rs measured on our machine, with a
million packets of one byte waiting, ten to a slot:

| Flows | Queuing | Releasing | Withdrawing | Postponing |
|-|-|-|-|-|
| 1 | 0.2 us | 0.2 us | 0.2 us | 0.1 us |
| 10,000 | 0.4 us | 0.3 us | 0.4 us | 0.2 us |
| 1,000,000 | 0.4 us | 0.4 us | 0.8 us | 0.9 us |

- With stamps in a scattered order, queuing took up to 0.5 us. In a slot of over 32 packets, each
  one is also indexed by its flow, which adds up to 0.3 us.
- A `next_batch` adds about 6 us for each batch, so with narrow slots, call `release` instead.
- A withdrawal or a postponement takes time in proportion to the flow's own packets, on average,
  even if other flows share its stamps or are overdue. Queuing 4 packets for each of 100,000 such
  flows, postponing them all and releasing them took 0.6 s.
- The first call after a hold-up takes a step for each occupied slot that has ended, so that may
  fall to a postponement. An overdue packet is found by a binary search of those slots.
- Beyond the empty wheel, memory stays roughly in proportion to the most that has waited at once, so
  a limit on the pacer's packets and bytes bounds it.
- Room is freed in bulk, by one call, once three quarters of a table's packets or flows have gone.
  With a million flows, that call took about 40 ms, which the figures include.

**Under a limit from `stet::Limits::memory`, set a largest batch that fits in it.** A batch that's
too large to return is lost: the call fails with `AnswerLost`, and the pacer carries on without
those packets. In 1 MiB, 500 packets of 1,200 bytes fit.

**The largest batch doesn't split a withdrawal, so under a memory limit, it's the flow's limit that
keeps that answer small enough.** Bound both its packets and its bytes, before you queue any. A
withdrawal that's too large to return is lost, as a batch is.

**A call that needs more room than it's allowed fails with `TooLarge`, and loses the pacer.** A
postponement needs room to move its packets, and a release to sort them. Beyond the limit, Stet
allows a call about twice what the pacer holds, so a postponement would have to need more than that.
We know of none that does. In 1 MiB, thousands of trials of both calls all fitted, with up to
786,000 packets, empty or not. That's only tested.

## Waking closely
A packet is due less than a slot width after its stamp, but no library can promise to be woken then.
However late the wake is, that's added to the packet's hold.

`SystemClock::new(stretch)` spends processor time to wake closely. It sleeps until `stretch` before
each wake, and keeps a core busy from there. The default stretch is 0. This is what `slow/timing.sh`
measured on our machine, with slots of 100 us, for 2,000 packets stamped 431.7 us apart:

| Stretch | Median batch, after it was due | Held over a slot | Processor time |
|-|-|-|-|
| 0 | about 100 us | about 1,800 | 12% of a core |
| 300 us | about 10 us | about 350 | 62% of a core |

Some packets still go over, since one that's stamped early in its slot has almost no time to spare.
The demo's bursts are all stamped like that. If batches are less than a stretch apart, the core is
always busy.

## What's proved
These hold of the Stet library, for every input, as long as memory doesn't run out. A packet is
"due" once its slot has ended. If it was stamped in the past, "its stamp" is the time at which it
was queued. If it was postponed, it has its new stamp, and counts as queued at that call.
- No packet is released before its stamp.
- A batch is never over the cap. Unless it reaches the cap, it leaves behind nothing that's due, and
  so no packet that's a slot width or more past its stamp.
- Over any run of calls, whatever the cap, the limits, the withdrawals and the postponements,
  packets are released in order of stamp, and those with equal stamps in the order they were queued,
  whatever their flows.
- Each accepted packet stays queued until it's released or withdrawn, once, with its flow and its
  bytes unchanged. When `next_due` has nothing, all of them have been handed back.
- `next_batch` only asks to sleep until the earliest occupied slot ends, which is less than a width
  after the stamp of any packet that's waiting. It doesn't sleep while a packet is due. The
  exception to both is a clock that went back, where it sleeps until the time that an earlier call
  gave.
- `next_batch` asks for a sleep between one reading of the clock and the next. If a sleep is
  canceled, it fails and changes nothing.
- Provided that `now` hasn't gone back, `enqueue` refuses a packet exactly when it's stamped beyond
  the horizon, would put its flow over a limit, or would put the pacer over one. It's counted under
  the first of those reasons. Neither a refusal nor a new limit touches a waiting packet.
- The horizon stops at the last slot that ends by 2^62 ns (146 years), so every accepted packet
  comes due. No packet wraps around the wheel into a slot for another time.
- The totals, for each flow and in all, always equal what's waiting.
- A withdrawal returns just that flow's waiting packets, in the order they would have left. Every
  other packet keeps its due time and its order, and the pacer's latest time doesn't change. The
  pacer never asks to be woken for a slot that only had packets that were withdrawn.
- A postponement leaves the flow with the same packets in the same order, and returns how many there
  are. Each stamp has the delay added, and becomes the latest slot end if it's still before that.
  Every other packet keeps its due time and its order, ahead of postponed ones with the same stamp.
  No total changes, and no refusal is counted.
- A postponed packet is due as soon as the slot that holds its old stamp plus the delay has ended,
  and no sooner.
- A postponement whose delay isn't negative fails exactly when `now` has gone back or a new stamp
  would be beyond the horizon, and then it moves no packet.
- Jumping over empty slots releases the same packets, and leaves the same wheel, as stepping
  through them one at a time.
- `enqueue`, `release`, `withdraw`, `postpone` and `next_due` always end. That `next_batch` does is
  only tested, and so is how long any call takes.
- Those five calls, `next_batch`, and the calls that set the cap and the limits never panic, short
  of 2^63 refusals, 2^63 waiting packets or bytes, or a panic in the sender's clock.

## Where the proofs stop
- They end where a call returns its batch, and say nothing of the Rust code that receives it.
- Times are those that the sender gives. How promptly it asks, and whether its clock wakes on time
  or at all, is up to the sender.
- They assume the claims of Stet's own sort, deque, map and bit set.
- Running out of memory, or reaching a limit from `stet::Limits::memory`, can lose a batch, a
  withdrawal or the whole pacer (see "What it costs").
- The ranges of widths, horizons, times, delays, caps and limits are checked on every call.

## What's only tested
The tests for these are in hosts/rust/tests.
- The crate's passing of values to and from Rust, with up to a million packets waiting (load.rs).
- That draining a million overdue packets in tens takes under 10 seconds (load.rs), and that capped
  batches come out under a memory limit (memory_limit.rs).
- That withdrawing a million packets flow by flow takes under 10 seconds, that a withdrawal isn't
  slowed by other slots (load.rs), and that a limited flow is withdrawn under a memory limit
  (memory_limit.rs).
- That postponing a million packets flow by flow takes under 10 seconds, with none overdue or half,
  that a postponement isn't slowed by other slots (load.rs), and that a large flow is postponed
  under a memory limit, however its packets are spread (memory_limit.rs).
- That 100,000 flows that share their stamps, or are all overdue, are withdrawn or postponed in
  under 5 seconds, and that neither call is slowed by how other packets wait (crowds.rs).
- That memory doesn't grow with the packets that were refused, released, withdrawn or postponed, or
  with the flows that have gone, even if each burst leaves a packet behind (memory_use.rs, on
  Linux).
- That dropping a wait loses nothing, whether it's before the first poll, during a sleep, after an
  early wake, or once the sleep is over (dropped_waits.rs).
- That an error from the clock, or a time that's out of range, loses nothing, at whichever reading
  or sleep of a run it comes (clock_faults.rs).
- All of the Rust sender, its clocks and its link. On 4,000 generated runs, it's compared with a
  plain list, for refusals, totals, order, loss, sleeps and the exact time of each write. Three
  quarters of them have caps, half also limits, withdrawals and changes of gap, and a quarter also
  postponements. Further runs add the clock's errors, panics and times out of range, early wakes and
  dropped calls, which mustn't delay any write, and then lateness, which may only delay them
  (generated.rs).
- On the machine's real clock, that packets all leave, in order, and never early, and that a long
  wait is spent asleep. `slow/timing.sh` checks that a stretch at least halves the median lateness
  (real_clock.rs). Nothing bounds the longest hold there.
