# Departure Time Pacer

A sender that writes its packets in bursts can overflow a link's buffer. This library lets it spread
them out instead: the sender says when each packet may leave, and the pacer holds the packet until
then. It's written in Stet, whose compiler proves its main rules, and is called from Rust.

## The words it uses
All times are in nanoseconds, on a monotonic clock that the sender supplies.

- A packet's **stamp** is the earliest time at which it may leave.
- The pacer divides time into **slots** of a fixed width, which end at the multiples of that width.
  It keeps the coming slots in a ring, which is called a timing wheel.
- A packet is **due** at the first slot end that isn't before its stamp. With slots of 10, packets
  stamped 21 to 30 are due at 30. One that's due and still waiting is **overdue**.
- A **batch** is the due packets that one call hands back, in order of stamp.
- The **horizon** is how far after the present a packet may be stamped. A later one is refused.
- A **flow** is a stream of packets, such as a connection's. Each packet has its flow's number,
  which may be any `u64`. A flow needn't be opened or closed.

## Try it
You need `stet` and `cargo`. From this folder, build the crate, and run the small sender in
hosts/rust:

    stet build --lib rust pacer.stet -o dist/rust
    cargo run --release --manifest-path hosts/rust/Cargo.toml

It sends a second of video over a simulated link with a small buffer, at three paces:

    bursts: 400 delivered, 1600 dropped by the link, 0 refused, longest hold 0 us, 0 held over a slot
    paced: 2000 delivered, 0 dropped by the link, 0 refused, longest hold 90 us, 0 held over a slot
    too slow: 1374 delivered, 0 dropped by the link, 626 refused, longest hold 50 us, 0 held over a slot

That uses a simulated clock. Add `-- --real-time` to run it on your machine's, with a stretch of
300 us (see "Waking closely").

## Use it
Build the crate as above, and add `stet_pacer = { path = "dist/rust" }` to your dependencies, with
the path from your own Cargo.toml. This program needs nothing else. It queues three packets a
millisecond apart, and prints `sending [0]`, `sending [1]` and `sending [2]` as they come due.

```rust
use std::time::{Duration, Instant};
use stet_pacer::stet::{block_on, BoxError};
use stet_pacer::{Pacer, Packet, SenderClock, SenderClockSleepUntil};

/// Counts nanoseconds from an instant, and sleeps by blocking the thread.
struct Clock(Instant);

impl SenderClock for Clock {
    fn now(&self) -> Result<i64, BoxError> {
        Ok(self.0.elapsed().as_nanos().try_into()?)
    }

    async fn sleep_until(&self, time: i64) -> Result<SenderClockSleepUntil, BoxError> {
        let wake = Duration::from_nanos(time.try_into()?);
        std::thread::sleep(wake.saturating_sub(self.0.elapsed()));
        Ok(SenderClockSleepUntil::Woke)
    }
}

fn main() -> Result<(), BoxError> {
    let clock = Clock(Instant::now());
    let mut pacer = Pacer::new(100_000, 50_000_000)?; // Slots of 100 us, and a horizon of 50 ms.
    let now = clock.now()?;
    for n in 0..3 {
        let stamp = now + i64::from(n) * 1_000_000;
        pacer.enqueue(&Packet { flow: 1, stamp, payload: vec![n] }, now)?;
    }

    while pacer.next_due()?.is_some() {
        for packet in block_on(pacer.next_batch(&clock))? {
            println!("sending {:?}", packet.payload);
        }
    }
    Ok(())
}
```

To run it here, use `cargo run --manifest-path hosts/rust/Cargo.toml --example basic`. The two
examples further down are called `flows` and `postpone`.

## The calls
| Call | What it does |
|-|-|
| `Pacer::new(slot_width, horizon)` | Makes a wheel with `horizon / slot_width` slots or so, of 24 bytes each, all allocated at once. |
| `enqueue(&packet, now)` | Queues a packet for its flow. A stamp in the past becomes `now`. It fails with the first that applies of `ClockWentBack`, `BeyondHorizon` (a stamp after `now + horizon`, or in a slot that would end after 2^62 ns), `FlowFull` and `PacerFull`. |
| `next_batch(&clock).await` | Sleeps until the earliest occupied slot ends, and returns all that's due. With nothing queued, it returns an empty batch at once. To queue a packet meanwhile, drop the future, which loses nothing. |
| `release(now)` | Returns all that's due, without waiting. |
| `set_largest_batch(Some(n))` | Sets the **largest batch**, so that those two return only the first `n` packets of all that's due. The rest stay queued and due. `None` lifts it, and a new pacer has none. An `n` below 1 is rejected, and changes nothing. |
| `next_due()` | Says when the next batch is due, if anything is queued. For overdue packets, that's the time of the latest call. |
| `set_flow_limit(&limit)`, `set_pacer_limit(&limit)` | Bound the packets and payload bytes that may wait, for each flow separately or in all. `None` is no bound, and a new pacer has none. A negative number is rejected, and changes nothing. Lowering a limit drops nothing. |
| `waiting_for(flow)`, `waiting_in_all()` | Say how many packets and payload bytes are waiting. A packet counts until it's handed back. |
| `withdraw(flow)` | Removes and returns all of a flow's packets, due or not, in the order they would have left. The largest batch doesn't apply. |
| `postpone(flow, delay, now)` | Adds `delay` to the stamps of all of a flow's packets, due or not, and returns how many there are. It fails with `ClockWentBack` or `BeyondHorizon`, and then moves none. A negative delay is rejected, and changes nothing. |
| `refused_count()`, `flow_full_count()`, `pacer_full_count()` | Say how many packets `enqueue` refused because they were beyond the horizon, found their flow full, or found the pacer full. |

## Limit and withdraw a flow
A limit keeps one flow from filling the pacer, and a withdrawal takes its packets back.

```rust
use stet_pacer::{stet, Limit, Pacer, PacerEnqueueFailure, Packet};

fn main() -> Result<(), stet::BoxError> {
    let mut pacer = Pacer::new(100_000, 50_000_000)?;
    pacer.set_flow_limit(&Limit { packets: Some(2), bytes: Some(64_000) })?;
    for n in 0..3 {
        let packet = Packet { flow: 7, stamp: n * 1_000_000, payload: vec![0; 1200] };
        match pacer.enqueue(&packet, 0) {
            Err(stet::Error::Failed(PacerEnqueueFailure::FlowFull(_))) => println!("{n} refused"),
            other => other?,
        }
    }
    println!("{} bytes waiting", pacer.waiting_for(7)?.bytes); // 2400

    // The connection closes.
    println!("{} packets withdrawn", pacer.withdraw(7)?.len()); // 2
    assert_eq!(pacer.next_due()?, None);
    Ok(())
}
```

In the small sender, `send` says why a packet was refused. To change the pace of packets that are
already queued, call `Sender::withdraw` and `Flow::set_gap`, and send them again.

## Postpone a flow
A sender that was held up can slide a flow along, so that it keeps its pace and doesn't leave in a
burst.

```rust
use stet_pacer::{stet, Pacer, Packet};

fn main() -> Result<(), stet::BoxError> {
    let mut pacer = Pacer::new(100_000, 50_000_000)?;
    for n in 0..40 {
        pacer.enqueue(&Packet { flow: 7, stamp: n * 430_000, payload: vec![0; 1200] }, 0)?;
    }

    // The sender is held up for 10 ms, by when 24 packets are due.
    let (delay, now) = (10_000_000, 10_000_000);
    println!("{} packets postponed", pacer.postpone(7, delay, now)?); // 40
    println!("{} due now", pacer.release(now)?.len()); // 1
    assert_eq!(pacer.next_due()?, Some(10_500_000));
    Ok(())
}
```

- A stamp that's still before the latest slot end, at or before `now`, becomes that slot end, so the
  packet is due at once. Any other is just the old stamp plus the delay, even if that's a little in
  the past. Packets come back with their new stamps.
- They keep their order, and count as just queued, so they go behind other flows' packets with the
  same stamp. That goes for a delay of zero too.
- The totals stay as they are, and neither the limits nor the largest batch apply.
- **The horizon does apply.** If any new stamp would be after `now + horizon`, the call fails with
  `BeyondHorizon`, and the whole flow stays as it was. No refusal is counted.
- Unless the delay is negative or the clock went back, `now` becomes the pacer's latest time.

In the small sender, `Sender::postpone` also adds the delay to the flow's turn, which is the stamp
that its next packet will get, even if nothing was waiting. A turn that's then still in the past
means now.

**A hold-up while the small sender waits for a batch still gives a burst.** At each wake for a
batch, `run_until` and `flush` write all that's due, whatever the largest batch, before their caller
can postpone anything. To postpone at each wake, sleep until `next_due()` yourself, and then call
`postpone` and `release`.

## A memory limit can lose packets
A Rust caller can limit the memory of each call, with `stet::Limits::memory`. There's no limit
unless you set one. If you do, there are three ways to lose packets.

- **A batch that's too large to return is lost.** The call fails with `AnswerLost`, and the pacer
  carries on without those packets. So set a largest batch that fits. In 1 MiB, 500 packets of 1,200
  bytes do.
- **A withdrawal that's too large to return is lost in the same way.** The largest batch doesn't
  split it, so limit each flow's packets and bytes before you queue any.
- **A call that needs more room than it's allowed fails with `TooLarge`, and loses the whole
  pacer.** A postponement needs room to move its packets, and a release to sort them. Beyond the
  limit, Stet allows a call about twice what the pacer holds. We know of no postponement that needs
  more.

None of this is proved. The evidence that's kept is hosts/rust/tests/memory_limit.rs, which allows
each call 1 MiB. It releases batches of 500 from backlogs of up to a million packets, withdraws a
limited flow, and postpones about 250 arrangements of up to 458,753 packets. It also shows a
withdrawal being lost.

## What it costs
This is the time for each packet that hosts/rust/tests/load.rs measured on our machine, with a
million packets of one byte waiting, ten to a slot:

| Flows | Queuing | Releasing | Withdrawing | Postponing |
|-|-|-|-|-|
| 1 | 0.2 us | 0.2 us | 0.2 us | 0.1 us |
| 10,000 | 0.4 us | 0.3 us | 0.4 us | 0.2 us |
| 1,000,000 | 0.4 us | 0.4 us | 0.8 us | 0.9 us |

- With stamps in a scattered order, queuing took up to 0.5 us. In a slot of over 32 packets, each
  one is also indexed by its flow, which adds up to 0.3 us.
- A `next_batch` adds about 6 us for each batch, so with narrow slots, call `release` instead.
- A withdrawal or a postponement takes time in proportion to the flow's own packets, on average,
  even if other flows share its stamps or are overdue. Queuing 4 packets for each of 100,000 such
  flows, postponing them all and releasing them took 0.6 s.
- The first call after a hold-up takes a step for each occupied slot that has ended, so that may
  fall to a postponement. An overdue packet is found by a binary search of those slots.
- Beyond the empty wheel, memory stays roughly in proportion to the most that has waited at once, so
  a limit on the pacer's packets and bytes bounds it.
- Room is freed in bulk, by one call, once three quarters of a table's packets or flows have gone,
  unless the table is small. With a million flows, that call took about 40 ms, which the figures
  include.

## Waking closely
A packet is due less than a slot width after its stamp, but no library can promise to be woken then.
However late the wake is, that's added to the packet's hold.

The small sender's `SystemClock::new(stretch)`, in hosts/rust/src/clock.rs, spends processor time to
wake closely. It sleeps until `stretch` before each wake, and keeps a core busy from there. The
default stretch is 0. This is what `slow/timing.sh` measured on our machine, with slots of 100 us,
for 2,000 packets stamped 431.7 us apart:

| Stretch | Median batch, after it was due | Held over a slot | Processor time |
|-|-|-|-|
| 0 | about 100 us | about 1,800 | 12% of a core |
| 300 us | about 10 us | about 350 | 62% of a core |

Some packets still go over, since one that's stamped early in its slot has almost no time to spare.
The demo's bursts are all stamped like that. If batches are less than a stretch apart, the core is
always busy.

## What's proved
`stet prove` shows that these hold of the Stet library, for every input. A packet that was stamped
in the past, or was postponed, goes by its new stamp, and a postponed one counts as just queued.

- **No packet is released before its stamp.** A batch is never over the largest batch, and unless
  it's that large, it leaves nothing due behind, and so nothing a slot width past its stamp.
- **Packets are released in order** of stamp, and then of queuing, over any run of calls.
- **No packet is lost, repeated or changed.** Each one that's accepted comes due, and waits until
  it's released or withdrawn. None wraps around the wheel. The totals always equal what's waiting.
- **Refusals are exact.** Unless the clock went back, a packet is refused just when it's beyond the
  horizon or wouldn't fit a limit, and is counted under the first reason that applies.
- **`next_batch` only sleeps until the earliest occupied slot ends,** and not while a packet is due,
  unless it's waiting for a clock that went back. It sleeps between one reading of the clock and the
  next, and if a sleep is canceled, it fails and changes nothing.
- **A withdrawal returns just that flow's packets,** in the order they would have left. Neither it
  nor a postponement changes when any other packet is due, or their order.
- **A postponement moves all of a flow's packets, in order, or none.** Each is then due just when
  the slot that holds its old stamp plus the delay has ended. It fails just when the clock went back
  or a new stamp would be beyond the horizon.
- **Jumping over empty slots** gives what stepping through them one at a time would.
- **`enqueue`, `release`, `withdraw`, `postpone` and `next_due` always end.** Neither they,
  `next_batch` nor the three `set_` calls panic, short of 2^63 refusals, packets or bytes, or a
  panic in the sender's clock.

The proofs end where a call returns, and go by the times that the sender gives, so they don't say
that it wakes or asks on time. They assume that memory doesn't run out or reach a limit, and that
Stet's own sort, deque, map and bit set do what they claim. The ranges of the arguments are checked
on every call.

## What's only tested
The tests for these are in hosts/rust/tests, and `stet test --scripts` runs them.

- Values pass correctly to and from Rust, and `next_batch` ends (library.rs, load.rs).
- A million packets are drained, withdrawn or postponed in under 10 seconds, and other flows don't
  slow a withdrawal or a postponement (load.rs, crowds.rs).
- Memory doesn't grow with the packets or flows that have gone (memory_use.rs, on Linux), and the
  calls described above fit under a memory limit (memory_limit.rs).
- Dropping a wait loses nothing, and nor does a fault of the clock (dropped_waits.rs,
  clock_faults.rs).
- The small sender, its clocks and its link work (sender.rs). The sender agrees with a plain list on
  4,000 generated runs, which are repeated with faults and with lateness (generated.rs).
- On the real clock, packets leave in order and never early, and a long wait is spent asleep
  (real_clock.rs). On a quiet machine, `slow/timing.sh` checks that a stretch at least halves the
  median lateness. Nothing bounds the longest hold.

## The source files
| File | What it's for |
|-|-|
| pacer.stet | It has the calls that Rust makes, and what each one claims. |
| terms.stet | It defines the terms that those claims use. |
| timetable.stet | It holds all the waiting packets, in a wheel and a backlog. |
| wheel.stet, occupancy.stet | They keep the slots that haven't ended, and find the next occupied one. |
| backlog.stet | It keeps the slots that have ended and still have packets. |
| slot.stet, crowd.stet | They hold one slot's packets, and index them by flow if there are many. |
| ledger.stet | It counts what's waiting, and knows which slots each flow is in. |
| ticks.stet | It says which slot a stamp belongs to. |
| packet_lists.stet | It defines a packet, and picks from and sorts lists of them. |
| room.stet, drain.stet | They say when spare room is freed, and free it while a flow is postponed. |
| proofs/ | It has the lemmas, and in history.stet, the claims about a whole run of calls. |
| hosts/rust/ | It has the small sender, the examples and the Rust tests. |

A module's tests are in the .tests file beside it, and NOTES.md has the rules that must always hold.
