# Departure Time Pacer

A timing wheel that holds packets until their stamped departure times, so that a sender can spread
a flow evenly instead of sending it in bursts. It's written in Stet and called from Rust.

## Try it
Build the crate, and run the small sender in hosts/rust:

    stet build --lib rust pacer.stet -o dist/rust
    cargo run --release --manifest-path hosts/rust/Cargo.toml

It sends a second of video over a simulated link with a small buffer, at three paces:

    bursts: 400 delivered, 1600 dropped by the link, 0 refused, longest hold 0 us, 0 held over a slot
    paced: 2000 delivered, 0 dropped by the link, 0 refused, longest hold 90 us, 0 held over a slot
    too slow: 1374 delivered, 0 dropped by the link, 626 refused, longest hold 50 us, 0 held over a slot

Add `-- --real-time` to measure your own machine. That runs on its clock, with a stretch of 300 us
(see "Waking closely"). `test/hosts.sh` runs the sender's tests, and `slow/timing.sh` those that
need a quiet machine.

## Use it
Add `stet_pacer = { path = "dist/rust" }` to your dependencies. Times are in nanoseconds, on a
monotonic clock that you supply by implementing `SenderClock`. This borrows one of the two in
hosts/rust/src/clock.rs, and is also in hosts/rust/examples/basic.rs.

```rust
use sender::clock::SystemClock;
use stet_pacer::{stet, Pacer, Packet, SenderClock};

fn main() -> Result<(), stet::BoxError> {
    let clock = SystemClock::default();
    let mut pacer = Pacer::new(100_000, 50_000_000)?; // Slots of 100 us, and a horizon of 50 ms.
    let now = clock.now()?;
    for n in 0..3 {
        let stamp = now + i64::from(n) * 1_000_000;
        pacer.enqueue(&Packet { flow: 1, stamp, payload: vec![n] }, now)?;
    }

    while pacer.next_due()?.is_some() {
        for packet in stet::block_on(pacer.next_batch(&clock))? {
            println!("sending {:?}", packet.payload);
        }
    }
    Ok(())
}
```

| Call | What it does |
|-|-|
| `Pacer::new(slot_width, horizon)` | Makes a wheel with `horizon / slot_width` slots or so, of 24 bytes each, all allocated at once. |
| `enqueue(&packet, now)` | Queues a packet. A stamp in the past becomes `now`. One after `now + horizon` fails with `BeyondHorizon`. |
| `next_batch(&clock).await` | Sleeps until the earliest occupied slot ends, and returns all that's due. With nothing queued, it returns an empty batch at once. To queue a packet meanwhile, drop the future, which loses nothing. |
| `release(now)` | Returns all that's due, without waiting. |
| `set_largest_batch(Some(n))` | Has those two return only the first `n` packets of all that's due. The rest stay queued and due. `None` lifts the cap, and a new pacer has none. An `n` below 1 is rejected, and changes nothing. |
| `next_due()` | Says when the next batch is due, if anything is queued. For overdue packets, that's the time of the latest call. |
| `refused_count()` | Says how many packets were beyond the horizon. |

With a million packets waiting, queuing one took 0.2 to 0.5 us, and releasing one about 0.2 us. A
`next_batch` adds about 6 us for each batch, so with slots that narrow, call `release` instead.

**Under a limit from `stet::Limits::memory`, set a largest batch that fits in it.** A batch that's
too large to return is lost: the call fails with `AnswerLost`, and the pacer carries on without
those packets. In 1 MiB, 500 packets of 1,200 bytes fit. The pacer also needs room to gather the
due packets, which Stet allows in proportion to what it holds. That was enough in every trial whose
payloads had a byte or more. But a backlog of over 65,000 empty packets could exceed a limit of 1
MiB whatever the cap, which fails with `TooLarge` and loses the pacer.

## Waking closely
A packet is due less than a slot width after its stamp, but no library can promise to be woken then.
However late the wake is, that's added to the packet's hold.

`SystemClock::new(stretch)` spends processor time to wake closely. It sleeps until `stretch` before
each wake, and keeps a core busy from there. The default stretch is 0. This is what `slow/timing.sh`
measured on our machine, with slots of 100 us, for 2,000 packets stamped 431.7 us apart:

| Stretch | Median batch, after it was due | Held over a slot | Processor time |
|-|-|-|-|
| 0 | about 100 us | about 1,800 | 12% of a core |
| 300 us | about 10 us | about 350 | 62% of a core |

Some packets still go over, since one that's stamped early in its slot has almost no time to spare.
The demo's bursts are all stamped like that. If batches are less than a stretch apart, the core is
always busy.

## What's proved
These hold of the Stet library, for every input. For a packet that was stamped in the past, "its
stamp" is the time at which it was queued.
- No packet is released before its stamp.
- A batch is never over the cap. One that isn't full leaves behind nothing that's due, and so no
  packet that's a slot width or more past its stamp. Without a cap, no batch is full.
- `next_batch` only asks to sleep until the earliest occupied slot ends, which is less than a width
  after the stamp of any packet that's waiting. The exception is a clock that went back, where it
  sleeps until the time that an earlier call gave. Apart from that, it never sleeps while a full
  batch has left packets due. It takes turns to read the clock and to sleep, so it never polls.
- A packet is refused and counted exactly when it's stamped beyond the horizon, provided that `now`
  hasn't gone back. The horizon stops at the last slot that ends by 2^62 ns (146 years), so every
  accepted packet comes due. No packet is ever in a slot that stands for another time.
- Over any run of calls, however the cap is set or changed, packets leave in order of stamp, and
  those with equal stamps in the order they were queued.
- Each accepted packet stays queued until it's released, once, with its bytes unchanged. When
  `next_due` has nothing, all of them have been released.
- If a sleep is canceled, `next_batch` fails and changes nothing.
- Jumping over empty slots releases the same packets, and leaves the same wheel, as stepping
  through them one at a time.
- `enqueue`, `release` and `next_due` always end. That `next_batch` does is only tested.
- Those four calls and `set_largest_batch` never panic, short of 2^63 refusals or a panic in the
  sender's clock.

## Where the proofs stop
- They end where a call returns its batch, and say nothing of the Rust code that receives it.
- Times are those that the sender gives. How promptly it asks, and whether its clock wakes on time
  or at all, is up to the sender.
- They assume the claims of Stet's own sort, deque and bit set.
- They assume that memory doesn't run out, which can lose a batch or the whole pacer.
- The ranges of widths, horizons, times and caps are checked on every call.

## What's only tested
The tests for these are in hosts/rust/tests.
- The crate's passing of values to and from Rust, with up to a million packets waiting (load.rs).
- That draining a million overdue packets in tens takes under 10 seconds (load.rs), and that capped
  batches come out under a memory limit (memory_limit.rs).
- That dropping a wait loses nothing, whether it's before the first poll, during a sleep, after an
  early wake, or once the sleep is over (dropped_waits.rs).
- That an error from the clock, or a time that's out of range, loses nothing, at whichever reading
  or sleep of a run it comes (clock_faults.rs).
- All of the Rust sender, its clocks and its link. On 2,000 generated runs, half of them with caps,
  it's compared with a plain list, for refusals, order, loss, sleeps and the exact time of each
  write. Further runs add the clock's errors, panics and times out of range, early wakes and dropped
  calls, which mustn't delay any write, and then lateness, which may only delay them (generated.rs).
- On the machine's real clock, that packets all leave, in order, and never early, and that a long
  wait is spent asleep. `slow/timing.sh` checks that a stretch at least halves the median lateness
  (real_clock.rs). Nothing bounds the longest hold there.
