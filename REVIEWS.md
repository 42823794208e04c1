# Reviews

## 2027-01-07, of 06501e6
I found one bug, which is in speed, and no wrong answer.

### Bug: postponing every flow after a hold-up takes minutes
- **Input.** Make `Pacer::new(100_000, 1_000_000_000)`. At time 0, queue 4 packets of 100 bytes for
  each of 100,000 flows, with packet `k` of flow `f` stamped `k * 100_000_000 + f * 1000`, counting
  both from 0. The sender is held up for 400 ms, and calls `postpone(f, 400_000_000, 400_000_000)`
  once for each flow.
- **Right answer.** It should take about a second at most. A hold-up is what the ticket wants
  postponing for, and it makes every busy flow overdue at once. README.md gives costs for up to a
  million flows. Releasing, restamping and queuing these packets by hand gave the same result in
  0.3 s.
- **What it did.** It took 171 s, though the stamps and order were right. With the same shape, 50,000
  flows took 43 s, and 10,000 took 1.3 s. Even that is longer than the hold-up, so on a real clock
  the packets would be overdue again. README.md admits to 20 s for 10,000 flows with a larger backlog.

### For the owner to decide
README.md or NOTES.md names each of these gaps. I tried them, and each could hurt a user.
- **Under a memory limit, a postponement can lose the whole pacer.** Make
  `Pacer::new(1000, 262_145_000)`. At time 0, queue 262,145 empty packets for flow 1, stamped 1000,
  2000 and so on. At 262,145,000, queue one byte for flow 3, and then, under a limit of 1 MiB,
  postpone flow 1 by 262,145,000. It fails with `TooLarge`, and the handle is closed, with every
  flow's packets. Rule 16 says that a failure moves none, and README.md reports no failure, from
  trials of up to 140,000 packets. I saw none with payloads of a byte or more, up to a million.
- **Under a memory limit, a large batch or withdrawal is lost.** With 10,000 packets of 1,200 bytes
  and a limit of 1 MiB, `withdraw` and an uncapped `release` each fail with `AnswerLost`, and leave
  nothing waiting. I couldn't reproduce README.md's `TooLarge` for a capped release of empty packets.
- **Postponing a new or idle flow may not hold it back.** At time 1000, with slots of 10, call
  `Sender::postpone` on a new flow with a delay of 50, and send a packet. It's written at 1000. A
  reader of the ticket's "even if nothing was waiting" could expect 1050. NOTES.md asks about this.
- **One wrong reading stops the pacer.** After one `enqueue` whose `now` is an hour ahead, `enqueue`
  and `release` at the true time fail with `ClockWentBack`, even with a packet overdue (rule 10).

### What I tried
All of it was from Rust, against the built crate.
- 1.8 million random calls, compared with a plain sorted list. They had widths from 1 ns to 2^61,
  horizons from 0, times up to 2^62, extreme stamps and flow numbers, ties, caps, limits, withdrawals,
  and delays that ended at the horizon or just past it. All agreed.
- Waits that were dropped at each poll, after early wakes on a busy machine, on another thread and
  during a panic, and 5,000 pacers waiting at once. No packet was lost. Half a million each of dropped
  waits, clock errors and clock panics leaked no memory.
- A million flows numbered in steps of 2^16, 2^32 and 2^44, a wheel of 100 million slots, and a
  payload of over 4 GiB. None was wrong or slow.
- About 5,000 calls under a limit of 1 MiB, with backlogs of different sizes and shapes.
- The demo and README.md's three examples, which print what it says.
