# Notes

## Open questions about the spec
None.

## Rules that must always hold
1. No packet leaves before its stamp.
2. A packet is due less than one slot width after its stamp, and the pacer asks to be woken then. No library can promise a wake, so a sender that wakes or asks late gets the packet late, and doesn't lose it. The sender may spend processor time to be woken closely.
3. A packet that's stamped beyond the horizon is refused and counted, and never lands in a slot that wraps around to an earlier time.
4. Packets leave in order of stamp, and those with equal stamps in the order they were queued. A postponed packet counts as just queued. Flows affect neither that order nor when a packet is due.
5. Every packet that was accepted comes back exactly once, either released or withdrawn, with its flow and its bytes unchanged, even if the sender gives up on a wait or its clock returns an error or panics.
6. Jumping over empty slots releases exactly what stepping through them would.
7. An idle pacer sleeps until its earliest occupied slot, and doesn't wake at every tick, or for packets that were withdrawn. `SystemClock` only keeps a core busy for its stretch before a wake, and never returns before the time that was asked for.
8. A sender can cap its batches, which changes only where they're split, so rules 1, 4 and 5 still hold. A batch is never over the cap, and one that isn't full leaves nothing due behind. What a full one leaves stays due, and isn't overtaken. Draining a backlog takes time roughly in proportion to it, however small the cap.
9. A newly queued packet's stamp in the past becomes `now`, and the packet comes back with that stamp. It overtakes nothing, and waits for that slot's end: with slots of 10, a packet stamped 39 and queued at 41 leaves at 50.
10. A clock that goes back is waited for, since recovering could release packets early. So after one wrong reading that's an hour ahead, the pacer rejects new packets for that hour, and holds those that it has, even if they're overdue.
11. The totals of packets and payload bytes, for each flow and in all, always equal what's waiting. A packet counts until it's handed back. A flow with nothing waiting takes no memory. Beyond the empty wheel, memory stays roughly in proportion to the most that has waited at once, however many packets have been released, withdrawn or postponed, so the limits bound it.
12. A packet is refused for room exactly when, counting it, a total is over its limit. Nothing that's waiting is dropped to make room, or because a limit was lowered.
13. A withdrawal hands back all of a flow's waiting packets at once, in the order they would have left. It leaves every other packet's due time and order as they were, and the pacer's time too.
14. A withdrawal or a postponement takes time roughly in proportion to that flow's own packets, on average over the calls, whatever else is waiting, and whether or not it's overdue or has the same stamps.
15. A postponement adds its delay to the stamp of each of a flow's waiting packets, due or not, and a stamp that's still before the latest slot end, at or before `now`, becomes that slot end. So a postponed packet is due as soon as the slot that holds its old stamp plus the delay has ended. It's never lost or repeated, and none leaves before its new stamp. They keep their order among themselves, and other flows' packets keep their due times and their order.
16. A postponement moves all of a flow's packets, or else fails, says why and moves none. One that fails at the horizon isn't counted as a refusal. The totals stay as they are, and neither the limits nor the largest batch apply to it.

## Other rules
- Slots end at the multiples of the slot width, counted from the clock's zero. A packet is due at the first of those that isn't before its stamp.
- The first call to see that a slot has ended moves it out of the wheel, even if that's a postponement of another flow. It takes a step for each occupied slot, whatever that holds, and each slot is only moved once.
- The room that packets and flows took is freed in bulk, once three quarters of the most that a table has held have gone, and a small table is left as it is. The one release, withdrawal or postponement that does it takes time in proportion to that table, so rule 14 holds on average over the calls.
- The horizon is counted from the `now` of each `enqueue` or `postpone`, even if the sender is behind with collecting. A stamp exactly at the horizon is accepted, and a horizon of 0 accepts only packets for now.
- An `enqueue`, a `release` or a `postpone` whose `now` is before an earlier call's fails with `ClockWentBack`. It changes nothing, and isn't counted as a refusal. Any other refused `enqueue` is counted under its one reason, and its `now` becomes the latest that the pacer has seen.
- A delay may be any 64-bit number that isn't negative. A negative one is rejected, and changes nothing. Unless that happens or the clock went back, a postponement's `now` becomes the latest that the pacer has seen, even if it fails or the flow has no packets. A flow with none is never beyond the horizon.
- A delay of zero still puts the flow behind other flows' packets with the same stamps, and brings its overdue stamps up to the latest slot end. Packets that were due stay due.
- While a byte total is over a limit that was lowered, even an empty packet is refused. A limit of 0 bytes accepts empty packets otherwise.
- Times run from 0 to 2^62 ns (146 years), and a width or a horizon is at most 2^61 ns. A width is at least 1 ns. A stamp may be any 64-bit number. The horizon stops at the last slot that ends by 2^62, so a packet for a later slot is refused and counted.
- Only memory limits the number of slots and of flows, and, unless the sender sets a limit, the number of waiting packets and a payload's size. If the system refuses to allocate a wheel, that's an error from `Pacer::new`.
- The Rust sender reports each error from its clock, each reading that's out of range and each sleep that's cut off. The call can then be made again. If the reading just after a release fails or panics, the batch is still written, at the latest time that the clock gave.
- A send that the Rust sender refuses says why, and the flow keeps its turn. After a withdrawal, the flow's turn is the stamp of the first packet withdrawn, or the present if that has passed, and it stays if none was. A withdrawal reads the clock first, and if that fails, withdraws nothing. After a change of gap, the next packet keeps its turn, and the new gap follows it.
- When the Rust sender postpones a flow, the flow's turn is put off by the same delay, even if nothing was waiting. The delay is added even to a turn that has passed, so an idle flow may not be held back. If the postponement fails, the turn stays.
- If the time that `run_until` is given has passed, it writes all that's due by now. At each wake for a batch, even a late one, `run_until` and `flush` write all that's due, in as many batches as the cap calls for. But if `run_until`'s last sleep, to the time that it was given, ends late, it needn't write what came due after that time.
- The demo's "held over a slot" counts delivered packets alone, and not one that's held for exactly a width.
