# Notes

## Rules that must always hold
1. No packet leaves before its stamp.
2. A packet is due less than one slot width after its stamp, and the pacer asks to be woken then. A sender that wakes or asks late gets the packet late, and doesn't lose it.
3. A packet that's stamped beyond the horizon is refused and counted, and never lands in a slot that wraps around to an earlier time.
4. Packets leave in order of stamp, and those with equal stamps in the order they were queued, whatever their flows. A postponed packet counts as just queued.
5. Every packet that was accepted comes back exactly once, either released or withdrawn, with its flow and its bytes unchanged, even if the sender gives up on a wait or its clock returns an error or panics.
6. Jumping over empty slots releases exactly what stepping through them would.
7. An idle pacer sleeps until its earliest occupied slot, and doesn't wake at every tick, or for packets that were withdrawn. `SystemClock` only keeps a core busy for its stretch before a wake, and never returns before the time that was asked for.
8. The largest batch changes only where batches are split. No batch is larger, and one that isn't full leaves nothing due behind. What a full one leaves stays due, and isn't overtaken.
9. A stamp in the past is brought forward, so that it overtakes nothing, and the packet comes back with that stamp. A new packet's becomes `now`: with slots of 10, one that's stamped 39 and queued at 41 leaves at 50. A postponed packet's, if it's still before the latest slot end at or before `now`, becomes that slot end, even with a delay of zero. So it's due as soon as the slot that holds its old stamp plus the delay has ended.
10. A clock that goes back is waited for, since recovering could release packets early. An `enqueue`, a `release` or a `postpone` whose `now` is before an earlier call's fails, changes nothing and isn't counted as a refusal. So after one wrong reading that's an hour ahead, the pacer rejects new packets for that hour, and holds those that it has, even if they're overdue.
11. The totals of packets and payload bytes, for each flow and in all, always equal what's waiting.
12. A packet is refused for room exactly when, counting it, a total is over its limit. So while a byte total is over a limit that was lowered, even an empty packet is refused, though a limit of 0 bytes accepts those otherwise. Nothing that's waiting is dropped to make room, or because a limit was lowered.
13. A withdrawal hands back all of a flow's waiting packets at once, in the order they would have left. It changes neither the pacer's time, nor any other packet's due time or order.
14. A postponement adds its delay to the stamps of all of a flow's waiting packets, due or not, or else fails, says why and moves none. They keep their order, and other flows' packets keep their due times and their order. It changes no total and no count of refusals, and neither the limits nor the largest batch apply to it.
15. A call's time and the pacer's memory follow the packets concerned. Draining a backlog takes time roughly in proportion to it, however small the largest batch, and a withdrawal or a postponement in proportion to that flow's own packets, whatever else is waiting. That's on average over the calls, since one call may move all the slots that have ended, once each, or free a table's spare room in bulk. A flow with nothing waiting takes no memory, and beyond the empty wheel, memory stays roughly in proportion to the most that has waited at once.

## Other rules
- The horizon is counted from the `now` of each `enqueue` or `postpone`, even if the sender is behind with collecting. A stamp exactly at the horizon is accepted, and a horizon of 0 accepts only packets for now. A flow with no packets is never beyond it.
- The `now` of a refused `enqueue`, or of a postponement that fails at the horizon or finds no packets, still becomes the pacer's latest time.
- Times run from 0 to 2^62 ns, and a width or a horizon is at most 2^61 ns. A width is at least 1 ns. A stamp may be any 64-bit number, and a delay any that isn't negative.
- Only memory limits the number of slots and of flows, and, unless the sender sets a limit, the number of waiting packets and a payload's size. If the system refuses to allocate a wheel, that's an error from `Pacer::new`.
- The Rust sender reports each error from its clock, each reading that's out of range and each sleep that's cut off. The call can then be made again. If the reading just after a release fails or panics, the batch is still written, at the latest time that the clock gave. A withdrawal reads the clock first, and if that fails, withdraws nothing.
- In the Rust sender, a flow keeps its turn if a send is refused, a postponement fails, a withdrawal finds nothing or its gap changes. A new gap follows that turn. After any other withdrawal, the turn is the stamp of the first packet withdrawn, or the present if that has passed. A postponement adds its delay even to a turn that has passed, so an idle flow may not be held back.
- If the time that `run_until` is given has passed, it writes all that's due by now. If its last sleep, to the time that it was given, ends late, it needn't write what came due after that time.
- The demo's "held over a slot" counts delivered packets alone, and not one that's held for exactly a width.
