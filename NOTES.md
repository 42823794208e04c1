# Notes

## Open questions about the spec
- **Where does a packet that's stamped in the past go in the order?** The spec says that such a stamp means now, so the packet is restamped with the time at which it's queued, and comes back with that stamp. It therefore leaves behind every packet with an earlier stamp, and at the end of the current slot. The other reading, that it keeps its old stamp and leaves at once, would let it overtake packets that have waited longer.
- **Can "never held more than one slot width" hold on a real clock?** Only up to the sender's own delay. A packet is due less than one width after its stamp, and the library asks to be woken exactly then. If the sender wakes or asks late, the packet leaves late, and isn't dropped.

## Rules that must always hold
1. No packet leaves before its stamp.
2. No packet is held more than one slot width after its stamp.
3. A packet that's stamped beyond the horizon is refused and counted, and never lands in a slot that wraps around to an earlier time.
4. Packets leave in order of stamp, and those with equal stamps in the order they were queued.
5. Every packet that was accepted leaves exactly once, with its bytes unchanged, even if the sender gives up on a wait.
6. Jumping over empty slots releases exactly what stepping through them would.
7. An idle pacer sleeps until its earliest occupied slot, and doesn't wake at every tick.
