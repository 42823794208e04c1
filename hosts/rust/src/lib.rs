//! A small sender, which paces packets onto a simulated link. Times are in nanoseconds.
pub mod clock;
pub mod link;

use clock::{read_time, WatchedClock};
use link::Link;
use std::panic::{catch_unwind, resume_unwind, AssertUnwindSafe};
use stet_pacer::stet::{BoxError, Error};
use stet_pacer::{Pacer, PacerEnqueueFailure, Packet, SenderClock, SenderClockSleepUntil};

/// A stream of packets that are stamped `gap` apart. The pacer knows it by its number.
pub struct Flow {
    number: u64,
    gap: i64,
    next_stamp: i64,
}

impl Flow {
    pub fn new(number: u64, gap: i64) -> Flow {
        Flow { number, gap, next_stamp: 0 }
    }

    /// Changes the gap. The next packet keeps its turn, and the new gap follows it.
    pub fn set_gap(&mut self, gap: i64) {
        self.gap = gap;
    }
}

/// What became of a packet that was sent: it was queued, or else refused for one of three reasons.
#[derive(Clone, Copy, Debug, PartialEq)]
pub enum Sent {
    Queued,
    BeyondHorizon,
    FlowFull,
    PacerFull,
}

/// An error or a panic from the clock loses no packet that was queued, so the call can be made
/// again.
pub struct Sender<C> {
    pub pacer: Pacer,
    pub clock: C,
    pub link: Link,
}

impl<C: SenderClock> Sender<C> {
    /// Queues a flow's next packet. If it's refused, the flow keeps that turn for another packet.
    pub fn send(&mut self, flow: &mut Flow, payload: Vec<u8>) -> Result<Sent, BoxError> {
        // A flow that has been idle starts again from now, so it can't save up a burst.
        let now = read_time(&self.clock)?;
        let stamp = flow.next_stamp.max(now);
        match self.pacer.enqueue(&Packet { flow: flow.number, stamp, payload }, now) {
            Ok(()) => {
                // The largest stamp is beyond every horizon, as any that's larger would be.
                flow.next_stamp = stamp.saturating_add(flow.gap);
                Ok(Sent::Queued)
            }
            Err(Error::Failed(PacerEnqueueFailure::BeyondHorizon(_))) => Ok(Sent::BeyondHorizon),
            Err(Error::Failed(PacerEnqueueFailure::FlowFull(_))) => Ok(Sent::FlowFull),
            Err(Error::Failed(PacerEnqueueFailure::PacerFull(_))) => Ok(Sent::PacerFull),
            Err(error) => Err(error.into()),
        }
    }

    /// Takes back all of a flow's waiting packets, in the order they would have left. The flow's
    /// next turn becomes the first one's stamp, or the present if that has passed.
    pub fn withdraw(&mut self, flow: &mut Flow) -> Result<Vec<Packet>, BoxError> {
        // This comes first, so that a fault can't lose the packets.
        let now = read_time(&self.clock)?;
        let packets = self.pacer.withdraw(flow.number)?;
        if let Some(first) = packets.first() {
            flow.next_stamp = first.stamp.max(now);
        }
        Ok(packets)
    }

    /// Puts off a flow's waiting packets and its next turn by `delay`, and returns how many packets
    /// there were. If it fails, it moves neither.
    pub fn postpone(&mut self, flow: &mut Flow, delay: i64) -> Result<i64, BoxError> {
        let now = read_time(&self.clock)?;
        let count = self.pacer.postpone(flow.number, delay, now)?;

        // As with a stamp, the delay is added even to a turn that has passed, which keeps the pace.
        // The largest stamp is beyond every horizon, as any that's larger would be.
        flow.next_stamp = flow.next_stamp.saturating_add(delay);
        Ok(count)
    }

    /// Writes each batch that's due by `time`, and returns at that time. If that has passed, it
    /// writes what's due by now.
    pub async fn run_until(&mut self, time: i64) -> Result<(), BoxError> {
        // The pacer gives an overdue batch the time of its latest call, which may be after `time`.
        let time = time.max(read_time(&self.clock)?);
        while self.pacer.next_due()?.is_some_and(|due| due <= time) {
            self.write_next_due().await?;
        }
        while read_time(&self.clock)? < time {
            // Sleeping again would spin, on a clock that cancels every sleep as it shuts down.
            let answer = self.clock.sleep_until(time).await?;
            if answer != SenderClockSleepUntil::Woke {
                return Err(format!("the sleep was cut off: {}", answer.as_ref()).into());
            }
        }
        Ok(())
    }

    /// Writes batches until nothing is queued.
    pub async fn flush(&mut self) -> Result<(), BoxError> {
        while self.pacer.next_due()?.is_some() {
            self.write_next_due().await?;
        }
        Ok(())
    }

    /// Waits until a batch is due, and writes all that's due by then, however it's split.
    async fn write_next_due(&mut self) -> Result<(), BoxError> {
        let clock = WatchedClock::new(&self.clock);
        let mut batch = self.pacer.next_batch(&clock).await?;
        let woke = clock.latest();
        while !batch.is_empty() {
            // The pacer no longer has these packets, so nothing may return, await or unwind until
            // they're written. If this reading fails, they're written at the latest that worked.
            let reading = catch_unwind(AssertUnwindSafe(|| clock.now()));
            for packet in batch {
                self.link.write(packet, clock.latest());
            }
            reading.unwrap_or_else(|panic| resume_unwind(panic))?;

            // Asking for the same time again gives just what a full batch held back.
            batch = self.pacer.release(woke)?;
        }
        Ok(())
    }
}
