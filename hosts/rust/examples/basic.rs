use std::time::{Duration, Instant};
use stet_pacer::stet::{block_on, BoxError};
use stet_pacer::{Pacer, Packet, SenderClock, SenderClockSleepUntil};

/// Counts nanoseconds from an instant, and sleeps by blocking the thread.
struct Clock(Instant);

impl SenderClock for Clock {
    fn now(&self) -> Result<i64, BoxError> {
        Ok(self.0.elapsed().as_nanos().try_into()?)
    }

    async fn sleep_until(&self, time: i64) -> Result<SenderClockSleepUntil, BoxError> {
        let wake = Duration::from_nanos(time.try_into()?);
        std::thread::sleep(wake.saturating_sub(self.0.elapsed()));
        Ok(SenderClockSleepUntil::Woke)
    }
}

fn main() -> Result<(), BoxError> {
    let clock = Clock(Instant::now());
    let mut pacer = Pacer::new(100_000, 50_000_000)?; // Slots of 100 us, and a horizon of 50 ms.
    let now = clock.now()?;
    for n in 0..3 {
        let stamp = now + i64::from(n) * 1_000_000;
        pacer.enqueue(&Packet { flow: 1, stamp, payload: vec![n] }, now)?;
    }

    while pacer.next_due()?.is_some() {
        for packet in block_on(pacer.next_batch(&clock))? {
            println!("sending {:?}", packet.payload);
        }
    }
    Ok(())
}
