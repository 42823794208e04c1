//! The two clocks that a sender can run on. Both count nanoseconds from when they were made.
use std::sync::atomic::{AtomicI64, AtomicUsize, Ordering::Relaxed};
use std::time::{Duration, Instant};
use stet_pacer::{stet::BoxError, SenderClock, SenderClockSleepUntil, LAST_TIME};

/// A clock that only moves when it's slept on, and then wakes exactly on time.
#[derive(Default)]
pub struct SimulatedClock {
    time: AtomicI64,
    sleeps: AtomicUsize,
}

impl SimulatedClock {
    pub fn sleeps(&self) -> usize {
        self.sleeps.load(Relaxed)
    }
}

impl SenderClock for SimulatedClock {
    fn now(&self) -> Result<i64, BoxError> {
        Ok(self.time.load(Relaxed))
    }

    async fn sleep_until(&self, time: i64) -> Result<SenderClockSleepUntil, BoxError> {
        self.time.fetch_max(time, Relaxed);
        self.sleeps.fetch_add(1, Relaxed);
        Ok(SenderClockSleepUntil::Woke)
    }
}

/// The machine's monotonic clock. Sleeping blocks the thread, which suits a sender that has one to
/// itself. On an executor with other tasks, await that executor's timer instead.
pub struct SystemClock {
    start: Instant,
    stretch: Duration,
}

impl SystemClock {
    /// Returns a clock that keeps a core busy for the last `stretch` of each wait. That wakes it
    /// closely, unless the machine oversleeps by more than the stretch. The default has none.
    pub fn new(stretch: Duration) -> Self {
        SystemClock { start: Instant::now(), stretch }
    }
}

impl Default for SystemClock {
    fn default() -> Self {
        SystemClock::new(Duration::ZERO)
    }
}

impl SenderClock for SystemClock {
    fn now(&self) -> Result<i64, BoxError> {
        Ok(self.start.elapsed().as_nanos().try_into()?)
    }

    async fn sleep_until(&self, time: i64) -> Result<SenderClockSleepUntil, BoxError> {
        let wake = Duration::from_nanos(time.try_into()?);
        let stretch_start = wake.saturating_sub(self.stretch);
        std::thread::sleep(stretch_start.saturating_sub(self.start.elapsed()));
        while self.start.elapsed() < wake {
            std::hint::spin_loop();
        }
        Ok(SenderClockSleepUntil::Woke)
    }
}

/// Reads a clock. A time that the pacer would reject is an error here too.
pub(crate) fn read_time(clock: &impl SenderClock) -> Result<i64, BoxError> {
    let now = clock.now()?;
    if !(0..=LAST_TIME).contains(&now) {
        return Err(format!("the clock read {now} ns, which is out of range").into());
    }
    Ok(now)
}

/// Passes calls on to another clock, and remembers the latest time that it gave.
pub(crate) struct WatchedClock<'a, C> {
    clock: &'a C,
    latest: AtomicI64,
}

impl<'a, C> WatchedClock<'a, C> {
    pub fn new(clock: &'a C) -> Self {
        WatchedClock { clock, latest: AtomicI64::new(0) }
    }

    pub fn latest(&self) -> i64 {
        self.latest.load(Relaxed)
    }
}

impl<C: SenderClock> SenderClock for WatchedClock<'_, C> {
    fn now(&self) -> Result<i64, BoxError> {
        let now = read_time(self.clock)?;
        self.latest.fetch_max(now, Relaxed);
        Ok(now)
    }

    async fn sleep_until(&self, time: i64) -> Result<SenderClockSleepUntil, BoxError> {
        self.clock.sleep_until(time).await
    }
}
