//! What several of the test files share.
#![allow(dead_code)] // Each of them is a crate of its own, and uses only a part of this.
use sender::{link::Link, Flow, Sender, Sent};
use std::cell::{Cell, RefCell};
use std::collections::VecDeque;
use std::ffi::{c_int, c_long};
use std::future::{poll_fn, Future};
use std::panic::{catch_unwind, resume_unwind, AssertUnwindSafe};
use std::pin::Pin;
use std::rc::Rc;
use std::task::{Context, Poll, Waker};
use std::time::Duration;
use stet_pacer::{stet::BoxError, Pacer, Packet, SenderClock, SenderClockSleepUntil};

/// What happens at one reading of a `ScriptedClock`.
#[derive(Clone, Copy, Debug)]
pub enum Reading {
    Works,
    Fails,
    Panics,
    /// It gives this time, just once, whatever the real one is.
    Misreads(i64),
    /// The clock first moves by this much, which may be negative.
    MovesBy(i64),
}

/// How one sleep on a `ScriptedClock` goes.
#[derive(Clone, Copy, Debug)]
pub enum Sleep {
    /// It ends at once, with the clock this long after the time that was asked for.
    EndsLateBy(i64),
    /// It's pending until the test calls `wake_at`.
    Waits,
    /// It ends at once, with this answer, and no time passes.
    Answers(SenderClockSleepUntil),
    /// The time that was asked for comes, and then it returns an error.
    Fails,
    /// It panics, and no time passes.
    Panics,
}

/// A simulated clock that follows a script, and works perfectly once that runs out. A clone is the
/// same clock, so a test can work it while a call has the sender.
#[derive(Clone, Default)]
pub struct ScriptedClock {
    pub time: Rc<Cell<i64>>,
    pub readings: Rc<RefCell<VecDeque<Reading>>>,
    pub sleeps: Rc<RefCell<VecDeque<Sleep>>>,
    /// The time that each sleep so far has asked for.
    pub asked: Rc<RefCell<Vec<i64>>>,
    is_woken: Rc<Cell<bool>>,
    sleeper: Rc<Cell<Option<Waker>>>,
}

impl ScriptedClock {
    /// Sets the time, and ends the sleep that's pending.
    pub fn wake_at(&self, time: i64) {
        self.time.set(time);
        self.is_woken.set(true);
        self.sleeper.take().expect("a sleep should be pending").wake();
    }

    async fn wait_to_be_woken(&self) {
        self.is_woken.set(false);
        poll_fn(|context| {
            if self.is_woken.get() {
                return Poll::Ready(());
            }
            self.sleeper.set(Some(context.waker().clone()));
            Poll::Pending
        })
        .await
    }
}

impl SenderClock for ScriptedClock {
    fn now(&self) -> Result<i64, BoxError> {
        match self.readings.borrow_mut().pop_front().unwrap_or(Reading::Works) {
            Reading::Works => {}
            Reading::Fails => return Err("the clock can't be read".into()),
            Reading::Panics => resume_unwind(Box::new(ClockPanic)),
            Reading::Misreads(time) => return Ok(time),
            Reading::MovesBy(change) => self.time.set(self.time.get() + change),
        }
        Ok(self.time.get())
    }

    async fn sleep_until(&self, time: i64) -> Result<SenderClockSleepUntil, BoxError> {
        self.asked.borrow_mut().push(time);
        let sleep = self.sleeps.borrow_mut().pop_front();
        match sleep.unwrap_or(Sleep::EndsLateBy(0)) {
            Sleep::EndsLateBy(delay) => self.time.set(self.time.get().max(time + delay)),
            Sleep::Waits => self.wait_to_be_woken().await,
            Sleep::Answers(answer) => return Ok(answer),
            Sleep::Fails => {
                self.time.set(self.time.get().max(time));
                return Err("the timer broke".into());
            }
            Sleep::Panics => resume_unwind(Box::new(ClockPanic)),
        }
        Ok(SenderClockSleepUntil::Woke)
    }
}

/// What a `ScriptedClock` panics with. It does so by `resume_unwind`, which prints nothing.
struct ClockPanic;

/// Returns none if the clock panics during `call`. Any other panic fails the test.
pub fn unless_clock_panics<T>(call: impl FnOnce() -> T) -> Option<T> {
    match catch_unwind(AssertUnwindSafe(call)) {
        Ok(result) => Some(result),
        Err(panic) if panic.is::<ClockPanic>() => None,
        Err(panic) => resume_unwind(panic),
    }
}

pub fn poll_once<T>(future: Pin<&mut impl Future<Output = T>>) -> Poll<T> {
    future.poll(&mut Context::from_waker(Waker::noop()))
}

pub fn packet(flow: u64, stamp: i64, payload: &[u8]) -> Packet {
    Packet { flow, stamp, payload: payload.to_vec() }
}

/// Where packets wait when a test makes its call. They're queued at 0, with stamps up to `span`.
#[derive(Clone, Copy, Debug, PartialEq)]
pub enum Place {
    Ahead,
    /// They're overdue, and this is the first call since.
    Overdue,
    /// They were already overdue at an earlier call.
    OverdueBefore,
    /// They're overdue, and a full batch of one has left them behind.
    LeftBehind,
    /// They're so overdue that postponing them by the span gives them all the same stamp.
    LongOverdue,
}

impl Place {
    /// Returns the time of the call.
    pub fn now(self, span: i64) -> i64 {
        match self {
            Place::Ahead => 0,
            Place::Overdue | Place::OverdueBefore | Place::LeftBehind => span,
            Place::LongOverdue => 3 * span,
        }
    }

    /// Makes any earlier call that this place needs, and returns the time of the test's own.
    pub fn arrange(self, pacer: &mut Pacer, span: i64) -> i64 {
        let now = self.now(span);
        if self == Place::OverdueBefore {
            pacer.enqueue(&packet(u64::MAX, now, &[]), now).unwrap();
        } else if self == Place::LeftBehind {
            pacer.set_largest_batch(Some(1)).unwrap();
            assert_eq!(pacer.release(now).unwrap().len(), 1);
        }
        now
    }
}

/// Returns a sender whose link takes no time and drops nothing.
pub fn sender<C: Default>(slot_width: i64, horizon: i64) -> Sender<C> {
    Sender {
        pacer: Pacer::new(slot_width, horizon).unwrap(),
        clock: C::default(),
        link: Link::new(0, 1),
    }
}

pub fn send_all(sender: &mut Sender<impl SenderClock>, flow: &mut Flow, names: &str) -> Vec<Sent> {
    names.bytes().map(|name| sender.send(flow, vec![name]).unwrap()).collect()
}

/// Returns each delivered packet's name and the time of its write, as in "a@10 b@20".
pub fn writes(link: &Link) -> String {
    let writes =
        link.delivered.iter().map(|(time, packet)| format!("{}@{time}", packet.payload[0] as char));
    writes.collect::<Vec<_>>().join(" ")
}

/// Returns how long this thread has spent on a core. A busy machine hardly adds to that.
pub fn processor_time() -> Duration {
    const CLOCK_THREAD_CPUTIME_ID: c_int = if cfg!(target_os = "macos") { 16 } else { 3 };
    extern "C" {
        fn clock_gettime(clock: c_int, time: &mut [c_long; 2]) -> c_int;
    }

    let mut time = [0; 2];
    // SAFETY: A timespec is two longs, which are its seconds and its nanoseconds.
    assert_eq!(unsafe { clock_gettime(CLOCK_THREAD_CPUTIME_ID, &mut time) }, 0);
    Duration::new(time[0] as u64, time[1] as u32)
}

/// Gives `run` a function that fails once it has taken that much processor time, so a slow one ends
/// early. Prints and returns the time that it took.
pub fn within_seconds(seconds: u64, name: &str, run: impl FnOnce(&dyn Fn())) -> Duration {
    let (start, limit) = (processor_time(), Duration::from_secs(seconds));
    let check_time = || assert!(processor_time() - start < limit, "{name} took {limit:?}");
    run(&check_time);
    check_time();
    let time = processor_time() - start;
    println!("{name}: {time:?}");
    time
}
