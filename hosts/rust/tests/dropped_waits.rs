//! Drops a wait at each point where it can be pending, in the pacer and in the sender.
mod common;

use common::{packet, poll_once, send_all, sender, writes, ScriptedClock, Sleep};
use sender::Flow;
use std::future::Future;
use std::pin::pin;
use std::sync::atomic::{AtomicUsize, Ordering::Relaxed};
use std::sync::Arc;
use std::task::{Context, Poll, Wake, Waker};
use stet_pacer::{stet::block_on, Pacer};

/// Returns a pacer whose first batch is due at 500, and a clock whose next sleeps are pending.
fn pacer_and_clock(pending_sleeps: usize) -> (Pacer, ScriptedClock) {
    let (mut pacer, clock) = (Pacer::new(10, 1000).unwrap(), ScriptedClock::default());
    for packet in [packet(1, 495, b"a"), packet(1, 495, b"b"), packet(1, 700, b"c")] {
        pacer.enqueue(&packet, 0).unwrap();
    }
    clock.sleeps.borrow_mut().extend(vec![Sleep::Waits; pending_sleeps]);
    (pacer, clock)
}

/// Checks that the pacer is just as `pacer_and_clock` made it.
fn assert_untouched(mut pacer: Pacer) {
    assert_eq!(pacer.next_due().unwrap(), Some(500));
    pacer.enqueue(&packet(1, 495, b"x"), 0).expect("its time should still be 0");
    assert_eq!(pacer.release(499).unwrap(), []);
    assert_eq!(
        pacer.release(500).unwrap(),
        [packet(1, 495, b"a"), packet(1, 495, b"b"), packet(1, 495, b"x")]
    );
    assert_eq!(pacer.release(2000).unwrap(), [packet(1, 700, b"c")]);
}

#[test]
fn a_wait_that_was_never_polled_changes_nothing() {
    let (mut pacer, clock) = pacer_and_clock(0);
    clock.time.set(500);
    drop(pacer.next_batch(&clock));
    assert_untouched(pacer);
}

#[test]
fn a_wait_that_is_dropped_after_waking_early_changes_nothing() {
    for early_wakes in [&[499][..], &[0], &[100, 495, 499]] {
        let (mut pacer, clock) = pacer_and_clock(early_wakes.len() + 1);
        {
            let mut wait = pin!(pacer.next_batch(&clock));
            assert!(poll_once(wait.as_mut()).is_pending());
            for &time in early_wakes {
                clock.wake_at(time);
                assert!(poll_once(wait.as_mut()).is_pending());
            }
        }
        assert_eq!(*clock.asked.borrow(), vec![500; early_wakes.len() + 1]);
        assert_untouched(pacer);
    }
}

// Dropping a call runs the rest of it. If that saw its sleep as finished, it would take a batch
// that nobody receives.
#[test]
fn a_wait_that_is_dropped_once_its_sleep_is_over_changes_nothing() {
    for wakes_early_first in [false, true] {
        for time in [499, 500, 700] {
            let (mut pacer, clock) = pacer_and_clock(2);
            {
                let mut wait = pin!(pacer.next_batch(&clock));
                assert!(poll_once(wait.as_mut()).is_pending());
                if wakes_early_first {
                    clock.wake_at(300);
                    assert!(poll_once(wait.as_mut()).is_pending());
                }
                clock.wake_at(time);
            }
            assert_untouched(pacer);
        }
    }
}

#[derive(Default)]
struct WakeCount(AtomicUsize);

impl Wake for WakeCount {
    fn wake(self: Arc<Self>) {
        self.0.fetch_add(1, Relaxed);
    }
}

// So there's no later point, with the batch already taken, at which the wait could be dropped.
#[test]
fn a_wait_is_woken_only_by_its_clock_and_then_ends_in_one_poll() {
    let (mut pacer, clock) = pacer_and_clock(1);
    let wakes = Arc::new(WakeCount::default());
    let waker = Waker::from(wakes.clone());
    let mut wait = pin!(pacer.next_batch(&clock));
    let mut poll = || wait.as_mut().poll(&mut Context::from_waker(&waker)).map(Result::unwrap);

    assert_eq!([poll(), poll(), poll()], [Poll::Pending, Poll::Pending, Poll::Pending]);
    assert_eq!((wakes.0.load(Relaxed), clock.asked.take()), (0, vec![500]));

    clock.wake_at(500);
    assert_eq!(wakes.0.load(Relaxed), 1);
    assert_eq!(poll(), Poll::Ready(vec![packet(1, 495, b"a"), packet(1, 495, b"b")]));
}

#[test]
fn a_flush_can_be_dropped_before_or_after_any_wake() {
    let wakes = [99, 100, 150, 200, 300];
    for steps in 0..wakes.len() * 2 {
        let mut sender = sender::<ScriptedClock>(10, 1000);
        send_all(&mut sender, &mut Flow::new(1, 100), "abcd");
        sender.clock.sleeps.borrow_mut().extend(wakes.map(|_| Sleep::Waits));

        let clock = sender.clock.clone();
        {
            let mut flush = pin!(sender.flush());
            for step in 0..=steps {
                match step % 2 {
                    0 => assert!(poll_once(flush.as_mut()).is_pending()),
                    _ => clock.wake_at(wakes[step / 2]),
                }
            }
        }

        clock.sleeps.take();
        block_on(sender.flush()).unwrap();
        assert_eq!(writes(&sender.link), "a@0 b@100 c@200 d@300", "after step {steps}");
    }
}
