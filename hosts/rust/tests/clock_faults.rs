//! Tests the sender on a clock that goes wrong partway through a run.
mod common;

use common::{send_all, sender, unless_clock_panics, writes, Reading, ScriptedClock, Sleep};
use sender::{Flow, Sender};
use stet_pacer::stet::block_on;
use stet_pacer::SenderClockSleepUntil::{Canceled, Malformed, TimedOut};

fn three_queued() -> Sender<ScriptedClock> {
    let mut sender = sender(10, 1000);
    send_all(&mut sender, &mut Flow::new(1, 100), "abc");
    sender
}

/// Lets the next `good` readings work, and makes the one after them `fault`.
fn fail_reading_after(clock: &ScriptedClock, good: usize, fault: Reading) {
    clock.readings.borrow_mut().extend(vec![Reading::Works; good]);
    clock.readings.borrow_mut().push_back(fault);
}

// The second reading comes when the first batch has left the pacer, and isn't yet on the link.
#[test]
fn a_batch_is_written_even_if_the_reading_after_it_fails() {
    let mut sender = three_queued();
    fail_reading_after(&sender.clock, 1, Reading::Fails);
    assert_eq!(block_on(sender.flush()).unwrap_err().to_string(), "the clock can't be read");
    block_on(sender.flush()).unwrap();
    assert_eq!(writes(&sender.link), "a@0 b@100 c@200");
}

#[test]
fn a_batch_is_written_even_if_the_reading_after_it_panics() {
    let mut sender = three_queued();
    fail_reading_after(&sender.clock, 1, Reading::Panics);
    assert!(unless_clock_panics(|| block_on(sender.flush())).is_none());
    block_on(sender.flush()).unwrap();
    assert_eq!(writes(&sender.link), "a@0 b@100 c@200");
}

#[test]
fn a_reading_out_of_range_after_a_release_is_reported_and_does_not_jam_the_link() {
    let mut sender = three_queued();
    fail_reading_after(&sender.clock, 1, Reading::Misreads(i64::MAX));
    let outcome = block_on(sender.flush());
    block_on(sender.flush()).unwrap();
    assert_eq!(writes(&sender.link), "a@0 b@100 c@200");
    assert!(outcome.is_err());
}

#[test]
fn whichever_reading_fails_it_is_reported_and_nothing_is_lost() {
    let faults = [Reading::Fails, Reading::Misreads(-1), Reading::Misreads((1 << 62) + 1)];
    for (fault, is_flush) in faults.into_iter().flat_map(|fault| [(fault, true), (fault, false)]) {
        let run = |sender: &mut Sender<ScriptedClock>| match is_flush {
            true => block_on(sender.flush()),
            false => block_on(sender.run_until(250)),
        };

        // This goes on until a run is over before the reading that would fail.
        for good in 0.. {
            let mut sender = three_queued();
            fail_reading_after(&sender.clock, good, fault);
            let outcome = run(&mut sender);
            if !sender.clock.readings.borrow().is_empty() {
                outcome.unwrap();
                break;
            }

            assert!(outcome.is_err(), "{fault:?} after {good} readings");
            run(&mut sender).unwrap();
            assert_eq!(writes(&sender.link), "a@0 b@100 c@200", "{fault:?} after {good} readings");
        }
    }
}

#[test]
fn a_send_whose_reading_fails_queues_nothing_and_keeps_its_turn() {
    let (mut sender, mut flow) = (sender::<ScriptedClock>(10, 1000), Flow::new(1, 100));
    send_all(&mut sender, &mut flow, "a");
    fail_reading_after(&sender.clock, 0, Reading::Fails);
    sender.send(&mut flow, vec![b'x']).unwrap_err();
    send_all(&mut sender, &mut flow, "b");
    block_on(sender.flush()).unwrap();
    assert_eq!(writes(&sender.link), "a@0 b@100");
    assert_eq!(sender.pacer.refused_count().unwrap(), 0);
}

#[test]
fn a_postponement_or_a_withdrawal_whose_reading_fails_moves_nothing() {
    for fault in [Reading::Fails, Reading::Misreads(-1), Reading::Misreads((1 << 62) + 1)] {
        let (mut sender, mut flow) = (sender::<ScriptedClock>(10, 1000), Flow::new(1, 100));
        send_all(&mut sender, &mut flow, "ab");
        sender.clock.readings.borrow_mut().extend([fault, fault]);
        sender.postpone(&mut flow, 30).unwrap_err();
        sender.withdraw(&mut flow).unwrap_err();
        send_all(&mut sender, &mut flow, "c");
        block_on(sender.flush()).unwrap();
        assert_eq!(writes(&sender.link), "a@0 b@100 c@200");
    }
}

#[test]
fn a_batch_is_written_at_the_latest_time_that_the_clock_gave() {
    for (after_release, expected) in
        [(Reading::MovesBy(2), "a@15"), (Reading::Fails, "a@13"), (Reading::MovesBy(-9), "a@13")]
    {
        // The packet is due at 10, and the pacer releases it at 13.
        let mut sender = sender::<ScriptedClock>(10, 1000);
        sender.clock.time.set(5);
        send_all(&mut sender, &mut Flow::new(1, 100), "a");
        sender.clock.readings.borrow_mut().extend([Reading::MovesBy(8), after_release]);
        let outcome = block_on(sender.flush());
        assert_eq!(outcome.is_err(), matches!(after_release, Reading::Fails));
        assert_eq!(writes(&sender.link), expected);
    }
}

// The run sleeps until 100 and 200 in the pacer, and then until 250 in the sender.
#[test]
fn whichever_sleep_is_cut_off_it_is_reported_and_nothing_is_lost() {
    let cut_offs = [Canceled, TimedOut, Malformed].map(Sleep::Answers);
    for fault in cut_offs.into_iter().chain([Sleep::Fails]) {
        for good in 0..3 {
            let mut sender = three_queued();
            sender.clock.sleeps.borrow_mut().extend(vec![Sleep::EndsLateBy(0); good]);
            sender.clock.sleeps.borrow_mut().push_back(fault);
            assert!(block_on(sender.run_until(250)).is_err(), "{fault:?} after {good} sleeps");
            assert_eq!(sender.clock.asked.borrow().len(), good + 1);

            block_on(sender.run_until(250)).unwrap();
            assert_eq!(writes(&sender.link), "a@0 b@100 c@200", "{fault:?} after {good} sleeps");
            assert_eq!(sender.clock.time.get(), 250);
        }
    }
}

// The pacer checks the range too, for a caller that doesn't, and that aborts its call.
#[test]
fn a_reading_out_of_range_after_a_sleep_loses_nothing() {
    for jump in [-101, 1 << 62] {
        let mut sender = three_queued();
        block_on(sender.run_until(0)).unwrap();
        sender.clock.readings.borrow_mut().extend([Reading::Works, Reading::MovesBy(jump)]);
        block_on(sender.pacer.next_batch(&sender.clock)).unwrap_err();

        sender.clock.time.set(100);
        block_on(sender.flush()).unwrap();
        assert_eq!(writes(&sender.link), "a@0 b@100 c@200");
    }
}

#[test]
fn a_send_on_a_clock_that_went_back_is_an_error_and_not_a_refusal() {
    let (mut sender, mut flow) = (sender::<ScriptedClock>(10, 1000), Flow::new(1, 100));
    sender.clock.time.set(50);
    send_all(&mut sender, &mut flow, "a");
    sender.clock.time.set(49);
    sender.send(&mut flow, vec![b'x']).unwrap_err();

    block_on(sender.flush()).unwrap();
    send_all(&mut sender, &mut flow, "b");
    block_on(sender.flush()).unwrap();
    assert_eq!(writes(&sender.link), "a@50 b@150");
    assert_eq!(sender.pacer.refused_count().unwrap(), 0);
}
