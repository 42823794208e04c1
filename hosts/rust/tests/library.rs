//! Tests what only a caller in Rust can see: errors, dropped futures and the built library's limits.
mod common;

use common::{packet, poll_once, Reading, ScriptedClock, Sleep};
use sender::clock::SimulatedClock;
use std::pin::pin;
use stet_pacer::stet::{block_on, Error};
use stet_pacer::{Amount, BeyondHorizon, Limit, Pacer, PacerEnqueueFailure, SenderClock};

fn pacer_with(stamp: i64) -> Pacer {
    let mut pacer = Pacer::new(10, 1000).unwrap();
    pacer.enqueue(&packet(1, stamp, b"a"), 0).unwrap();
    pacer
}

#[test]
fn a_batch_arrives_after_one_sleep() {
    let (mut pacer, clock) = (pacer_with(995), SimulatedClock::default());
    assert_eq!(block_on(pacer.next_batch(&clock)).unwrap(), [packet(1, 995, b"a")]);
    assert_eq!((clock.now().unwrap(), clock.sleeps()), (1000, 1));
    assert_eq!(block_on(pacer.next_batch(&clock)).unwrap(), []);
}

#[test]
fn a_wait_can_be_dropped_to_queue_an_earlier_packet() {
    let mut pacer = pacer_with(500);
    let clock = ScriptedClock::default();
    clock.sleeps.borrow_mut().push_back(Sleep::Waits);
    assert!(poll_once(pin!(pacer.next_batch(&clock))).is_pending());
    pacer.enqueue(&packet(1, 20, b"b"), 0).unwrap();

    assert_eq!(block_on(pacer.next_batch(&clock)).unwrap(), [packet(1, 20, b"b")]);
    assert_eq!(block_on(pacer.next_batch(&clock)).unwrap(), [packet(1, 500, b"a")]);
}

#[test]
fn an_error_from_the_clock_loses_no_packets() {
    // A reading that's out of range is rejected before any sleep.
    for (reading, sleeps) in [(Reading::Works, 1), (Reading::Misreads(-1), 0)] {
        let (mut pacer, clock) = (pacer_with(500), ScriptedClock::default());
        clock.readings.borrow_mut().push_back(reading);
        clock.sleeps.borrow_mut().push_back(Sleep::Fails);
        let error = block_on(pacer.next_batch(&clock)).unwrap_err();
        assert!(!error.handles_closed);
        assert_eq!(clock.asked.borrow().len(), sleeps);
        assert_eq!(pacer.release(500).unwrap(), [packet(1, 500, b"a")]);
    }
}

#[test]
fn a_refusal_says_where_the_horizon_is() {
    let mut pacer = Pacer::new(10, 1000).unwrap();
    assert!(matches!(
        pacer.enqueue(&packet(1, 1008, b"a"), 7),
        Err(Error::Failed(PacerEnqueueFailure::BeyondHorizon(BeyondHorizon { latest: 1007 })))
    ));
    assert_eq!(pacer.refused_count().unwrap(), 1);
}

#[test]
fn each_error_from_queuing_is_shown_as_text() {
    let mut pacer = Pacer::new(10, 100).unwrap();
    pacer.set_flow_limit(&Limit { packets: None, bytes: Some(2) }).unwrap();
    pacer.set_pacer_limit(&Limit { packets: None, bytes: Some(1) }).unwrap();
    for (now, size, stamp, text) in [
        (7, 1, 108, "the stamp is beyond the horizon, which is at 107 ns"),
        (7, 3, 50, "the flow is full"),
        (7, 2, 50, "the pacer is full"),
        (6, 1, 50, "the time is before 7 ns, which an earlier call gave"),
    ] {
        let error = pacer.enqueue(&packet(1, stamp, &vec![0; size]), now).unwrap_err();
        assert_eq!(error.to_string(), text);
    }

    let counts = [pacer.refused_count(), pacer.flow_full_count(), pacer.pacer_full_count()];
    assert_eq!(counts.map(Result::unwrap), [1, 1, 1]);
    assert_eq!(pacer.waiting_in_all().unwrap(), Amount { packets: 0, bytes: 0 });
}

#[test]
fn numbers_out_of_range_are_rejected() {
    assert!(Pacer::new(0, 1000).is_err());
    assert!(Pacer::new(10, -1).is_err());
    assert!(Pacer::new(1, 1 << 61).is_err(), "that many slots can't fit in a list");
    assert!(Pacer::new(1, 1 << 47).is_err(), "that many slots can't fit in memory");

    let mut pacer = pacer_with(500);
    assert!(matches!(pacer.release(-1), Err(Error::Call(_))));
    assert!(matches!(pacer.release(i64::MAX), Err(Error::Call(_))));
    assert_eq!(pacer.release(500).unwrap(), [packet(1, 500, b"a")]);
}

#[test]
fn a_largest_batch_below_one_is_rejected_and_changes_nothing() {
    let mut pacer = Pacer::new(10, 100).unwrap();
    pacer.set_largest_batch(Some(2)).unwrap();
    let [a, b, c, d, e] = [(15, b'a'), (12, b'b'), (15, b'c'), (3, b'd'), (31, b'e')]
        .map(|(stamp, name)| packet(1, stamp, &[name]));
    for packet in [&a, &b, &c, &d, &e] {
        pacer.enqueue(packet, 0).unwrap();
    }

    for too_few in [0, -1, i64::MIN] {
        assert!(pacer.set_largest_batch(Some(too_few)).is_err());
    }
    assert_eq!(pacer.release(20).unwrap(), [d, b]);
    pacer.set_largest_batch(None).unwrap();
    assert_eq!(pacer.release(40).unwrap(), [a, c, e]);
}

#[test]
fn a_negative_limit_is_rejected_and_changes_nothing() {
    let mut pacer = pacer_with(500);
    pacer.set_flow_limit(&Limit { packets: Some(1), bytes: None }).unwrap();
    pacer.set_pacer_limit(&Limit { packets: None, bytes: Some(1) }).unwrap();
    for negative in [Some(-1), Some(i64::MIN)] {
        for (packets, bytes) in [(negative, None), (None, negative), (Some(100), negative)] {
            assert!(pacer.set_flow_limit(&Limit { packets, bytes }).is_err());
            assert!(pacer.set_pacer_limit(&Limit { packets, bytes }).is_err());
        }
    }

    let mut refusal = |flow| pacer.enqueue(&packet(flow, 600, b"b"), 0).unwrap_err();
    assert!(matches!(refusal(1), Error::Failed(PacerEnqueueFailure::FlowFull(_))));
    assert!(matches!(refusal(2), Error::Failed(PacerEnqueueFailure::PacerFull(_))));
    assert_eq!(pacer.waiting_in_all().unwrap(), Amount { packets: 1, bytes: 1 });
}

#[test]
fn a_negative_delay_is_rejected_and_does_not_even_move_the_time() {
    let mut pacer = pacer_with(500);
    for (flow, delay) in [(1, -1), (1, i64::MIN), (9, -1)] {
        assert!(matches!(pacer.postpone(flow, delay, 100), Err(Error::Call(_))));
    }
    assert_eq!(pacer.release(0).unwrap(), []);
    assert_eq!(pacer.release(500).unwrap(), [packet(1, 500, b"a")]);
}

#[test]
fn a_century_of_empty_slots_is_one_jump() {
    assert_eq!(pacer_with(500).release(1 << 62).unwrap(), [packet(1, 500, b"a")]);
}
