//! Withdraws and postpones flows whose packets wait among a great many others. The limits are on
//! processor time, since nothing waits. To see the timings, pass `--nocapture`.
mod common;

use common::processor_time;
use std::time::Duration;
use stet_pacer::{Pacer, Packet};

const MILLISECOND: i64 = 1_000_000;
const FLOWS: u64 = 100_000;

fn packet(flow: u64, stamp: i64) -> Packet {
    Packet { flow, stamp, payload: vec![flow as u8; 100] }
}

/// Gives `run` a function that fails once it has taken five seconds, so a slow one ends early.
fn within_five_seconds(name: &str, run: impl FnOnce(&dyn Fn())) {
    let start = processor_time();
    let check_time = || assert!(processor_time() - start < Duration::from_secs(5), "{name}");
    run(&check_time);
    check_time();
    println!("{name}: {:?}", processor_time() - start);
}

/// Returns a pacer with slots of 100 us, where each flow in turn has queued its four packets.
fn pacer_with(horizon: i64, packets_of: fn(u64) -> [Packet; 4]) -> Pacer {
    let mut pacer = Pacer::new(100_000, horizon).unwrap();
    for packet in (0..FLOWS).flat_map(packets_of) {
        pacer.enqueue(&packet, 0).unwrap();
    }
    pacer
}

fn tied(flow: u64) -> [Packet; 4] {
    [10, 20, 30, 40].map(|time| packet(flow, time * MILLISECOND))
}

#[test]
fn flows_that_share_their_stamps_are_postponed() {
    within_five_seconds("postponing tied flows", |check_time| {
        let mut pacer = pacer_with(50 * MILLISECOND, tied);
        for flow in (0..FLOWS).rev() {
            assert_eq!(pacer.postpone(flow, 5 * MILLISECOND, 0).unwrap(), 4);
            check_time();
        }
        let expected = [15, 25, 35, 45]
            .into_iter()
            .flat_map(|time| (0..FLOWS).rev().map(move |flow| packet(flow, time * MILLISECOND)));
        assert!(pacer.release(45 * MILLISECOND).unwrap().into_iter().eq(expected));
    });
}

#[test]
fn flows_that_share_their_stamps_are_withdrawn() {
    within_five_seconds("withdrawing tied flows", |check_time| {
        let mut pacer = pacer_with(50 * MILLISECOND, tied);
        for flow in (0..FLOWS).step_by(2) {
            assert_eq!(pacer.withdraw(flow).unwrap(), tied(flow));
            check_time();
        }
        let expected = [10, 20, 30, 40].into_iter().flat_map(|time| {
            (1..FLOWS).step_by(2).map(move |flow| packet(flow, time * MILLISECOND))
        });
        assert!(pacer.release(40 * MILLISECOND).unwrap().into_iter().eq(expected));
    });
}

fn spread(flow: u64) -> [Packet; 4] {
    [0, 1, 2, 3].map(|k| packet(flow, k * 100 * MILLISECOND + flow as i64 * 1000))
}

#[test]
fn every_flow_is_postponed_after_a_hold_up() {
    within_five_seconds("postponing overdue flows", |check_time| {
        let (mut pacer, hold_up) = (pacer_with(1000 * MILLISECOND, spread), 400 * MILLISECOND);
        for flow in 0..FLOWS {
            assert_eq!(pacer.postpone(flow, hold_up, hold_up).unwrap(), 4);
            check_time();
        }
        assert_eq!(pacer.release(hold_up).unwrap(), [packet(0, hold_up)]);
        let expected = (1..4 * FLOWS).map(|n| packet(n % FLOWS, hold_up + n as i64 * 1000));
        assert!(pacer.release(2 * hold_up).unwrap().into_iter().eq(expected));
    });
}

#[test]
fn every_flow_is_withdrawn_from_what_a_full_batch_left_behind() {
    within_five_seconds("withdrawing overdue flows", |check_time| {
        let mut pacer = pacer_with(1000 * MILLISECOND, spread);
        pacer.set_largest_batch(Some(1)).unwrap();
        assert_eq!(pacer.release(400 * MILLISECOND).unwrap(), [packet(0, 0)]);
        for flow in 0..FLOWS {
            assert_eq!(pacer.withdraw(flow).unwrap(), spread(flow)[usize::from(flow == 0)..]);
            check_time();
        }
        assert_eq!(pacer.next_due().unwrap(), None);
    });
}
