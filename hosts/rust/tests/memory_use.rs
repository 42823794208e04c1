//! Measures the memory that the pacer holds. There's just one test, since the measure is of the
//! whole process. To see the figures, pass `--nocapture`.
#![cfg(target_os = "linux")]
mod common;

use common::packet;
use std::ops::Range;
use stet_pacer::{stet::Error, Amount, Limit, Pacer, PacerEnqueueFailure};

fn resident_bytes() -> i64 {
    let status = std::fs::read_to_string("/proc/self/status").unwrap();
    let line = status.lines().find_map(|line| line.strip_prefix("VmRSS:")).unwrap();
    1024 * line.trim_end_matches("kB").trim().parse::<i64>().unwrap()
}

/// Checks that memory grows by less than 10 MB while `work` uses each of `count` new pacers.
fn assert_stays_small(count: usize, work: impl FnMut(&mut Pacer)) {
    assert_grows_less_than(10_000_000, count, work)
}

fn assert_grows_less_than(bytes: i64, count: usize, work: impl FnMut(&mut Pacer)) {
    let mut pacers: Vec<Pacer> = (0..count).map(|_| Pacer::new(10, 30_000).unwrap()).collect();
    let before = resident_bytes();
    pacers.iter_mut().for_each(work);
    let growth = resident_bytes() - before;
    println!("memory grew by {growth} bytes");
    assert!(growth < bytes, "memory grew by {growth} bytes");
}

fn a_flow_offers_far_more_than_its_limit(pacer: &mut Pacer) {
    pacer.set_flow_limit(&Limit { packets: Some(100), bytes: None }).unwrap();
    let repeated = packet(1, 50, &[0; 1200]);
    for offered in 0..500_000 {
        match pacer.enqueue(&repeated, 0) {
            Ok(()) => assert!(offered < 100),
            Err(error) => assert!(matches!(error, Error::Failed(PacerEnqueueFailure::FlowFull(_)))),
        }
    }
    assert_eq!(pacer.waiting_for(1).unwrap(), Amount { packets: 100, bytes: 120_000 });
    assert_eq!(pacer.flow_full_count().unwrap(), 499_900);
    pacer.enqueue(&packet(2, 50, &[0; 1200]), 0).unwrap();
}

fn two_million_flows_come_and_go(pacer: &mut Pacer) {
    for flow in 0..2_000_000 {
        let now = flow as i64 * 10;
        let packet = packet(flow, now + 5, &[0; 1200]);
        pacer.enqueue(&packet, now).unwrap();
        match flow % 2 {
            0 => assert_eq!(pacer.release(now + 10).unwrap(), [packet]),
            _ => assert_eq!(pacer.withdraw(flow).unwrap(), [packet]),
        }
    }
}

fn a_million_flows_are_refused(pacer: &mut Pacer) {
    pacer.set_pacer_limit(&Limit { packets: Some(0), bytes: None }).unwrap();
    for flow in 0..1_000_000 {
        pacer.enqueue(&packet(flow, 50, &[]), 0).unwrap_err();
    }
}

fn one_flow_always_has_a_packet_waiting(pacer: &mut Pacer) {
    for now in (0..20_000_000).step_by(10) {
        pacer.enqueue(&packet(1, now + 10, &[]), now).unwrap();
        assert_eq!(pacer.release(now).unwrap().len(), usize::from(now > 0));
    }
}

fn bursts_are_withdrawn_from_slots_that_stay_occupied(pacer: &mut Pacer) {
    for stamp in (10..=10_000).step_by(10) {
        pacer.enqueue(&packet(1, stamp, &[]), 0).unwrap();
        for _ in 0..1000 {
            pacer.enqueue(&packet(2, stamp, &[]), 0).unwrap();
        }
        assert_eq!(pacer.withdraw(2).unwrap().len(), 1000);
    }
}

fn a_crowd_of_flows_waits_and_then_leaves(pacer: &mut Pacer) {
    for flow in 0..10_000 {
        pacer.enqueue(&packet(flow, 50, &[]), 0).unwrap();
    }
    assert_eq!(pacer.release(50).unwrap().len(), 10_000);
}

fn flows_that_are_never_empty_each_have_a_burst(pacer: &mut Pacer) {
    for round in 0..1000 {
        let now = round as i64 * 20_000;
        (0..1000).for_each(|flow| pacer.enqueue(&packet(flow, now + 20_010, &[0]), now).unwrap());
        (1..=2000).for_each(|n| pacer.enqueue(&packet(round, now + n * 10, &[0]), now).unwrap());
        pacer.release(now + 20_000).unwrap();
    }
    assert_eq!(pacer.waiting_in_all().unwrap(), Amount { packets: 1000, bytes: 1000 });
}

const ROUNDS: u64 = 150;

/// A burst's stamps are all within this long.
const ROUND_TIME: i64 = 20_000;

/// 2,000 packets that are spread over some slots, and over flows of their own. One comes and goes
/// in each round, and leaves a straggler behind that could keep its room in use.
#[derive(Clone, Copy, Debug)]
struct Burst {
    slots: i64,
    flows: u64,
}

impl Burst {
    fn flows_in(self, round: u64) -> Range<u64> {
        round * self.flows..(round + 1) * self.flows
    }

    fn queue(self, pacer: &mut Pacer, round: u64, first_stamp: i64, now: i64) {
        for (n, flow) in (0..2000).zip(self.flows_in(round).cycle()) {
            pacer.enqueue(&packet(flow, first_stamp + n % self.slots * 10, &[0]), now).unwrap();
        }
    }

    /// Queues the burst behind another flow's packet, which will stay in its first slot.
    fn queue_with_straggler(self, pacer: &mut Pacer, round: u64, first_stamp: i64, now: i64) {
        pacer.enqueue(&packet(u64::MAX, first_stamp, &[0]), now).unwrap();
        self.queue(pacer, round, first_stamp, now);
    }
}

// Here the stragglers are in each burst's first flow, which always has a packet for the next round.
fn bursts_are_released(pacer: &mut Pacer, burst: Burst) {
    for round in 0..ROUNDS {
        let now = round as i64 * ROUND_TIME;
        for earlier in 0..=round {
            let flow = burst.flows_in(earlier).start;
            pacer.enqueue(&packet(flow, now + ROUND_TIME + 10, &[0]), now).unwrap();
        }
        burst.queue(pacer, round, now + 10, now);
        while !pacer.release(now + ROUND_TIME).unwrap().is_empty() {}
    }
}

fn bursts_are_released_in_tens(pacer: &mut Pacer, burst: Burst) {
    pacer.set_largest_batch(Some(10)).unwrap();
    bursts_are_released(pacer, burst);
}

fn bursts_are_withdrawn(pacer: &mut Pacer, burst: Burst) {
    for round in 0..ROUNDS {
        burst.queue_with_straggler(pacer, round, (round as i64 + 1) * 10, 0);
        for flow in burst.flows_in(round) {
            pacer.withdraw(flow).unwrap();
        }
    }
}

fn bursts_are_withdrawn_overdue(pacer: &mut Pacer, burst: Burst) {
    for round in 0..ROUNDS {
        let now = round as i64 * ROUND_TIME;
        burst.queue_with_straggler(pacer, round, now + 10, now);
        move_time_to(pacer, now + ROUND_TIME);
        for flow in burst.flows_in(round) {
            pacer.withdraw(flow).unwrap();
        }
    }
}

/// A withdrawal isn't given the time, and a release would take packets. Postponing a flow that has
/// none moves the pacer's time, and does nothing else.
fn move_time_to(pacer: &mut Pacer, now: i64) {
    let unused_flow = u64::MAX - 1;
    assert_eq!(pacer.postpone(unused_flow, 0, now).unwrap(), 0);
}

fn bursts_are_postponed_and_withdrawn(pacer: &mut Pacer, burst: Burst) {
    for round in 0..ROUNDS {
        burst.queue_with_straggler(pacer, round, (round as i64 + 1) * 10, 0);
        for flow in burst.flows_in(round) {
            pacer.postpone(flow, 10, 0).unwrap();
            pacer.withdraw(flow).unwrap();
        }
    }
}

/// Checks that only the stragglers take memory, however the bursts are spread. Keeping even 16
/// bytes for each packet of a burst would be too much.
fn assert_bursts_are_freed(name: &str, rounds: fn(&mut Pacer, Burst)) {
    for (slots, flows) in [(1, 1), (1, 2000), (2000, 1), (2000, 2000)] {
        println!("{name}, from {slots} slots and {flows} flows");
        assert_grows_less_than(4_000_000, 1, |pacer| {
            rounds(pacer, Burst { slots, flows });
            let stragglers = Amount { packets: ROUNDS as i64, bytes: ROUNDS as i64 };
            assert_eq!(pacer.waiting_in_all().unwrap(), stragglers);
        });
    }
}

fn flows_are_postponed_within_one_slot_again_and_again(pacer: &mut Pacer) {
    (0..1000).for_each(|flow| pacer.enqueue(&packet(flow, 50, &[0]), 0).unwrap());
    for now in [0, 50] {
        (0..500_000).for_each(|n| assert_eq!(pacer.postpone(n % 999, 0, now).unwrap(), 1));
    }
}

fn overdue_packets_are_withdrawn_from_behind_one_that_stays(pacer: &mut Pacer) {
    pacer.enqueue(&packet(0, 0, &[0]), 0).unwrap();
    for now in (10..10_000_000).step_by(10) {
        pacer.enqueue(&packet(now as u64, now, &[0]), now).unwrap();
        pacer.enqueue(&packet(1, now + 10, &[0]), now).unwrap();
        assert_eq!(pacer.withdraw(now as u64).unwrap().len(), 1);
        assert_eq!(pacer.postpone(1, 0, now + 10).unwrap(), 1);
        assert_eq!(pacer.withdraw(1).unwrap().len(), 1);
    }
}

#[test]
fn only_what_is_waiting_takes_memory() {
    // These come first, since memory that the others have freed could hide what a burst keeps.
    assert_bursts_are_freed("released", bursts_are_released);
    assert_bursts_are_freed("released in tens", bursts_are_released_in_tens);
    assert_bursts_are_freed("withdrawn", bursts_are_withdrawn);
    assert_bursts_are_freed("withdrawn overdue", bursts_are_withdrawn_overdue);
    assert_bursts_are_freed("postponed and withdrawn", bursts_are_postponed_and_withdrawn);

    assert_stays_small(1, flows_that_are_never_empty_each_have_a_burst);
    assert_stays_small(1, a_flow_offers_far_more_than_its_limit);
    assert_stays_small(1, two_million_flows_come_and_go);
    assert_stays_small(1, a_million_flows_are_refused);
    assert_stays_small(1, one_flow_always_has_a_packet_waiting);
    assert_stays_small(1, bursts_are_withdrawn_from_slots_that_stay_occupied);
    assert_stays_small(100, a_crowd_of_flows_waits_and_then_leaves);
    assert_stays_small(1, flows_are_postponed_within_one_slot_again_and_again);
    assert_stays_small(1, overdue_packets_are_withdrawn_from_behind_one_that_stays);
}
