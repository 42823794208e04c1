//! Runs the built library at full size. To see the timings, pass `--nocapture`.
mod common;

use common::{packet, processor_time, within_seconds};
use sender::clock::SimulatedClock;
use std::collections::VecDeque;
use std::time::Instant;
use stet_pacer::{stet::block_on, Amount, Pacer, Packet, SenderClock};

const PACKETS: u32 = 1_000_000;
const SECOND: i64 = 1_000_000_000;

/// Returns a packet whose payload is its number. Its stamp is scattered over a second, and ten
/// packets share each stamp.
fn scattered(number: u32) -> Packet {
    let stamp = i64::from(number) * 7919 % 100_000 * 9973;
    packet(1, stamp, &number.to_le_bytes())
}

fn pace_a_million(slot_width: i64) {
    let mut expected: Vec<Packet> = (0..PACKETS).map(scattered).collect();
    let (mut pacer, clock) = (Pacer::new(slot_width, SECOND).unwrap(), SimulatedClock::default());
    let start = Instant::now();
    for packet in &expected {
        pacer.enqueue(packet, 0).unwrap();
    }
    let queuing = start.elapsed();

    expected.sort_by_key(|packet| packet.stamp);
    let (mut rest, mut batches) = (&expected[..], 0);
    let start = Instant::now();
    while !rest.is_empty() {
        let batch = block_on(pacer.next_batch(&clock)).unwrap();
        let now = clock.now().unwrap();
        assert!(!batch.is_empty() && rest.starts_with(&batch));
        assert!(batch.iter().all(|packet| (0..slot_width).contains(&(now - packet.stamp))));
        rest = &rest[batch.len()..];
        batches += 1;
    }
    let leaving = start.elapsed();

    assert_eq!(pacer.next_due().unwrap(), None);
    assert_eq!(clock.sleeps(), batches - 1, "the first batch is due at once");
    println!(
        "{slot_width} ns slots: {:?} to queue a packet and {:?} to release it, in {batches} batches",
        queuing / PACKETS,
        leaving / PACKETS
    );
}

#[test]
fn a_million_packets_in_a_million_slots() {
    pace_a_million(1000);
}

#[test]
fn a_million_packets_in_a_thousand_slots() {
    pace_a_million(1_000_000);
}

#[test]
fn a_million_packets_in_one_slot() {
    pace_a_million(SECOND);
}

// This is the longest search: each packet is alone in the wheel, a million slots ahead.
#[test]
fn packets_that_are_a_whole_horizon_apart() {
    let (mut pacer, clock) = (Pacer::new(1000, SECOND).unwrap(), SimulatedClock::default());
    let start = Instant::now();
    for turn in 1..=100_000 {
        let packet = packet(1, turn * SECOND, &[0; 1200]);
        pacer.enqueue(&packet, clock.now().unwrap()).unwrap();
        assert_eq!(block_on(pacer.next_batch(&clock)).unwrap(), [packet]);
        assert_eq!(clock.now().unwrap(), turn * SECOND);
    }
    assert_eq!(clock.sleeps(), 100_000);
    println!("a horizon apart: {:?} a packet", start.elapsed() / 100_000);
}

/// Drains a million overdue packets, ten at a time. With `is_still_sending`, time goes on and
/// another packet comes due before each batch. The limit is on processor time, since nothing waits.
fn drain_a_million_in_tens(slot_width: i64, is_still_sending: bool) {
    let mut pacer = Pacer::new(slot_width, SECOND).unwrap();
    pacer.set_largest_batch(Some(10)).unwrap();
    let mut expected: VecDeque<Packet> = (0..PACKETS).map(scattered).collect();
    for packet in &expected {
        pacer.enqueue(packet, 0).unwrap();
    }
    expected.make_contiguous().sort_by_key(|packet| packet.stamp);

    let mut now = SECOND;
    within_seconds(10, &format!("draining {slot_width} ns slots in tens"), |check_time| {
        while !expected.is_empty() {
            if is_still_sending {
                now += slot_width;
                expected.push_back(packet(1, now, &[]));
                pacer.enqueue(expected.back().unwrap(), now).unwrap();
            }
            let first: Vec<Packet> = expected.drain(..expected.len().min(10)).collect();
            assert_eq!(pacer.release(now).unwrap(), first);
            check_time();
        }
    });
    assert_eq!(pacer.next_due().unwrap(), None);
}

#[test]
fn a_million_overdue_packets_come_out_in_tens_within_ten_seconds() {
    for slot_width in [1000, SECOND] {
        drain_a_million_in_tens(slot_width, false);
    }
}

#[test]
fn packets_that_come_due_meanwhile_do_not_slow_the_drain() {
    drain_a_million_in_tens(1_000_000, true);
}

/// Returns packet `n` of a million that are stamped 100 ns apart, and shared out among flows.
fn in_turn(n: u64, flows: u64) -> Packet {
    packet(n % flows, 100 * n as i64, &[n as u8])
}

fn a_million_in_turn(flows: u64) -> Pacer {
    let mut pacer = Pacer::new(1000, SECOND / 10).unwrap();
    for n in 1..=PACKETS {
        pacer.enqueue(&in_turn(n.into(), flows), 0).unwrap();
    }
    pacer
}

fn withdraw_a_million(flows: u64) {
    let start = processor_time();
    let mut pacer = a_million_in_turn(flows);
    let queuing = processor_time() - start;

    let withdrawing = within_seconds(10, &format!("withdrawing {flows} flows"), |check_time| {
        for first in 1..=flows {
            let expected =
                (first..=PACKETS.into()).step_by(flows as usize).map(|n| in_turn(n, flows));
            assert!(pacer.withdraw(first % flows).unwrap().into_iter().eq(expected));
            if first % 1000 == 0 {
                check_time();
            }
        }
    });
    assert_eq!(pacer.waiting_in_all().unwrap(), Amount { packets: 0, bytes: 0 });
    assert_eq!(pacer.next_due().unwrap(), None);

    let mut pacer = a_million_in_turn(flows);
    let start = processor_time();
    while let Some(due) = pacer.next_due().unwrap() {
        assert_eq!(pacer.release(due).unwrap().len(), 10);
    }
    let [queuing, releasing, withdrawing] =
        [queuing, processor_time() - start, withdrawing].map(|time| time / PACKETS);
    println!("{flows} flows: {queuing:?} to queue, {releasing:?} to release, {withdrawing:?} to withdraw");
}

#[test]
fn a_million_packets_are_withdrawn_flow_by_flow_within_ten_seconds() {
    for flows in [1, 10_000, PACKETS.into()] {
        withdraw_a_million(flows);
    }
}

// Flow 1 has a million packets in one slot, and then overdue. Visiting them for each of these
// withdrawals would take many minutes.
#[test]
fn a_withdrawal_does_not_visit_packets_where_the_flow_has_none() {
    let mut pacer = Pacer::new(10, 30).unwrap();
    for _ in 0..PACKETS {
        pacer.enqueue(&packet(1, 50, &[0]), 20).unwrap();
    }

    within_seconds(10, "withdrawing beside a million", |check_time| {
        for (now, stamp) in [(20, 40), (50, 60)] {
            for _ in 0..100_000 {
                pacer.enqueue(&packet(2, stamp, &[0]), now).unwrap();
                assert_eq!(pacer.withdraw(2).unwrap(), [packet(2, stamp, &[0])]);
                assert_eq!(pacer.withdraw(3).unwrap(), []);
                check_time();
            }
        }
    });
}

fn postpone_a_million(flows: u64, now: i64) {
    let (mut pacer, delay) = (Pacer::new(1000, SECOND / 5).unwrap(), SECOND / 20);
    let queued = (1..=PACKETS.into()).map(|n| in_turn(n, flows));
    for packet in queued.clone() {
        pacer.enqueue(&packet, 0).unwrap();
    }

    let time = within_seconds(10, &format!("postponing {flows} flows at {now}"), |check_time| {
        for flow in 0..flows {
            assert_eq!(
                pacer.postpone(flow, delay, now).unwrap() as u64,
                u64::from(PACKETS) / flows
            );
            if flow % 1000 == 0 {
                check_time();
            }
        }
    });
    println!("{flows} flows at {now}: {:?} to postpone", time / PACKETS);

    let expected = queued.map(|packet| Packet { stamp: packet.stamp + delay, ..packet });
    assert!(pacer.release(SECOND).unwrap().into_iter().eq(expected));
}

// At the later time, half of them are overdue.
#[test]
fn a_million_packets_are_postponed_flow_by_flow_within_ten_seconds() {
    for flows in [1, 10_000, PACKETS.into()] {
        postpone_a_million(flows, 0);
    }
    for flows in [1, 100, 10_000, PACKETS.into()] {
        postpone_a_million(flows, SECOND / 20);
    }
}

// Flow 0 has a million packets that are overdue, and flow 2 has one that isn't.
#[test]
fn a_postponement_does_not_visit_packets_where_the_flow_has_none() {
    let mut pacer = a_million_in_turn(1);
    pacer.enqueue(&packet(2, SECOND + 1, &[0]), SECOND).unwrap();

    within_seconds(10, "postponing beside a million", |check_time| {
        for _ in 0..100_000 {
            assert_eq!(pacer.postpone(2, 100, SECOND).unwrap(), 1);
            assert_eq!(pacer.postpone(3, 100, SECOND).unwrap(), 0);
            pacer.postpone(2, SECOND, SECOND).unwrap_err();
            check_time();
        }
    });
    assert_eq!(pacer.withdraw(2).unwrap(), [packet(2, SECOND + 10_000_001, &[0])]);
}
