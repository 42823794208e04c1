//! Runs the built library at full size. To see the timings, pass `--nocapture`.
mod common;

use common::processor_time;
use sender::clock::SimulatedClock;
use std::collections::VecDeque;
use std::time::{Duration, Instant};
use stet_pacer::{stet::block_on, Pacer, Packet, SenderClock};

const PACKETS: u32 = 1_000_000;
const SECOND: i64 = 1_000_000_000;

/// Returns a packet whose payload is its number. Its stamp is scattered over a second, and ten
/// packets share each stamp.
fn scattered(number: u32) -> Packet {
    let stamp = i64::from(number) * 7919 % 100_000 * 9973;
    Packet { flow: 1, stamp, payload: number.to_le_bytes().to_vec() }
}

fn pace_a_million(slot_width: i64) {
    let mut expected: Vec<Packet> = (0..PACKETS).map(scattered).collect();
    let (mut pacer, clock) = (Pacer::new(slot_width, SECOND).unwrap(), SimulatedClock::default());
    let start = Instant::now();
    for packet in &expected {
        pacer.enqueue(packet, 0).unwrap();
    }
    let queuing = start.elapsed();

    expected.sort_by_key(|packet| packet.stamp);
    let (mut rest, mut batches) = (&expected[..], 0);
    let start = Instant::now();
    while !rest.is_empty() {
        let batch = block_on(pacer.next_batch(&clock)).unwrap();
        let now = clock.now().unwrap();
        assert!(!batch.is_empty() && rest.starts_with(&batch));
        assert!(batch.iter().all(|packet| (0..slot_width).contains(&(now - packet.stamp))));
        rest = &rest[batch.len()..];
        batches += 1;
    }
    let leaving = start.elapsed();

    assert_eq!(pacer.next_due().unwrap(), None);
    assert_eq!(clock.sleeps(), batches - 1, "the first batch is due at once");
    println!(
        "{slot_width} ns slots: {:?} to queue a packet and {:?} to release it, in {batches} batches",
        queuing / PACKETS,
        leaving / PACKETS
    );
}

#[test]
fn a_million_packets_in_a_million_slots() {
    pace_a_million(1000);
}

#[test]
fn a_million_packets_in_a_thousand_slots() {
    pace_a_million(1_000_000);
}

#[test]
fn a_million_packets_in_one_slot() {
    pace_a_million(SECOND);
}

// This is the longest search: each packet is alone in the wheel, a million slots ahead.
#[test]
fn packets_that_are_a_whole_horizon_apart() {
    let (mut pacer, clock) = (Pacer::new(1000, SECOND).unwrap(), SimulatedClock::default());
    let start = Instant::now();
    for turn in 1..=100_000 {
        let packet = Packet { flow: 1, stamp: turn * SECOND, payload: vec![0; 1200] };
        pacer.enqueue(&packet, clock.now().unwrap()).unwrap();
        assert_eq!(block_on(pacer.next_batch(&clock)).unwrap(), [packet]);
        assert_eq!(clock.now().unwrap(), turn * SECOND);
    }
    assert_eq!(clock.sleeps(), 100_000);
    println!("a horizon apart: {:?} a packet", start.elapsed() / 100_000);
}

/// Drains a million overdue packets, ten at a time. With `is_still_sending`, time goes on and
/// another packet comes due before each batch. The limit is on processor time, since nothing waits.
fn drain_a_million_in_tens(slot_width: i64, is_still_sending: bool) {
    let mut pacer = Pacer::new(slot_width, SECOND).unwrap();
    pacer.set_largest_batch(Some(10)).unwrap();
    let mut expected: VecDeque<Packet> = (0..PACKETS).map(scattered).collect();
    for packet in &expected {
        pacer.enqueue(packet, 0).unwrap();
    }
    expected.make_contiguous().sort_by_key(|packet| packet.stamp);

    let (start, mut now) = (processor_time(), SECOND);
    while !expected.is_empty() {
        if is_still_sending {
            now += slot_width;
            expected.push_back(Packet { flow: 1, stamp: now, payload: vec![] });
            pacer.enqueue(expected.back().unwrap(), now).unwrap();
        }
        let first: Vec<Packet> = expected.drain(..expected.len().min(10)).collect();
        assert_eq!(pacer.release(now).unwrap(), first);
        assert!(processor_time() - start < Duration::from_secs(10), "{} left", expected.len());
    }
    assert_eq!(pacer.next_due().unwrap(), None);
    println!("{slot_width} ns slots: {:?} to drain in tens", processor_time() - start);
}

#[test]
fn a_million_overdue_packets_come_out_in_tens_within_ten_seconds() {
    for slot_width in [1000, SECOND] {
        drain_a_million_in_tens(slot_width, false);
    }
}

#[test]
fn packets_that_come_due_meanwhile_do_not_slow_the_drain() {
    drain_a_million_in_tens(1_000_000, true);
}
