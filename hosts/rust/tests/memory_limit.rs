//! Collects backlogs that are far larger than the memory that one call may use.
mod common;

use common::{sender, ScriptedClock};
use sender::{Flow, Sent};
use stet_pacer::stet::{block_on, Limits};
use stet_pacer::{Pacer, Packet};

const MILLISECOND: i64 = 1_000_000;

fn one_mebibyte() -> Limits {
    Limits::new().memory(1 << 20)
}

#[test]
fn ten_thousand_packets_that_are_due_at_once_all_come_out() {
    let mut pacer = Pacer::new(100_000, 50 * MILLISECOND).unwrap();
    pacer.set_largest_batch(Some(500)).unwrap();
    let packets: Vec<Packet> = (0..10_000)
        .map(|n| Packet { flow: 1, stamp: n * 100, payload: vec![n as u8; 1200] })
        .collect();
    for packet in &packets {
        pacer.enqueue(packet, 0).unwrap();
    }

    let mut batches = Vec::new();
    while pacer.next_due().unwrap().is_some() {
        batches.push(one_mebibyte().run(|| pacer.release(20 * MILLISECOND)).unwrap());
    }
    assert_eq!(batches.iter().map(Vec::len).collect::<Vec<_>>(), [500; 20]);
    assert!(batches.concat() == packets);
}

// With the tiny ones, the pacer's own list of due packets is many times the limit.
#[test]
fn a_sender_flushes_a_backlog_of_large_or_tiny_packets() {
    for (count, size) in [(10_000, 1200), (1 << 20 | 1, 1)] {
        let mut sender = sender::<ScriptedClock>(40, 50 * MILLISECOND);
        sender.pacer.set_largest_batch(Some(500)).unwrap();
        let mut flow = Flow::new(1, 10);
        for _ in 0..count {
            assert_eq!(sender.send(&mut flow, vec![0; size]).unwrap(), Sent::Queued);
        }

        sender.clock.time.set(20 * MILLISECOND);
        block_on(one_mebibyte().over(sender.flush())).unwrap();
        let stamps = sender.link.delivered.iter().map(|(_, packet)| packet.stamp);
        assert!(stamps.eq((0..count).map(|n| n * 10)));
    }
}
