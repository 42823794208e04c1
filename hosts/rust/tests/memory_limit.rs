//! Collects backlogs that are far larger than the memory that one call may use.
use stet_pacer::{stet::Limits, Pacer, Packet};

const MILLISECOND: i64 = 1_000_000;

fn under_limit<T>(call: impl FnOnce() -> T) -> T {
    Limits::new().memory(1 << 20).run(call)
}

#[test]
fn ten_thousand_packets_that_are_due_at_once_all_come_out() {
    let mut pacer = Pacer::new(100_000, 50 * MILLISECOND).unwrap();
    pacer.set_largest_batch(Some(500)).unwrap();
    let packets: Vec<Packet> =
        (0..10_000).map(|n| Packet { stamp: n * 100, payload: vec![n as u8; 1200] }).collect();
    for packet in &packets {
        pacer.enqueue(packet, 0).unwrap();
    }

    let mut batches = Vec::new();
    while pacer.next_due().unwrap().is_some() {
        batches.push(under_limit(|| pacer.release(20 * MILLISECOND)).unwrap());
    }
    assert_eq!(batches.iter().map(Vec::len).collect::<Vec<_>>(), [500; 20]);
    assert!(batches.concat() == packets);
}
