//! Tests how `SystemClock` wakes. The gate ignores the tests that a busy machine could fail, and
//! slow/timing.sh runs them.
mod common;

use common::processor_time;
use sender::clock::SystemClock;
use std::time::{Duration, Instant};
use stet_pacer::{stet::block_on, Pacer, Packet, SenderClock};

const WIDTH: i64 = 100_000;
const SECOND: i64 = 1_000_000_000;
const STRETCH: Duration = Duration::from_micros(300);

fn median(mut times: Vec<i64>) -> i64 {
    times.sort();
    times[times.len() / 2]
}

/// Collects 2,000 packets that are stamped 431.7 us apart, and checks that they leave in order and
/// none early. Returns the median time from when a batch was due until it was collected.
fn pace_a_flow(stretch: Duration) -> i64 {
    let (mut pacer, clock) = (Pacer::new(WIDTH, SECOND).unwrap(), SystemClock::new(stretch));
    let packets: Vec<Packet> =
        (1..=2000).map(|n| Packet { stamp: n * 431_700, payload: vec![0; 1200] }).collect();
    for packet in &packets {
        pacer.enqueue(packet, 0).unwrap();
    }

    let (mut collected, mut lateness, mut held) = (Vec::new(), Vec::new(), 0);
    let (start, busy_before) = (Instant::now(), processor_time());
    while let Some(due) = pacer.next_due().unwrap() {
        let batch = block_on(pacer.next_batch(&clock)).unwrap();
        let now = clock.now().unwrap();
        assert!(batch.iter().all(|packet| packet.stamp <= now));
        lateness.push(now - due);
        held += batch.iter().filter(|packet| now - packet.stamp > WIDTH).count();
        collected.extend(batch);
    }
    let load = (processor_time() - busy_before).div_duration_f64(start.elapsed());
    assert!(collected == packets);

    let late = median(lateness);
    println!("{stretch:?}: {late} ns late, {held} held over a slot, {load:.2} of a core");
    late
}

#[test]
#[ignore = "needs a quiet machine"]
fn a_stretch_halves_how_late_a_batch_is_collected() {
    let (asleep, awake) = (pace_a_flow(Duration::ZERO), pace_a_flow(STRETCH));
    assert!(awake * 2 < asleep, "{awake} ns late with a stretch, and {asleep} ns without");
}
