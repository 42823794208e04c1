//! Tests how `SystemClock` wakes. The gate ignores the tests that a busy machine could fail, and
//! slow/timing.sh runs them.
mod common;

use common::{packet, processor_time};
use sender::clock::SystemClock;
use std::time::{Duration, Instant};
use stet_pacer::{stet::block_on, Pacer, Packet, SenderClock};

const WIDTH: i64 = 100_000;
const SECOND: i64 = 1_000_000_000;
const STRETCH: Duration = Duration::from_micros(300);

/// The processor time that a wait may take besides its stretch.
const SLACK: Duration = Duration::from_millis(100);

fn median(mut times: Vec<i64>) -> i64 {
    times.sort();
    times[times.len() / 2]
}

/// Collects 2,000 packets that are stamped 431.7 us apart, and checks that they leave in order and
/// none early. Returns the median time from when a batch was due until it was collected.
fn pace_a_flow(stretch: Duration) -> i64 {
    let (mut pacer, clock) = (Pacer::new(WIDTH, SECOND).unwrap(), SystemClock::new(stretch));
    let packets: Vec<Packet> = (1..=2000).map(|n| packet(1, n * 431_700, &[0; 1200])).collect();
    for packet in &packets {
        pacer.enqueue(packet, 0).unwrap();
    }

    let (mut collected, mut lateness, mut held) = (Vec::new(), Vec::new(), 0);
    let (start, busy_before) = (Instant::now(), processor_time());
    while let Some(due) = pacer.next_due().unwrap() {
        let batch = block_on(pacer.next_batch(&clock)).unwrap();
        let now = clock.now().unwrap();
        assert!(batch.iter().all(|packet| packet.stamp <= now));
        lateness.push(now - due);
        held += batch.iter().filter(|packet| now - packet.stamp > WIDTH).count();
        collected.extend(batch);
    }
    let load = (processor_time() - busy_before).div_duration_f64(start.elapsed());
    assert!(collected == packets);

    let late = median(lateness);
    println!("{stretch:?}: {late} ns late, {held} held over a slot, {load:.2} of a core");
    late
}

#[test]
#[ignore = "needs a quiet machine"]
fn a_stretch_halves_how_late_a_batch_is_collected() {
    let (asleep, awake) = (pace_a_flow(Duration::ZERO), pace_a_flow(STRETCH));
    assert!(awake * 2 < asleep, "{awake} ns late with a stretch, and {asleep} ns without");
}

/// Sleeps once, checks that it doesn't wake early, and returns how late it woke.
fn wait_for(clock: &SystemClock, wait: Duration) -> i64 {
    let time = clock.now().unwrap() + wait.as_nanos() as i64;
    block_on(clock.sleep_until(time)).unwrap();
    let late = clock.now().unwrap() - time;
    assert!(late >= 0, "a wait of {wait:?} ended {} ns early", -late);
    late
}

#[test]
#[ignore = "needs a quiet machine"]
fn a_wait_ends_closely_whether_it_is_shorter_or_longer_than_the_stretch() {
    for wait in [20, 150, 299, 300, 301, 450, 1000, 3000].map(Duration::from_micros) {
        let late = |clock| median((0..100).map(|_| wait_for(&clock, wait)).collect());
        let asleep = late(SystemClock::default());
        for stretch in [STRETCH, 4 * STRETCH, Duration::MAX] {
            let awake = late(SystemClock::new(stretch));
            assert!(awake * 2 < asleep, "{wait:?}, {stretch:?}: {awake} ns late, against {asleep}");
        }
    }
}

#[test]
fn no_wait_ends_early_or_is_busy_for_much_more_than_its_stretch() {
    for stretch in [Duration::ZERO, Duration::from_nanos(1), STRETCH, 100 * STRETCH, Duration::MAX]
    {
        let clock = SystemClock::new(stretch);
        for wait in [0, 1, 150, 299, 300, 301, 1000, 250_000].map(Duration::from_micros) {
            let busy_before = processor_time();
            wait_for(&clock, wait);
            block_on(clock.sleep_until(0)).unwrap(); // That has passed, so there's no wait.
            let busy = processor_time() - busy_before;
            assert!(busy < stretch.min(wait) + SLACK, "{wait:?}, {stretch:?}: busy for {busy:?}");
        }
    }
}

#[test]
fn with_a_stretch_packets_leave_in_order_and_never_early() {
    pace_a_flow(STRETCH);
}

#[test]
fn a_wait_for_a_packet_that_is_a_second_away_is_spent_asleep() {
    for clock in [SystemClock::default(), SystemClock::new(STRETCH)] {
        let (mut pacer, now) = (Pacer::new(WIDTH, SECOND).unwrap(), clock.now().unwrap());
        let packet = packet(1, now + SECOND, &[]);
        pacer.enqueue(&packet, now).unwrap();

        let busy_before = processor_time();
        assert_eq!(block_on(pacer.next_batch(&clock)).unwrap(), [packet]);
        assert!(processor_time() - busy_before < SLACK);
    }
}
