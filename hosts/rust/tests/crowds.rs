//! Withdraws and postpones flows whose packets wait among a great many others. The limits are on
//! processor time, since nothing waits. To see the timings, pass `--nocapture`.
mod common;

use common::{packet, processor_time, within_seconds, Place};
use std::time::Duration;
use stet_pacer::{Pacer, Packet};

const MILLISECOND: i64 = 1_000_000;
const FLOWS: u64 = 100_000;

/// Returns a pacer with slots of 100 us, where each flow in turn has queued its four packets.
fn pacer_with(horizon: i64, packets_of: fn(u64) -> [Packet; 4]) -> Pacer {
    let mut pacer = Pacer::new(100_000, horizon).unwrap();
    for packet in (0..FLOWS).flat_map(packets_of) {
        pacer.enqueue(&packet, 0).unwrap();
    }
    pacer
}

/// Returns each flow's first packet, then each one's second and so on, with `delay` added.
fn in_order(
    packets_of: fn(u64) -> [Packet; 4],
    flows: impl Iterator<Item = u64> + Clone,
    delay: i64,
) -> impl Iterator<Item = Packet> {
    let packets =
        (0..4).flat_map(move |k| flows.clone().map(move |flow| packets_of(flow)[k].clone()));
    packets.map(move |packet| Packet { stamp: packet.stamp + delay, ..packet })
}

fn tied(flow: u64) -> [Packet; 4] {
    [10, 20, 30, 40].map(|time| packet(flow, time * MILLISECOND, &[flow as u8; 100]))
}

#[test]
fn flows_that_share_their_stamps_are_postponed() {
    within_seconds(5, "postponing tied flows", |check_time| {
        let mut pacer = pacer_with(50 * MILLISECOND, tied);
        for flow in (0..FLOWS).rev() {
            assert_eq!(pacer.postpone(flow, 5 * MILLISECOND, 0).unwrap(), 4);
            check_time();
        }
        let expected = in_order(tied, (0..FLOWS).rev(), 5 * MILLISECOND);
        assert!(pacer.release(45 * MILLISECOND).unwrap().into_iter().eq(expected));
    });
}

#[test]
fn flows_that_share_their_stamps_are_withdrawn() {
    within_seconds(5, "withdrawing tied flows", |check_time| {
        let mut pacer = pacer_with(50 * MILLISECOND, tied);
        for flow in (0..FLOWS).step_by(2) {
            assert_eq!(pacer.withdraw(flow).unwrap(), tied(flow));
            check_time();
        }
        let expected = in_order(tied, (1..FLOWS).step_by(2), 0);
        assert!(pacer.release(40 * MILLISECOND).unwrap().into_iter().eq(expected));
    });
}

fn spread(flow: u64) -> [Packet; 4] {
    [0, 1, 2, 3]
        .map(|k| packet(flow, k * 100 * MILLISECOND + flow as i64 * 1000, &[flow as u8; 100]))
}

#[test]
fn every_flow_is_postponed_after_a_hold_up() {
    within_seconds(5, "postponing overdue flows", |check_time| {
        let (mut pacer, hold_up) = (pacer_with(1000 * MILLISECOND, spread), 400 * MILLISECOND);
        for flow in 0..FLOWS {
            assert_eq!(pacer.postpone(flow, hold_up, hold_up).unwrap(), 4);
            check_time();
        }
        let mut expected = in_order(spread, 0..FLOWS, hold_up);
        assert_eq!(pacer.release(hold_up).unwrap(), [expected.next().unwrap()]);
        assert!(pacer.release(2 * hold_up).unwrap().into_iter().eq(expected));
    });
}

#[test]
fn every_flow_is_withdrawn_from_what_a_full_batch_left_behind() {
    within_seconds(5, "withdrawing overdue flows", |check_time| {
        let mut pacer = pacer_with(1000 * MILLISECOND, spread);
        pacer.set_largest_batch(Some(1)).unwrap();
        assert_eq!(pacer.release(400 * MILLISECOND).unwrap(), spread(0)[..1]);
        for flow in 0..FLOWS {
            assert_eq!(pacer.withdraw(flow).unwrap(), spread(flow)[usize::from(flow == 0)..]);
            check_time();
        }
        assert_eq!(pacer.next_due().unwrap(), None);
    });
}

const SPAN: i64 = 10 * MILLISECOND;
const SMALL_FLOWS: u64 = 500;

#[derive(Clone, Copy, Debug)]
enum Call {
    Withdraw,
    Postpone(i64),
    PostponeTooFar,
}

/// Packets that are shared out among `flows`, and among `stamps` that are scattered over the span.
#[derive(Clone, Copy, Debug)]
struct Crowd {
    width: i64,
    stamps: i64,
    flows: u64,
}

/// Returns how long it takes to make `call` on each small flow, whose four packets are mixed in
/// with a crowd of `others`. Before each call, another packet joins the crowd, and if they're left
/// behind, a batch of one leaves.
fn time_among(others: u64, crowd: Crowd, place: Place, call: Call) -> Duration {
    let mut pacer = Pacer::new(crowd.width, 2 * SPAN).unwrap();
    let stamp = |n: u64| SPAN - n as i64 * 7919 % crowd.stamps * (SPAN / crowd.stamps);
    let other = |n| packet(SMALL_FLOWS + n % crowd.flows, stamp(n), &[]);
    let between = others / (4 * SMALL_FLOWS);
    for n in 0..4 * SMALL_FLOWS {
        pacer.enqueue(&packet(n % SMALL_FLOWS, stamp(n), &[0; 100]), 0).unwrap();
        (n * between..(n + 1) * between).for_each(|n| pacer.enqueue(&other(n), 0).unwrap());
    }

    // Whichever call comes first passes the slots that have ended, so that isn't counted.
    let now = place.now(SPAN);
    pacer.set_largest_batch(Some(1)).unwrap();
    let join_and_drain = |pacer: &mut Pacer, n| {
        pacer.enqueue(&other(n), now).unwrap();
        if place == Place::LeftBehind {
            assert_eq!(pacer.release(now).unwrap().len(), 1);
        }
    };
    join_and_drain(&mut pacer, 0);

    let start = processor_time();
    for flow in 0..SMALL_FLOWS {
        join_and_drain(&mut pacer, flow);
        let own = pacer.waiting_for(flow).unwrap().packets;
        match call {
            Call::Withdraw => assert_eq!(pacer.withdraw(flow).unwrap().len() as i64, own),
            Call::Postpone(delay) => assert_eq!(pacer.postpone(flow, delay, now).unwrap(), own),
            Call::PostponeTooFar => {
                assert_eq!(pacer.postpone(flow, 3 * SPAN, now).is_err(), own > 0)
            }
        }
    }
    processor_time() - start
}

// The allowance is for the cache, which a crowd doesn't fit in, and for a list that has to grow.
#[test]
fn a_call_on_a_flow_is_not_slowed_by_the_others_wherever_they_wait() {
    let calls = [Call::Withdraw, Call::Postpone(0), Call::Postpone(SPAN), Call::PostponeTooFar];
    for (width, stamps) in [(100, 1), (100, 100_000), (SPAN / 10, 100_000), (SPAN, 100_000)] {
        for flows in [1, FLOWS] {
            for place in [Place::Ahead, Place::OverdueBefore, Place::LeftBehind] {
                for call in calls {
                    let crowd = Crowd { width, stamps, flows };
                    let [alone, crowded] = [0, 100_000].map(|n| time_among(n, crowd, place, call));
                    assert!(
                        crowded < 10 * alone + Duration::from_millis(20),
                        "{call:?} took {crowded:?} in {crowd:?}, {place:?}, and {alone:?} alone"
                    );
                }
            }
        }
    }
}
