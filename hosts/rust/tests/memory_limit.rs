//! Collects backlogs that are far larger than the memory that one call may use.
mod common;

use common::{packet, sender, Place, ScriptedClock};
use sender::{Flow, Sent};
use stet_pacer::stet::{block_on, ErrorKind, Limits};
use stet_pacer::{Amount, Limit, Pacer, Packet};

const MILLISECOND: i64 = 1_000_000;

fn one_mebibyte() -> Limits {
    Limits::new().memory(1 << 20)
}

#[test]
fn ten_thousand_packets_that_are_due_at_once_all_come_out() {
    let mut pacer = Pacer::new(100_000, 50 * MILLISECOND).unwrap();
    pacer.set_largest_batch(Some(500)).unwrap();
    let packets: Vec<Packet> = (0..10_000).map(|n| packet(1, n * 100, &[n as u8; 1200])).collect();
    for packet in &packets {
        pacer.enqueue(packet, 0).unwrap();
    }

    let mut batches = Vec::new();
    while pacer.next_due().unwrap().is_some() {
        batches.push(one_mebibyte().run(|| pacer.release(20 * MILLISECOND)).unwrap());
    }
    assert_eq!(batches.iter().map(Vec::len).collect::<Vec<_>>(), [500; 20]);
    assert!(batches.concat() == packets);
}

// With the tiny ones, the overdue packets take many times the limit inside the pacer.
#[test]
fn a_sender_flushes_a_backlog_of_large_or_tiny_packets() {
    for (count, size) in [(10_000, 1200), (1 << 20 | 1, 1)] {
        let mut sender = sender::<ScriptedClock>(40, 50 * MILLISECOND);
        sender.pacer.set_largest_batch(Some(500)).unwrap();
        let mut flow = Flow::new(1, 10);
        for _ in 0..count {
            assert_eq!(sender.send(&mut flow, vec![0; size]).unwrap(), Sent::Queued);
        }

        sender.clock.time.set(20 * MILLISECOND);
        block_on(one_mebibyte().over(sender.flush())).unwrap();
        let stamps = sender.link.delivered.iter().map(|(_, packet)| packet.stamp);
        assert!(stamps.eq((0..count).map(|n| n * 10)));
    }
}

// They're out of order, so the first batch from a slot has to sort it, and keep the rest.
#[test]
fn capped_batches_come_out_of_a_backlog_of_empty_packets() {
    let count = 33 << 13;
    for width in [1, 16, count] {
        let mut pacer = Pacer::new(width, count).unwrap();
        pacer.set_largest_batch(Some(500)).unwrap();
        for stamp in (1..=count).rev() {
            pacer.enqueue(&packet(1, stamp, &[]), 0).unwrap();
        }

        let mut stamps = Vec::new();
        while pacer.next_due().unwrap().is_some() {
            let batch = one_mebibyte().run(|| pacer.release(count)).unwrap();
            stamps.extend(batch.iter().map(|packet| packet.stamp));
        }
        assert!(stamps.into_iter().eq(1..=count));
    }
}

// The flow has its one slot nearly to itself, or shares it with 200,000 tiny packets.
#[test]
fn a_flow_whose_limit_fits_is_withdrawn_whatever_the_backlog() {
    let places = [Place::Ahead, Place::OverdueBefore, Place::LeftBehind];
    for (others, place) in
        [1, 200_000].into_iter().flat_map(|others| places.map(|place| (others, place)))
    {
        let mut pacer = Pacer::new(MILLISECOND, 50 * MILLISECOND).unwrap();
        pacer.set_largest_batch(Some(1)).unwrap();
        pacer.set_flow_limit(&Limit { packets: Some(500), bytes: Some(600_000) }).unwrap();
        for n in 0..others {
            pacer.enqueue(&packet(2 + n / 500, 1 + n as i64, &[0]), 0).unwrap();
        }
        let packets: Vec<Packet> = (1..=500).map(|n| packet(1, n * 100, &[0; 1200])).collect();
        for packet in &packets {
            pacer.enqueue(packet, 0).unwrap();
        }
        let now = place.now(MILLISECOND);
        pacer.enqueue(&packet(0, now, &[0]), now).unwrap();
        place.arrange(&mut pacer, MILLISECOND);

        assert!(one_mebibyte().run(|| pacer.withdraw(1)).unwrap() == packets);
    }
}

#[test]
fn a_withdrawal_that_is_too_large_to_return_is_lost_and_the_pacer_carries_on() {
    let mut pacer = Pacer::new(10, 100).unwrap();
    for _ in 0..10_000 {
        pacer.enqueue(&packet(1, 15, &[0; 1200]), 0).unwrap();
    }
    let other = packet(2, 31, &[0]);
    pacer.enqueue(&other, 0).unwrap();

    let error = one_mebibyte().run(|| pacer.withdraw(1)).unwrap_err();
    assert_eq!(error.kind, ErrorKind::AnswerLost);
    assert_eq!(pacer.waiting_in_all().unwrap(), Amount { packets: 1, bytes: 1 });
    assert_eq!(pacer.next_due().unwrap(), Some(40));
    assert_eq!(pacer.release(40).unwrap(), [other]);
}

// Each flow is many times the limit, and has one packet more than a power of two, which is when a
// list has the most spare room.
#[test]
fn a_flow_that_is_far_larger_than_the_limit_is_postponed() {
    let places = [Place::Ahead, Place::Overdue, Place::LeftBehind];
    for (count, size) in [(8193, 1200), (131_073, 1), (131_073, 0)] {
        for (width, place) in
            [1000, MILLISECOND].into_iter().flat_map(|width| places.map(|place| (width, place)))
        {
            let mut pacer = Pacer::new(width, 2 * MILLISECOND).unwrap();
            pacer.set_largest_batch(Some(1)).unwrap();
            pacer.enqueue(&packet(0, 0, &[0]), 0).unwrap();
            let payload = vec![0; size];
            for stamp in 1..=count {
                pacer.enqueue(&packet(1, stamp, &payload), 0).unwrap();
            }
            let now = place.arrange(&mut pacer, MILLISECOND);

            assert_eq!(one_mebibyte().run(|| pacer.postpone(1, MILLISECOND, now)).unwrap(), count);
            let expected = (1..=count).map(|stamp| packet(1, stamp + MILLISECOND, &payload));
            assert!(pacer.withdraw(1).unwrap().into_iter().eq(expected));
        }
    }
}

#[test]
fn a_quarter_of_a_million_overdue_empty_packets_are_postponed() {
    let (count, now) = (262_145, 262_145_000);
    let mut pacer = Pacer::new(1000, now).unwrap();
    for n in 1..=count {
        pacer.enqueue(&packet(1, n * 1000, &[]), 0).unwrap();
    }
    pacer.enqueue(&packet(3, now, &[0]), now).unwrap();

    assert_eq!(one_mebibyte().run(|| pacer.postpone(1, now, now)).unwrap(), count);
    assert_eq!(pacer.waiting_in_all().unwrap(), Amount { packets: count + 1, bytes: 1 });
}

/// How a flow of empty packets is spread, and what it's postponed into. Empty packets are the
/// hardest, since a call is allowed room in proportion to what the pacer holds.
#[derive(Clone, Copy, Debug)]
struct Spread {
    count: i64,
    in_each_slot: i64,
    /// How many packets another flow has in each slot that these are postponed into.
    others_in_each_slot: i64,
}

fn postpone_in_one_mebibyte(spread: Spread, place: Place) {
    let Spread { count, in_each_slot, others_in_each_slot } = spread;
    let (width, slots) = (1 << 20, (count + in_each_slot - 1) / in_each_slot);
    let span = slots * width;

    // A longer horizon than it needs would give the pacer more to hold.
    let turns = if place == Place::Ahead || others_in_each_slot > 0 { 2 } else { 1 };
    let mut pacer = Pacer::new(width, turns * span).unwrap();
    pacer.enqueue(&packet(0, 0, &[]), 0).unwrap();
    for n in 0..count {
        // Within a slot, they're out of order.
        let stamp = (n / in_each_slot + 1) * width - n % in_each_slot;
        pacer.enqueue(&packet(1, stamp, &[]), 0).unwrap();
    }
    for n in 0..slots * others_in_each_slot {
        pacer.enqueue(&packet(2, span + (n % slots + 1) * width, &[]), 0).unwrap();
    }

    let now = place.arrange(&mut pacer, span);
    let waiting = pacer.waiting_in_all().unwrap();
    let outcome = one_mebibyte().run(|| pacer.postpone(1, span, now));
    assert_eq!(outcome.unwrap_or_else(|error| panic!("{error} in {spread:?}, {place:?}")), count);
    assert_eq!(pacer.waiting_in_all().unwrap(), waiting);
}

// A list of 2^n items has no spare room, so the pacer holds least. With one more, it has to grow.
fn postpone_each_spread(place: Place) {
    for size in [1 << 15, 1 << 18] {
        for count in [size, size + 1] {
            for in_each_slot in [1, 4, 5, 32, 33, 1024, 1025, count] {
                let spread = Spread { count, in_each_slot, others_in_each_slot: 0 };
                postpone_in_one_mebibyte(spread, place);
            }
        }

        // Here it's the other flow's lists that have to grow, each for just one more packet.
        for others_in_each_slot in [1, 4, 32, 64, 1024, size] {
            let count = size / others_in_each_slot;
            let spread = Spread { count, in_each_slot: 1, others_in_each_slot };
            postpone_in_one_mebibyte(spread, place);
        }
    }
}

#[test]
fn a_postponement_fits_however_the_packets_are_spread() {
    use Place::*;
    std::thread::scope(|scope| {
        for place in [Ahead, Overdue, OverdueBefore, LeftBehind, LongOverdue] {
            scope.spawn(move || postpone_each_spread(place));
        }
    });
}

// The one slot that they go to last grows for the very last of them, or with up to half still to come.
#[test]
fn a_flow_that_is_postponed_into_one_slot_gives_up_its_room_as_it_goes() {
    for in_each_slot in [8, 16, 32] {
        for count in [33, 38, 44, 48, 56].map(|size| size << 13 | 1) {
            let spread = Spread { count, in_each_slot, others_in_each_slot: 0 };
            postpone_in_one_mebibyte(spread, Place::LongOverdue);
        }
    }
}
