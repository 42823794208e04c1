mod common;

use common::{packet, send_all, sender, writes, ScriptedClock, Sleep};
use sender::clock::{SimulatedClock, SystemClock};
use sender::Sent::{BeyondHorizon, FlowFull, PacerFull, Queued};
use sender::{link::Link, Flow, Sender};
use std::process::Command;
use stet_pacer::stet::{block_on, Error};
use stet_pacer::{BeyondHorizon as TooFar, Limit, Pacer, PacerPostponeFailure};

#[test]
fn two_flows_are_spread_out_and_merged() {
    let mut sender = sender::<SimulatedClock>(10, 1000);
    send_all(&mut sender, &mut Flow::new(1, 150), "abc");
    send_all(&mut sender, &mut Flow::new(2, 148), "xyz");
    block_on(sender.flush()).unwrap();
    assert_eq!(writes(&sender.link), "a@0 x@0 y@150 b@150 z@300 c@300");
    assert_eq!(sender.clock.sleeps(), 2);
}

#[test]
fn each_packet_is_written_with_the_number_of_its_flow() {
    let mut sender = sender::<SimulatedClock>(10, 1000);
    let numbers = [u64::MAX, 0, 1 << 63];
    for number in numbers {
        send_all(&mut sender, &mut Flow::new(number, 100), "a");
    }
    block_on(sender.flush()).unwrap();
    assert!(sender.link.delivered.iter().map(|(_, packet)| packet.flow).eq(numbers));
}

#[test]
fn a_refused_packet_does_not_use_up_its_turn() {
    let (mut sender, mut flow) = (sender::<SimulatedClock>(10, 100), Flow::new(1, 100));
    assert_eq!(
        send_all(&mut sender, &mut flow, "abcd"),
        [Queued, Queued, BeyondHorizon, BeyondHorizon]
    );
    block_on(sender.run_until(105)).unwrap();
    assert_eq!(send_all(&mut sender, &mut flow, "e"), [Queued]);
    block_on(sender.flush()).unwrap();
    assert_eq!(writes(&sender.link), "a@0 b@100 e@200");
    assert_eq!(sender.pacer.refused_count().unwrap(), 2);
}

#[test]
fn a_packet_that_is_refused_for_room_does_not_use_up_its_turn() {
    let mut sender = sender::<SimulatedClock>(10, 1000);
    sender.pacer.set_flow_limit(&Limit { packets: Some(2), bytes: None }).unwrap();
    sender.pacer.set_pacer_limit(&Limit { packets: None, bytes: Some(3) }).unwrap();
    let (mut first, mut second) = (Flow::new(1, 100), Flow::new(2, 70));
    assert_eq!(send_all(&mut sender, &mut first, "abc"), [Queued, Queued, FlowFull]);
    assert_eq!(send_all(&mut sender, &mut second, "xy"), [Queued, PacerFull]);
    block_on(sender.run_until(50)).unwrap();
    assert_eq!(send_all(&mut sender, &mut first, "c"), [Queued]);
    assert_eq!(send_all(&mut sender, &mut second, "y"), [Queued]);
    block_on(sender.flush()).unwrap();
    assert_eq!(writes(&sender.link), "a@0 x@0 y@70 b@100 c@200");
}

#[test]
fn a_turn_too_late_to_count_is_refused_and_does_not_wrap_around_to_now() {
    let (mut sender, mut flow) = (sender::<SimulatedClock>(10, 100), Flow::new(1, i64::MAX));
    block_on(sender.run_until(1)).unwrap();
    assert_eq!(send_all(&mut sender, &mut flow, "abc"), [Queued, BeyondHorizon, BeyondHorizon]);
    block_on(sender.flush()).unwrap();
    assert_eq!(writes(&sender.link), "a@10");
    assert_eq!(sender.pacer.refused_count().unwrap(), 2);
}

#[test]
fn an_idle_flow_does_not_save_up_a_burst() {
    let mut sender = sender::<SimulatedClock>(10, 1000);
    block_on(sender.run_until(5003)).unwrap();
    send_all(&mut sender, &mut Flow::new(1, 100), "ab");
    block_on(sender.flush()).unwrap();
    assert_eq!(writes(&sender.link), "a@5010 b@5110");
}

#[test]
fn a_flow_can_be_withdrawn_and_sent_again_at_a_new_pace() {
    let (mut sender, mut flow) = (sender::<SimulatedClock>(10, 1000), Flow::new(1, 100));
    sender.pacer.set_flow_limit(&Limit { packets: Some(2), bytes: None }).unwrap();
    assert_eq!(send_all(&mut sender, &mut flow, "xyz"), [Queued, Queued, FlowFull]);
    block_on(sender.run_until(50)).unwrap();
    assert_eq!(writes(&sender.link), "x@0");
    assert_eq!(send_all(&mut sender, &mut flow, "z"), [Queued]);

    assert_eq!(sender.withdraw(&mut flow).unwrap(), [packet(1, 100, b"y"), packet(1, 200, b"z")]);
    flow.set_gap(300);
    assert_eq!(send_all(&mut sender, &mut flow, "yz"), [Queued, Queued]);
    block_on(sender.flush()).unwrap();
    assert_eq!(writes(&sender.link), "x@0 y@100 z@400");
}

#[test]
fn after_overdue_packets_are_withdrawn_the_turn_is_the_present() {
    let (mut sender, mut flow) = (sender::<ScriptedClock>(10, 1000), Flow::new(1, 100));
    send_all(&mut sender, &mut flow, "abc");
    sender.clock.time.set(150);
    assert_eq!(sender.withdraw(&mut flow).unwrap().len(), 3);
    send_all(&mut sender, &mut flow, "de");
    block_on(sender.flush()).unwrap();
    assert_eq!(writes(&sender.link), "d@150 e@250");
}

#[test]
fn neither_an_empty_withdrawal_nor_a_new_gap_moves_the_turn() {
    let (mut sender, mut flow) = (sender::<SimulatedClock>(10, 1000), Flow::new(1, 100));
    send_all(&mut sender, &mut flow, "a");
    block_on(sender.run_until(50)).unwrap();
    assert_eq!(sender.withdraw(&mut flow).unwrap(), []);
    flow.set_gap(20);
    send_all(&mut sender, &mut flow, "bc");
    block_on(sender.flush()).unwrap();
    assert_eq!(writes(&sender.link), "a@0 b@100 c@120");
}

/// Returns the demo's sender and link, with 40 packets queued 430 us apart, and their flow.
fn sender_with_a_frame_of_video() -> (Sender<ScriptedClock>, Flow) {
    let pacer = Pacer::new(100_000, 50_000_000).unwrap();
    let mut sender = Sender { pacer, clock: ScriptedClock::default(), link: Link::new(80, 8) };
    let mut flow = Flow::new(1, 430_000);
    for _ in 0..40 {
        assert_eq!(sender.send(&mut flow, vec![0; 1200]).unwrap(), Queued);
    }
    (sender, flow)
}

#[test]
fn a_sender_that_was_held_up_postpones_its_flow_and_the_link_drops_nothing() {
    let (mut sender, mut flow) = sender_with_a_frame_of_video();
    sender.clock.time.set(10_000_000);
    assert_eq!(sender.postpone(&mut flow, 10_000_000).unwrap(), 40);
    assert_eq!(sender.send(&mut flow, vec![0; 1200]).unwrap(), Queued);
    block_on(sender.flush()).unwrap();

    let delivered = &sender.link.delivered;
    assert_eq!((delivered.len(), sender.link.dropped), (41, 0));
    assert_eq!([0, 1, 40].map(|n| delivered[n].0), [10_000_000, 10_500_000, 27_200_000]);
    assert_eq!(delivered[40].1.stamp, 27_200_000);
}

#[test]
fn a_flow_keeps_its_pace_even_if_its_turn_passed_while_the_sender_was_held_up() {
    let (mut sender, mut flow) = (sender::<ScriptedClock>(10, 1000), Flow::new(1, 100));
    send_all(&mut sender, &mut flow, "ab");
    sender.clock.time.set(5000);
    assert_eq!(sender.postpone(&mut flow, 5000).unwrap(), 2);
    send_all(&mut sender, &mut flow, "c");
    block_on(sender.flush()).unwrap();
    assert_eq!(writes(&sender.link), "a@5000 b@5100 c@5200");
}

#[test]
fn the_turn_is_put_off_even_if_nothing_was_waiting() {
    for (now, expected) in [(50, "a@0 b@170"), (150, "a@0 b@170"), (500, "a@0 b@500")] {
        let (mut sender, mut flow) = (sender::<SimulatedClock>(10, 1000), Flow::new(1, 100));
        send_all(&mut sender, &mut flow, "a");
        block_on(sender.run_until(now)).unwrap();
        assert_eq!(sender.postpone(&mut flow, 70).unwrap(), 0);
        send_all(&mut sender, &mut flow, "b");
        block_on(sender.flush()).unwrap();
        assert_eq!(writes(&sender.link), expected);
    }
}

#[test]
fn after_overdue_packets_are_withdrawn_the_turn_is_put_off_from_that_time() {
    let (mut sender, mut flow) = (sender::<ScriptedClock>(10, 1000), Flow::new(1, 100));
    send_all(&mut sender, &mut flow, "ab");
    sender.clock.time.set(150);
    assert_eq!(sender.withdraw(&mut flow).unwrap().len(), 2);
    sender.clock.time.set(170);
    assert_eq!(sender.postpone(&mut flow, 60).unwrap(), 0);
    send_all(&mut sender, &mut flow, "c");
    block_on(sender.flush()).unwrap();
    assert_eq!(writes(&sender.link), "c@210");
}

#[test]
fn a_postponement_that_fails_says_why_and_the_turn_stays() {
    let (mut sender, mut flow) = (sender::<ScriptedClock>(10, 1000), Flow::new(1, 100));
    sender.clock.time.set(50);
    send_all(&mut sender, &mut flow, "ab");
    let mut failure = |now, delay| {
        sender.clock.time.set(now);
        let error = sender.postpone(&mut flow, delay).unwrap_err();
        *error.downcast::<Error<PacerPostponeFailure>>().unwrap()
    };
    assert!(matches!(failure(49, 5), Error::Failed(PacerPostponeFailure::ClockWentBack(_))));
    assert!(matches!(failure(50, -1), Error::Call(_)));
    assert!(matches!(
        failure(50, 901),
        Error::Failed(PacerPostponeFailure::BeyondHorizon(TooFar { latest: 1050 }))
    ));

    send_all(&mut sender, &mut flow, "c");
    block_on(sender.flush()).unwrap();
    assert_eq!(writes(&sender.link), "a@50 b@150 c@250");
}

#[test]
fn a_turn_that_is_put_off_too_far_to_count_does_not_wrap_around_to_now() {
    let (mut sender, mut flow) = (sender::<SimulatedClock>(10, 100), Flow::new(1, 10));
    for _ in 0..2 {
        assert_eq!(sender.postpone(&mut flow, i64::MAX).unwrap(), 0);
        assert_eq!(send_all(&mut sender, &mut flow, "a"), [BeyondHorizon]);
    }
}

// Each frame takes longer to make than it lasts, so each time to run until has already passed.
#[test]
fn a_sender_that_has_fallen_behind_still_writes_what_is_due() {
    let (mut sender, mut flow) = (sender::<ScriptedClock>(10, 1000), Flow::new(1, 50));
    for (frame, names) in [(1, "ab"), (2, "cd"), (3, "ef")] {
        sender.clock.time.set(frame * 120);
        send_all(&mut sender, &mut flow, names);
        block_on(sender.run_until(frame * 100)).unwrap();
    }
    assert_eq!(writes(&sender.link), "a@120 b@240 c@240 d@360 e@360");
    assert_eq!(*sender.clock.asked.borrow(), []);
}

// The wake for 10 comes at 35, after the time to run until.
#[test]
fn a_late_wake_writes_all_that_is_due_whatever_the_largest_batch() {
    for largest in [None, Some(1), Some(2), Some(5)] {
        let mut sender = sender::<ScriptedClock>(10, 1000);
        sender.pacer.set_largest_batch(largest).unwrap();
        sender.clock.time.set(1);
        send_all(&mut sender, &mut Flow::new(1, 0), "abc");
        send_all(&mut sender, &mut Flow::new(2, 25), "def");
        sender.clock.sleeps.borrow_mut().push_back(Sleep::EndsLateBy(25));
        block_on(sender.run_until(20)).unwrap();
        assert_eq!(writes(&sender.link), "a@35 b@35 c@35 d@35 e@35", "{largest:?}");

        block_on(sender.flush()).unwrap();
        assert!(writes(&sender.link).ends_with("e@35 f@60"));
    }
}

#[test]
fn what_comes_due_during_a_late_last_sleep_is_written_by_the_next_run() {
    let mut sender = sender::<ScriptedClock>(10, 1000);
    send_all(&mut sender, &mut Flow::new(1, 100), "abc");
    sender.clock.sleeps.borrow_mut().push_back(Sleep::EndsLateBy(200));
    block_on(sender.run_until(50)).unwrap();
    assert_eq!((writes(&sender.link).as_str(), sender.clock.time.get()), ("a@0", 250));
    block_on(sender.run_until(50)).unwrap();
    assert_eq!(writes(&sender.link), "a@0 b@250 c@250");
}

#[test]
fn a_hold_up_during_the_wait_for_a_batch_gives_a_burst_whatever_the_largest_batch() {
    for largest in [None, Some(1)] {
        let (mut sender, _) = sender_with_a_frame_of_video();
        sender.pacer.set_largest_batch(largest).unwrap();
        sender.clock.sleeps.borrow_mut().push_back(Sleep::EndsLateBy(10_000_000));
        block_on(sender.run_until(500_000)).unwrap();
        assert_eq!((sender.link.delivered.len(), sender.link.dropped), (9, 16));
        assert_eq!(sender.pacer.waiting_in_all().unwrap().packets, 15);
    }
}

#[test]
fn the_link_drops_what_overflows_its_buffer() {
    let mut link = Link::new(10, 2);
    for (name, now) in [(b'a', 0), (b'b', 0), (b'c', 9), (b'd', 10), (b'e', 19)] {
        link.write(packet(1, now, &[name]), now);
    }
    assert_eq!((writes(&link).as_str(), link.dropped), ("a@0 b@0 d@10", 2));
}

// Packet d waits longest, but the link drops it.
#[test]
fn the_link_counts_the_delivered_packets_that_were_held_over_a_limit() {
    let mut link = Link::new(10, 3);
    for (name, stamp) in [(b'a', 39), (b'b', 40), (b'c', 41), (b'd', 0)] {
        link.write(packet(1, stamp, &[name]), 50);
    }
    assert_eq!([8, 9, 10, 11].map(|limit| link.held_over(limit)), [3, 2, 1, 0]);
}

// How late a packet is depends on the machine's scheduler, so real_clock.rs checks that apart.
#[test]
fn on_the_real_clock_packets_leave_in_order_and_never_early() {
    let mut sender = sender::<SystemClock>(50_000, 1_000_000_000);
    let names = "abcdefghijklmnopqrstuvwxyz";
    send_all(&mut sender, &mut Flow::new(1, 730_000), names);
    block_on(sender.flush()).unwrap();

    let delivered = &sender.link.delivered;
    assert!(delivered.iter().map(|(_, packet)| packet.payload[0]).eq(names.bytes()));
    assert!(delivered.iter().all(|(written, packet)| *written >= packet.stamp));
}

#[test]
fn the_demo_shows_that_pacing_avoids_drops() {
    let output = Command::new(env!("CARGO_BIN_EXE_sender")).output().unwrap();
    assert!(output.status.success());
    assert_eq!(
        String::from_utf8(output.stdout).unwrap(),
        "bursts: 400 delivered, 1600 dropped by the link, 0 refused, longest hold 0 us, \
         0 held over a slot\n\
         paced: 2000 delivered, 0 dropped by the link, 0 refused, longest hold 90 us, \
         0 held over a slot\n\
         too slow: 1374 delivered, 0 dropped by the link, 626 refused, longest hold 50 us, \
         0 held over a slot\n"
    );
}

#[test]
fn the_demo_refuses_an_unknown_flag() {
    let output = Command::new(env!("CARGO_BIN_EXE_sender")).arg("--fast").output().unwrap();
    assert_eq!(output.status.code(), Some(1));
    assert_eq!(output.stdout, []);
    assert!(String::from_utf8(output.stderr).unwrap().contains("usage: sender [--real-time]"));
}
