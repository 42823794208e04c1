//! Runs the sender on generated flows, beside a plain list of the packets that it has accepted.
//! The seeds are fixed, and a failure prints its own.
mod common;

use common::{poll_once, sender, unless_clock_panics, Reading, ScriptedClock, Sleep};
use sender::{Flow, Sender, Sent};
use std::ops::RangeInclusive;
use std::pin::pin;
use std::task::Poll;
use stet_pacer::stet::{block_on, Error};
use stet_pacer::SenderClockSleepUntil::{Canceled, Malformed, TimedOut};
use stet_pacer::{Amount, Limit, PacerPostponeFailure, Packet};

const RUNS: u64 = 4000;

/// The runs from this seed on keep changing their largest batch.
const FIRST_CAPPED: u64 = 1000;

/// Those from this seed on also keep changing their limits and gaps, and withdrawing flows.
const FIRST_LIMITED: u64 = 2000;

/// And those from this seed on also keep postponing flows.
const FIRST_POSTPONED: u64 = 3000;

/// SplitMix64.
struct Random(u64);

impl Random {
    fn within(&mut self, range: RangeInclusive<i64>) -> i64 {
        self.0 = self.0.wrapping_add(0x9e37_79b9_7f4a_7c15);
        let mut bits = (self.0 ^ self.0 >> 30).wrapping_mul(0xbf58_476d_1ce4_e5b9);
        bits = (bits ^ bits >> 27).wrapping_mul(0x94d0_49bb_1331_11eb);
        range.start() + ((bits ^ bits >> 31) % (range.end() - range.start() + 1) as u64) as i64
    }

    fn one_of<T: Copy>(&mut self, choices: &[T]) -> T {
        choices[self.within(0..=choices.len() as i64 - 1) as usize]
    }
}

fn amount_of<'a>(packets: impl Iterator<Item = &'a Packet>) -> Amount {
    let sizes: Vec<i64> = packets.map(|packet| packet.payload.len() as i64).collect();
    Amount { packets: sizes.len() as i64, bytes: sizes.iter().sum() }
}

fn is_over(limit: &Limit, amount: Amount) -> bool {
    limit.packets.is_some_and(|most| amount.packets > most)
        || limit.bytes.is_some_and(|most| amount.bytes > most)
}

struct ModelFlow {
    real: Flow,
    gap: i64,
    turn: i64,
}

struct Run {
    seed: u64,
    random: Random,
    width: i64,
    horizon: i64,
    sender: Sender<ScriptedClock>,
    flows: Vec<ModelFlow>,
    /// Every packet that was accepted and not withdrawn, in the order that they should leave.
    accepted: Vec<Packet>,
    flow_limit: Limit,
    pacer_limit: Limit,
    /// What became of each packet that was sent.
    sent: Vec<Sent>,
    withdrawn: usize,
    postponed: usize,
    failed_postponements: usize,
    failed_calls: usize,
    dropped_calls: usize,
}

impl Drop for Run {
    fn drop(&mut self) {
        if std::thread::panicking() {
            eprintln!("seed {}, width {}, horizon {}", self.seed, self.width, self.horizon);
        }
    }
}

impl Run {
    fn new(seed: u64) -> Run {
        let mut random = Random(seed);
        let width = random.one_of(&[1, 2, 7, 10, 100_000, 1 << 36]);

        // The larger counts are on both sides of where the bitmap's words end, at each level.
        let slots = random.one_of(&[0, 1, 2, 5, 20, 62, 63, 64, 4094, 4095, 4096, 10_000]);
        let horizon = slots * width + random.one_of(&[0, 0, width / 2, width - 1]);
        let sender = sender::<ScriptedClock>(width, horizon);
        sender.clock.time.set(random.one_of(&[0, 1, 1_799_000_000_000_000_003]));

        let flows = (0..random.within(1..=4) as u64).map(|number| {
            let (near, far) = (random.within(0..=3 * width), random.within(0..=horizon / 3));
            let gap = random.one_of(&[0, 1, width, near, near, far, far, horizon, horizon + 1]);
            ModelFlow { real: Flow::new(number, gap), gap, turn: 0 }
        });
        let flows = flows.collect();
        Run {
            seed,
            random,
            width,
            horizon,
            sender,
            flows,
            accepted: Vec::new(),
            flow_limit: Limit { packets: None, bytes: None },
            pacer_limit: Limit { packets: None, bytes: None },
            sent: Vec::new(),
            withdrawn: 0,
            postponed: 0,
            failed_postponements: 0,
            failed_calls: 0,
            dropped_calls: 0,
        }
    }

    fn now(&self) -> i64 {
        self.sender.clock.time.get()
    }

    fn due(&self, packet: &Packet) -> i64 {
        (packet.stamp + self.width - 1) / self.width * self.width
    }

    fn waiting(&self) -> &[Packet] {
        &self.accepted[self.sender.link.delivered.len()..]
    }

    /// Returns a time that's between a slot ago and a few turns of the wheel ahead.
    fn some_time(&mut self) -> i64 {
        let reach = self.random.one_of(&[1, 2 * self.width, self.horizon / 2, 3 * self.horizon]);
        let time = self.now() + self.random.within(0..=reach);
        let next_due = self.waiting().first().map_or(time, |packet| self.due(packet));
        self.random.one_of(&[time, time, time, time - self.width, next_due, next_due - 1])
    }

    fn send(&mut self) {
        let mut payload = (self.sent.len() as u32).to_le_bytes().to_vec();
        payload.extend((0..self.random.within(0..=20)).map(|_| self.random.within(0..=255) as u8));
        let chosen = self.random.within(0..=self.flows.len() as i64 - 1) as usize;
        let stamp = self.flows[chosen].turn.max(self.now());
        let packet = Packet { flow: chosen as u64, stamp, payload };

        let with_it = || self.waiting().iter().chain([&packet]);
        let of_its_flow = amount_of(with_it().filter(|other| other.flow == packet.flow));
        let expected = if stamp - self.now() > self.horizon {
            Sent::BeyondHorizon
        } else if is_over(&self.flow_limit, of_its_flow) {
            Sent::FlowFull
        } else if is_over(&self.pacer_limit, amount_of(with_it())) {
            Sent::PacerFull
        } else {
            Sent::Queued
        };

        let flow = &mut self.flows[chosen];
        assert_eq!(self.sender.send(&mut flow.real, packet.payload.clone()).unwrap(), expected);
        self.sent.push(expected);
        if expected == Sent::Queued {
            flow.turn = stamp + flow.gap;
            self.accept(packet);
        }
    }

    fn accept(&mut self, packet: Packet) {
        let place = self.accepted.iter().filter(|other| other.stamp <= packet.stamp).count();
        self.accepted.insert(place, packet);
    }

    fn count(&self, outcome: Sent) -> i64 {
        self.sent.iter().filter(|&&sent| sent == outcome).count() as i64
    }

    fn change_limits(&mut self) {
        let mut up_to = |most| {
            let bound = Some(self.random.within(0..=most));
            self.random.one_of(&[bound, None])
        };
        self.flow_limit = Limit { packets: up_to(8), bytes: up_to(120) };
        self.pacer_limit = Limit { packets: up_to(16), bytes: up_to(240) };
        self.sender.pacer.set_flow_limit(&self.flow_limit).unwrap();
        self.sender.pacer.set_pacer_limit(&self.pacer_limit).unwrap();
    }

    /// May withdraw a flow, and may change its gap.
    fn change_a_flow(&mut self) {
        let chosen = self.random.within(0..=self.flows.len() as i64 - 1) as usize;
        let now = self.now();
        let flow = &mut self.flows[chosen];
        if self.random.one_of(&[true, false]) {
            let waiting = self.accepted.split_off(self.sender.link.delivered.len());
            let (taken, kept): (Vec<_>, Vec<_>) =
                waiting.into_iter().partition(|packet| packet.flow == chosen as u64);
            assert_eq!(self.sender.withdraw(&mut flow.real).unwrap(), taken);
            flow.turn = taken.first().map_or(flow.turn, |first| first.stamp.max(now));
            self.accepted.extend(kept);
            self.withdrawn += taken.len();
        }
        if self.random.one_of(&[true, false, false]) {
            flow.gap = self.random.within(0..=3 * self.width);
            flow.real.set_gap(flow.gap);
        }
        self.check();
    }

    fn postpone_a_flow(&mut self) {
        let chosen = self.random.within(0..=self.flows.len() as i64 - 1) as usize;
        let (now, latest) = (self.now(), self.now() + self.horizon);
        let (mut moved, kept): (Vec<_>, Vec<_>) =
            self.waiting().iter().cloned().partition(|packet| packet.flow == chosen as u64);
        let room = moved.last().map_or(0, |last| latest - last.stamp);
        let (near, far) = (self.random.within(0..=3 * self.width), self.random.within(0..=room));
        let delay = self.random.one_of(&[0, near, near, far, far, room, room + 1]);
        for packet in &mut moved {
            packet.stamp = (packet.stamp + delay).max(now / self.width * self.width);
        }

        let outcome = self.sender.postpone(&mut self.flows[chosen].real, delay);
        if moved.iter().any(|packet| packet.stamp > latest) {
            let error = *outcome.unwrap_err().downcast().unwrap();
            assert!(matches!(error, Error::Failed(PacerPostponeFailure::BeyondHorizon(_))));
            self.failed_postponements += 1;
        } else {
            assert_eq!(outcome.unwrap(), moved.len() as i64);
            self.flows[chosen].turn += delay;
            self.postponed += moved.len();
            self.accepted.truncate(self.sender.link.delivered.len());
            self.accepted.extend(kept);
            moved.into_iter().for_each(|packet| self.accept(packet));
        }
        self.check();
    }

    /// Writes what's due by `until`, or with none, all that's queued.
    fn write(&mut self, until: Option<i64>) {
        let start = self.now();
        match until {
            Some(time) => block_on(self.sender.run_until(time)).unwrap(),
            None => block_on(self.sender.flush()).unwrap(),
        }
        self.check_written(until.map(|time| time.max(start)));
    }

    /// Does what `write` does, on a clock that fails, panics, reads out of range, wakes early and
    /// is up to `delay` late. It gives up on some waits, and calls again until a call succeeds.
    fn write_with_faults(&mut self, until: Option<i64>, delay: i64) {
        let clock = self.sender.clock.clone();
        for _ in 0..self.random.within(0..=12) {
            let slow = Reading::MovesBy(self.random.within(0..=delay));
            let wild = self.random.one_of(&[i64::MIN, -1, (1 << 62) + 1, i64::MAX]);
            let bad =
                self.random.one_of(&[Reading::Fails, Reading::Panics, Reading::Misreads(wild)]);
            let reading = self.random.one_of(&[Reading::Works, Reading::Works, slow, bad]);
            clock.readings.borrow_mut().push_back(reading);

            let off = Sleep::EndsLateBy(self.random.within(-2 * self.width..=delay));
            let cut_off = Sleep::Answers(self.random.one_of(&[Canceled, TimedOut, Malformed]));
            let bad = self.random.one_of(&[Sleep::Fails, Sleep::Panics]);
            let sleep = self.random.one_of(&[off, off, Sleep::Waits, Sleep::Waits, cut_off, bad]);
            clock.sleeps.borrow_mut().push_back(sleep);
        }

        let script_left = || clock.readings.borrow().len() + clock.sleeps.borrow().len();
        loop {
            let (start, left) = (self.now(), script_left());
            if self.try_write(until, delay) {
                self.check_written(until.map(|time| time.max(start)));
                break;
            }
            assert!(script_left() < left, "it failed with nothing wrong");
            self.check();
        }
        clock.readings.take();
        clock.sleeps.take();
    }

    /// Makes one call, and returns false if it fails, panics or is dropped.
    fn try_write(&mut self, until: Option<i64>, delay: i64) -> bool {
        let clock = self.sender.clock.clone();
        let mut call = pin!(async {
            match until {
                Some(time) => self.sender.run_until(time).await,
                None => self.sender.flush().await,
            }
        });
        loop {
            let Some(poll) = unless_clock_panics(|| poll_once(call.as_mut())) else {
                self.failed_calls += 1;
                return false;
            };
            if let Poll::Ready(outcome) = poll {
                self.failed_calls += usize::from(outcome.is_err());
                return outcome.is_ok();
            }

            let asked = *clock.asked.borrow().last().unwrap();
            let other = self.random.within(clock.time.get()..=asked + delay);
            let (is_woken, is_dropped) =
                self.random.one_of(&[(true, false), (true, false), (true, true), (false, true)]);
            if is_woken {
                clock.wake_at(self.random.one_of(&[asked, other]));
            }
            if is_dropped {
                self.dropped_calls += 1;
                return false;
            }
        }
    }

    fn check_written(&self, until: Option<i64>) {
        match until {
            Some(time) => {
                assert!(self.now() >= time);
                assert!(self.waiting().iter().all(|packet| self.due(packet) > time));
            }
            None => assert_eq!(self.waiting(), []),
        }
    }

    /// Checks the rules that hold at every moment, whatever the clock does.
    fn check(&self) {
        let delivered = &self.sender.link.delivered;
        assert_eq!(self.sender.link.dropped, 0);
        assert!(delivered.len() <= self.accepted.len());
        for ((written, packet), expected) in delivered.iter().zip(&self.accepted) {
            assert_eq!(packet, expected);
            assert!((packet.stamp..=self.now()).contains(written), "{packet:?} at {written}");
        }

        let pacer = &self.sender.pacer;
        assert_eq!(pacer.refused_count().unwrap(), self.count(Sent::BeyondHorizon));
        assert_eq!(pacer.flow_full_count().unwrap(), self.count(Sent::FlowFull));
        assert_eq!(pacer.pacer_full_count().unwrap(), self.count(Sent::PacerFull));
        assert_eq!(pacer.waiting_in_all().unwrap(), amount_of(self.waiting().iter()));
        for flow in 0..self.flows.len() as u64 {
            let waiting = self.waiting().iter().filter(|packet| packet.flow == flow);
            assert_eq!(pacer.waiting_for(flow).unwrap(), amount_of(waiting));
        }
    }

    /// Sends bursts of packets, with a call of `write` after each, and ends with a flush.
    fn play(&mut self, write: impl Fn(&mut Run, Option<i64>)) {
        for _ in 0..self.random.within(1..=25) {
            if self.seed >= FIRST_CAPPED {
                let largest = self.random.one_of(&[Some(1), Some(1), Some(2), Some(5), None]);
                self.sender.pacer.set_largest_batch(largest).unwrap();
            }
            if self.seed >= FIRST_LIMITED {
                self.change_limits();
                self.change_a_flow();
            }
            for _ in 0..self.random.within(0..=10) {
                self.send();
            }
            if self.seed >= FIRST_LIMITED {
                self.change_a_flow();
            }
            if self.seed >= FIRST_POSTPONED {
                self.postpone_a_flow();
            }
            let until = (self.random.within(1..=10) > 1).then(|| self.some_time());
            write(self, until);
            self.check();
        }
        write(self, None);
        self.check();
    }

    fn check_none_was_held(&self) {
        for (written, packet) in &self.sender.link.delivered {
            assert!(written - packet.stamp < self.width, "{packet:?} at {written}");
            assert_eq!(*written, self.due(packet));
        }
    }
}

#[test]
fn on_a_perfect_clock_it_wakes_and_writes_just_when_each_slot_ends() {
    let (mut accepted, mut refused, mut ties) = (0, 0, 0);
    let (mut flow_full, mut pacer_full, mut withdrawn) = (0, 0, 0);
    let (mut postponed, mut too_far) = (0, 0);
    for seed in 0..RUNS {
        let mut run = Run::new(seed);
        run.play(|run, until| {
            let mut wakes: Vec<i64> = run.waiting().iter().map(|packet| run.due(packet)).collect();
            wakes.retain(|&due| until.is_none_or(|time| due <= time));
            wakes.extend(until);
            wakes.retain(|&time| time > run.now());
            wakes.dedup();

            run.write(until);
            assert_eq!(run.sender.clock.asked.take(), wakes);
        });
        run.check_none_was_held();

        accepted += run.accepted.len();
        refused += run.count(Sent::BeyondHorizon);
        flow_full += run.count(Sent::FlowFull);
        pacer_full += run.count(Sent::PacerFull);
        withdrawn += run.withdrawn;
        postponed += run.postponed;
        too_far += run.failed_postponements;
        ties += run.accepted.windows(2).filter(|pair| pair[0].stamp == pair[1].stamp).count();
    }
    assert!(accepted > 60_000 && refused > 20_000 && ties > 10_000, "{accepted} {refused} {ties}");
    assert!(flow_full > 3000 && pacer_full > 3000, "{flow_full} {pacer_full}");
    assert!(withdrawn > 3000, "{withdrawn}");
    assert!(postponed > 3000 && too_far > 500, "{postponed} {too_far}");
}

#[test]
fn errors_early_wakes_and_dropped_waits_lose_and_delay_nothing() {
    let (mut failed, mut dropped) = (0, 0);
    for seed in 0..RUNS {
        let mut run = Run::new(seed);
        run.play(|run, until| run.write_with_faults(until, 0));
        run.check_none_was_held();

        failed += run.failed_calls;
        dropped += run.dropped_calls;
    }
    assert!(failed > 20_000 && dropped > 4000, "{failed} {dropped}");
}

#[test]
fn a_sender_that_is_also_late_keeps_the_order_and_writes_all_that_is_overdue() {
    let mut late = 0;
    for seed in 0..RUNS {
        let mut run = Run::new(seed);
        run.play(|run, until| {
            // It's busy for a while, and sends again, before it gets to write.
            let delay = run.random.one_of(&[1, 2 * run.width, 2 * run.horizon]);
            run.sender.clock.time.set(run.now() + run.random.within(0..=delay));
            if run.seed >= FIRST_POSTPONED {
                run.change_a_flow();
                run.postpone_a_flow();
            }
            run.send();
            run.write_with_faults(until, delay);
        });

        let delivered = run.sender.link.delivered.iter();
        late += delivered.filter(|(written, packet)| *written > run.due(packet)).count();
    }
    assert!(late > 20_000, "{late}");
}
