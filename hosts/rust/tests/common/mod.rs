//! What several of the test files share.
#![allow(dead_code)] // Each of them is a crate of its own, and uses only a part of this.
use sender::{link::Link, Flow, Sender};
use std::cell::{Cell, RefCell};
use std::collections::VecDeque;
use stet_pacer::{stet::BoxError, Pacer, SenderClock, SenderClockSleepUntil};

/// What happens at one reading of a `ScriptedClock`.
#[derive(Clone, Copy, Debug)]
pub enum Reading {
    Works,
    Fails,
    /// The clock first moves by this much, which may be negative.
    MovesBy(i64),
}

/// A simulated clock that follows a script, and works perfectly once that runs out.
#[derive(Default)]
pub struct ScriptedClock {
    pub time: Cell<i64>,
    pub readings: RefCell<VecDeque<Reading>>,
}

impl SenderClock for ScriptedClock {
    fn now(&self) -> Result<i64, BoxError> {
        match self.readings.borrow_mut().pop_front().unwrap_or(Reading::Works) {
            Reading::Works => {}
            Reading::Fails => return Err("the clock can't be read".into()),
            Reading::MovesBy(change) => self.time.set(self.time.get() + change),
        }
        Ok(self.time.get())
    }

    async fn sleep_until(&self, time: i64) -> Result<SenderClockSleepUntil, BoxError> {
        self.time.set(self.time.get().max(time));
        Ok(SenderClockSleepUntil::Woke)
    }
}

/// Returns a sender whose link takes no time and drops nothing.
pub fn sender<C: Default>(slot_width: i64, horizon: i64) -> Sender<C> {
    Sender {
        pacer: Pacer::new(slot_width, horizon).unwrap(),
        clock: C::default(),
        link: Link::new(0, 1),
    }
}

pub fn send_all(sender: &mut Sender<impl SenderClock>, flow: &mut Flow, names: &str) -> Vec<bool> {
    names.bytes().map(|name| sender.send(flow, vec![name]).unwrap()).collect()
}

/// Returns each delivered packet's name and the time of its write, as in "a@10 b@20".
pub fn writes(link: &Link) -> String {
    let writes =
        link.delivered.iter().map(|(time, packet)| format!("{}@{time}", packet.payload[0] as char));
    writes.collect::<Vec<_>>().join(" ")
}
