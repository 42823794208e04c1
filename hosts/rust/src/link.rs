//! A simulated link, which sends at a fixed rate and drops what doesn't fit in its buffer.
use std::collections::VecDeque;
use stet_pacer::Packet;

pub struct Link {
    nanos_per_byte: i64,
    buffer_packets: usize,
    /// When each packet in the buffer will have been sent.
    finish_times: VecDeque<i64>,
    /// Each packet that got through, with the time at which it was written.
    pub delivered: Vec<(i64, Packet)>,
    pub dropped: usize,
}

impl Link {
    pub fn new(nanos_per_byte: i64, buffer_packets: usize) -> Link {
        Link {
            nanos_per_byte,
            buffer_packets,
            finish_times: VecDeque::new(),
            delivered: Vec::new(),
            dropped: 0,
        }
    }

    pub fn write(&mut self, packet: Packet, now: i64) {
        while self.finish_times.front().is_some_and(|&finish| finish <= now) {
            self.finish_times.pop_front();
        }
        if self.finish_times.len() >= self.buffer_packets {
            self.dropped += 1;
            return;
        }

        let start = self.finish_times.back().copied().unwrap_or(now);
        self.finish_times.push_back(start + packet.payload.len() as i64 * self.nanos_per_byte);
        self.delivered.push((now, packet));
    }

    /// Returns the longest time between a delivered packet's stamp and its write.
    pub fn longest_hold(&self) -> Option<i64> {
        self.holds().max()
    }

    /// Returns how many delivered packets were written more than `limit` after their stamps.
    pub fn held_over(&self, limit: i64) -> usize {
        self.holds().filter(|&hold| hold > limit).count()
    }

    fn holds(&self) -> impl Iterator<Item = i64> + '_ {
        self.delivered.iter().map(|(written, packet)| written - packet.stamp)
    }
}
