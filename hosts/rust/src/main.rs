//! Sends a second of video over a link with a small buffer, first in bursts and then paced. It runs
//! on a simulated clock, or with `--real-time` on the machine's.
use sender::clock::{SimulatedClock, SystemClock};
use sender::{link::Link, Flow, Sender};
use std::time::Duration;
use stet_pacer::stet::{block_on, BoxError};
use stet_pacer::{Pacer, SenderClock};

const MICROSECOND: i64 = 1_000;
const MILLISECOND: i64 = 1_000_000;
const SLOT_WIDTH: i64 = 100 * MICROSECOND;
const STRETCH: Duration = Duration::from_micros(300);

async fn send_video(name: &str, gap: i64, clock: impl SenderClock) -> Result<(), BoxError> {
    let pacer = Pacer::new(SLOT_WIDTH, 50 * MILLISECOND)?;
    let link = Link::new(80, 8); // 100 Mbit/s, with room for 8 packets.
    let mut sender = Sender { pacer, clock, link };
    let mut flow = Flow::new(1, gap);
    for frame in 0..50 {
        sender.run_until(frame * 20 * MILLISECOND).await?;
        for _ in 0..40 {
            sender.send(&mut flow, vec![0; 1200])?;
        }
    }
    sender.flush().await?;

    println!(
        "{name}: {} delivered, {} dropped by the link, {} refused, longest hold {} us, \
         {} held over a slot",
        sender.link.delivered.len(),
        sender.link.dropped,
        sender.pacer.refused_count()?,
        sender.link.longest_hold().ok_or("nothing was delivered")? / MICROSECOND,
        sender.link.held_over(SLOT_WIDTH),
    );
    Ok(())
}

fn main() -> Result<(), BoxError> {
    let is_real_time = match &std::env::args().skip(1).collect::<Vec<_>>()[..] {
        [] => false,
        [flag] if flag == "--real-time" => true,
        _ => return Err("usage: sender [--real-time]".into()),
    };

    for (name, gap) in
        [("bursts", 0), ("paced", 430 * MICROSECOND), ("too slow", 750 * MICROSECOND)]
    {
        if is_real_time {
            block_on(send_video(name, gap, SystemClock::new(STRETCH)))?;
        } else {
            block_on(send_video(name, gap, SimulatedClock::default()))?;
        }
    }
    Ok(())
}
