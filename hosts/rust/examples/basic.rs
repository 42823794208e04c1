use sender::clock::SystemClock;
use stet_pacer::{stet, Pacer, Packet, SenderClock};

fn main() -> Result<(), stet::BoxError> {
    let clock = SystemClock::default();
    let mut pacer = Pacer::new(100_000, 50_000_000)?; // Slots of 100 us, and a horizon of 50 ms.
    let now = clock.now()?;
    for n in 0..3 {
        let stamp = now + i64::from(n) * 1_000_000;
        pacer.enqueue(&Packet { flow: 1, stamp, payload: vec![n] }, now)?;
    }

    while pacer.next_due()?.is_some() {
        for packet in stet::block_on(pacer.next_batch(&clock))? {
            println!("sending {:?}", packet.payload);
        }
    }
    Ok(())
}
