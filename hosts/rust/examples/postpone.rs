use stet_pacer::{stet, Pacer, Packet};

fn main() -> Result<(), stet::BoxError> {
    let mut pacer = Pacer::new(100_000, 50_000_000)?;
    for n in 0..40 {
        pacer.enqueue(&Packet { flow: 7, stamp: n * 430_000, payload: vec![0; 1200] }, 0)?;
    }

    // The sender is held up for 10 ms, by when 24 packets are due.
    let (delay, now) = (10_000_000, 10_000_000);
    println!("{} packets postponed", pacer.postpone(7, delay, now)?); // 40
    println!("{} due now", pacer.release(now)?.len()); // 1
    assert_eq!(pacer.next_due()?, Some(10_500_000));
    Ok(())
}
