use stet_pacer::{stet, Limit, Pacer, PacerEnqueueFailure, Packet};

fn main() -> Result<(), stet::BoxError> {
    let mut pacer = Pacer::new(100_000, 50_000_000)?;
    pacer.set_flow_limit(&Limit { packets: Some(2), bytes: Some(64_000) })?;
    for n in 0..3 {
        let packet = Packet { flow: 7, stamp: n * 1_000_000, payload: vec![0; 1200] };
        match pacer.enqueue(&packet, 0) {
            Err(stet::Error::Failed(PacerEnqueueFailure::FlowFull(_))) => println!("{n} refused"),
            other => other?,
        }
    }
    println!("{} bytes waiting", pacer.waiting_for(7)?.bytes); // 2400

    // The connection closes.
    println!("{} packets withdrawn", pacer.withdraw(7)?.len()); // 2
    assert_eq!(pacer.next_due()?, None);
    Ok(())
}
