// Flow 0 has the first slot and the last, and each slot between has a flow of its own.
fn hundred_slots() -> Backlog {
  var backlog = Backlog.new(10)
  for tick in 1..=100 {
    backlog.insert(Packet { flow: u64((tick - 1) % 99), stamp: tick * 10, payload: [] })
  }

  backlog
}

fn Backlog.has_flow_at(self, flow: u64, tick: Int) -> Bool {
  @slot_at(tick) is some(slot) and slot.has_stamp_after(flow, 0)
}

test "slots that withdrawals empty don't pile up between those that stay" {
  var backlog = hundred_slots(), taken = List<Packet>()
  for tick in 2..100 {
    backlog.withdraw_at(u64(tick - 1), tick, edit taken)
    expect taken.size == tick - 1 and backlog.slots.size <= 2 * (100 - taken.size)
  }

  expect backlog.take_earliest(5).map(packet => packet.stamp) == [10, 1000]
  expect backlog.is_empty()
}

test "a backlog is empty once its last packet is withdrawn, from either end" {
  var backlog = hundred_slots(), taken = List<Packet>()
  step = each(1, 99, 37)
  for n in 0..100 {
    expect not backlog.is_empty()
    at = n * step % 100
    expect backlog.has_flow_at(u64(at % 99), at + 1)
    backlog.withdraw_at(u64(at % 99), at + 1, edit taken)
    expect not backlog.has_flow_at(u64(at % 99), at + 1)
  }

  expect backlog.is_empty() and taken.size == 100
}
