fn numbered(count: Size) -> List<Packet> {
  List.filled_by(count, n => Packet { flow: u64(n % 5), stamp: 7 - n % 7, payload: [u8.wrap(n)] })
}

fn slot_with(packets: [Packet]) -> Slot {
  var slot = Slot.of([])
  for packet in packets { slot.push(packet) }
  slot
}

fn Slot.taken(edit self, flow: u64) -> List<Packet> {
  var taken = List<Packet>()
  @take_flow(flow, edit taken)
  taken
}

test "a slot gives up its flows one by one, whatever its size" {
  var model = numbered(each(0, 1, 32, 33, 34, 200))
  var slot = slot_with(model)
  for flow in [3, 9, 0, 4, 2, 1].map(number => u64(number)) {
    expect slot.has_stamp_after(flow, 6) == model.any(packet => packet.is_after(flow, 6))
    expect not slot.has_stamp_after(flow, 7)
    expect slot.taken(flow) == model.filter(packet => packet.flow == flow)
    model.retain(packet => packet.flow != flow)

    var rest = copy slot
    expect rest.take_all() == model and rest.is_empty()
  }
}

test "a slot is drained in order of stamp, and ties in the order they were added" {
  packets = numbered(each(1, 32, 33, 200))
  most = each(1, 3, 40, 200)
  var slot = slot_with(packets), model = packets.sorted_by(packet => packet.stamp)
  while not model.is_empty() {
    expect slot.take_earliest(most) == model.first_items(most)
    model.remove_range(0, min(most, model.size))
    expect slot.size() == model.size
  }
}

test "a slot is only a crowd while it has many packets" {
  expect slot_with(numbered(32)) is :few(_)
  var slot = slot_with(numbered(33))
  expect slot is :many(_)
  for flow in u64(0)..4 { _ = slot.taken(flow) }
  expect slot is :few(_)
}
