type SmallFlow = u64 where it <= 3
type SmallStamp = Int where 0 <= it <= 5
type Change = push(SmallFlow, SmallStamp) | pop_first | take_flow(SmallFlow) | rebuild

test "a crowd agrees with a list" (changes: List<Change>) {
  var crowd = Crowd.of([]), model = List<Packet>()
  for number, change in changes {
    match change {
      :push(flow, stamp) => {
        packet = Packet { flow, stamp, payload: copy "{number}".bytes }
        crowd.push(packet)
        model.push(packet)
      }
      :pop_first => {
        expect crowd.pop_first() == model.first()
        if not model.is_empty() { model.remove(0) }
      }
      :take_flow(flow) => {
        var taken = copy model
        crowd.take_flow(flow, edit taken)
        expect taken == model + model.filter(packet => packet.flow == flow)
        model.retain(packet => packet.flow != flow)
      }
      :rebuild => {
        crowd = Crowd.of(crowd.into_list())
        expect crowd.is_sorted == model.map(packet => packet.stamp).is_sorted()
      }
    }

    expect crowd.size == model.size
    for flow in u64(0)..4 {
      expect crowd.has_stamp_after(flow, 3) == model.any(packet => packet.is_after(flow, 3))
    }
  }

  expect crowd.into_list() == model
}
