test "a drain gives its packets in order, whether or not it's long enough to shrink" {
  packets = List.filled_by(each(1, 3, 2001), stamp => Packet { flow: 0, stamp, payload: [] })
  var drain = Drain.of(packets)
  for packet in packets { expect drain.take_first() == packet }
}
