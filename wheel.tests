fn wheel_with(width: Width, size: Size, stamps: [Int]) -> Wheel {
  var wheel = Wheel.new(width, size)
  for stamp in stamps { wheel.insert(Packet { stamp, payload: [] }) }
  wheel
}

fn Wheel.stamps_before(edit self, end: Int) -> List<Int> {
  var due = List<Packet>()
  @step_to(end, edit due)
  due.map(packet => packet.stamp)
}

test "a slot takes the stamps up to and including its tick" {
  var wheel = wheel_with(10, 4, [21, 10, 20, 1, 11])
  expect wheel.stamps_before(1) == []
  expect wheel.stamps_before(2) == [10, 1]
  expect wheel.stamps_before(3) == [20, 11]
  expect wheel.stamps_before(4) == [21]
}

test "a slot that's used again belongs to the later tick" {
  var wheel = wheel_with(10, 4, [10, 30])
  expect wheel.stamps_before(3) == [10]
  wheel.insert(Packet { stamp: 50, payload: [] })
  expect wheel.first_occupied() == 3
  expect wheel.stamps_before(5) == [30]
  expect wheel.first_occupied() == 5
  expect wheel.stamps_before(6) == [50]
  expect wheel.first_occupied() is none
}

test "the earliest slot is found on either side of the ring's end" {
  var wheel = Wheel.new(1, 70)
  start = each(1, 63, 64, 69, 70, 139)
  _ = wheel.stamps_before(start)
  for stamp in reverse start..start + 70 {
    wheel.insert(Packet { stamp, payload: [] })
    expect wheel.first_occupied() == stamp
  }
}
