fn wheel_with(width: Width, size: Size, stamps: [Int]) -> Wheel {
  require size > 0, stamps.all(stamp => 1 <= stamp.ceil_div(width) <= size)

  var wheel = Wheel.new(width, size)
  for stamp in stamps { wheel.insert(Packet { flow: 0, stamp, payload: [] }) }
  wheel
}

fn Wheel.stamps_before(edit self, end: Int) -> List<Int> {
  var backlog = Backlog.new(@width)
  @jump_to(end, edit backlog)
  backlog.take_earliest(Int.max_value()).map(packet => packet.stamp)
}

test "a slot takes the stamps up to and including its tick" {
  var wheel = wheel_with(10, 4, [21, 10, 20, 1, 11])
  expect wheel.stamps_before(1) == []
  expect wheel.stamps_before(2) == [1, 10]
  expect wheel.stamps_before(3) == [11, 20]
  expect wheel.stamps_before(4) == [21]
}

test "a slot that's used again belongs to the later tick" {
  var wheel = wheel_with(10, 4, [10, 30])
  expect wheel.stamps_before(3) == [10]
  wheel.insert(Packet { flow: 0, stamp: 50, payload: [] })
  expect wheel.first_occupied() == 3
  expect wheel.stamps_before(5) == [30]
  expect wheel.first_occupied() == 5
  expect wheel.stamps_before(6) == [50]
  expect wheel.first_occupied() is none
}

test "the earliest slot is found on either side of the ring's end" {
  var wheel = Wheel.new(1, 70)
  start = each(1, 63, 64, 69, 70, 139)
  _ = wheel.stamps_before(start)
  for stamp in reverse start..start + 70 {
    wheel.insert(Packet { flow: 0, stamp, payload: [] })
    expect wheel.first_occupied() == stamp
  }
}

test "a jump over many turns of the ring releases each packet once" {
  var wheel = wheel_with(1, 4, [3])
  expect wheel.stamps_before(10_000) == [3]
  expect wheel.next_tick == 10_000
}

test "a withdrawal takes one flow's packets, and frees a slot that it empties" {
  var wheel = Wheel.new(10, 4)
  for (flow, stamp) in [(1, 9), (1, 25), (2, 22), (1, 21), (2, 40)] {
    wheel.insert(Packet { flow: u64(flow), stamp, payload: [] })
  }

  var taken = List<Packet>()
  for tick in [3, 1] { wheel.withdraw_at(1, tick, edit taken) }
  expect taken.map(packet => packet.stamp) == [25, 21, 9]
  expect wheel.first_occupied() == 3
  expect wheel.stamps_before(5) == [22, 40]
}

// Each round inserts a packet at each of some offsets from the next tick, and then moves on.
test "jumping leaves what stepping does" (extra_slots: u8, rounds: List<(List<u8>, u8)>) {
  set_time_limit(120s)  // Checking the wheel's claims at each call is slow.

  size = 1 + Int(extra_slots)
  var jumper = Wheel.new(1, size), stepper = Wheel.new(1, size)
  var jumped = Backlog.new(1), stepped = Backlog.new(1)
  for (offsets, ticks) in rounds {
    for offset in offsets {
      stamp = stepper.next_tick + Int(offset) % size
      packet = Packet { flow: 0, stamp, payload: [offset, ticks] }
      jumper.insert(packet)
      stepper.insert(packet)
    }

    end = stepper.next_tick + ticks
    jumper.jump_to(end, edit jumped)
    stepper.step_to(end, edit stepped)
    expect jumped == stepped
    expect jumper.slots == stepper.slots and jumper.next_tick == stepper.next_tick
  }
}
