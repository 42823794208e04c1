// A list of packets that are taken from the front, and that gives up its room as they go.

import ./packet_lists { Packet }
import ./room { Peak }

pub type Drain { reversed: List<Packet>, most: Peak }

// The packets that are left.
pub spec fn Drain.items(self) -> [Packet] { @reversed.reversed() }

pub fn Drain.of(take packets: List<Packet>) -> Drain {
  claim result.items() == old packets

  packets.reverse()
  Drain { most: Peak.new(packets.size), reversed: packets }
}

pub fn Drain.take_first(edit self) -> Packet {
  proved require @items().size > 0
  claim result == (old @items())[0] and @items() == (old @items())[1..]

  packet = @reversed.remove(@reversed.size - 1)
  if @most.fall_to(@reversed.size, :moving) { @reversed.shrink_to_fit() }
  packet
}
