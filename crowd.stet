// Many packets in order, from which one flow's can be taken without visiting the others.

part proofs/crowd

import ./packet_lists { Packet, is_in_order, with_flow, without_flow }
import ./room { Thrift }

// Each flow's cells are chained together, from its last back to its first. A packet that leaves
// just empties its cell, so no other has to move.
pub type Crowd {
  cells: List<Cell> = [],

  // Where each flow's chain starts. A chain ends at any position that's before `first`.
  last_of: Map<u64, Int> = Map(),

  // The cells before this one are all empty.
  first: Size = 0,
  pub readonly size: Size = 0,

  // If this is true, the packets are also in order of stamp.
  pub readonly is_sorted: Bool = true,
  latest_stamp: Int = Int.min_value(),
}
  claim @first <= @cells.size and every at in 0..@first { @cells[at].packet is none }
  claim @size == @items().size
  claim every flow: u64 {
    is_last(@cells, @last_of.get(flow) else -1, flow, @first, @cells.size)
  }
  claim every at, cell in @cells {
    if cell.packet is some(packet) { is_last(@cells, cell.previous, packet.flow, @first, at) }
  }
  claim every packet in @items() { packet.stamp <= @latest_stamp }
  claim if @is_sorted { is_in_order(@items()) }

// `previous` is the position of the same flow's packet before this one.
type Cell { packet: Packet?, previous: Int }

// The packets, in the order they were added.
pub spec fn Crowd.items(self) -> [Packet] { packets_in(@cells) }

spec fn packets_in(cells: [Cell]) -> [Packet] { cells.filter_map(cell => cell.packet) }

spec fn Cell.is_of(self, flow: u64) -> Bool { @packet is some(packet) and packet.flow == flow }

// True if `last` is the position of the flow's last packet before `end`, or if there's no such
// packet and it's before `first`.
spec fn is_last(cells: [Cell], last: Int, flow: u64, first: Size, end: Int) -> Bool {
  -1 <= last < end <= cells.size
    and (last < first or cells[last].is_of(flow))
    and every at in last + 1..end { not cells[at].is_of(flow) }
}

pub fn Crowd.of(take packets: List<Packet>) -> Crowd {
  claim result.items() == old packets

  var crowd = Crowd {}
  crowd.cells.reserve_exact(packets.size)
  for packet in take packets { crowd.push(packet) }
  crowd
}

pub fn Crowd.into_list(take self) -> List<Packet> {
  claim result == old @items()

  var packets = List<Packet>()
  packets.reserve_exact(@size)
  for cell in take @cells {
    if take cell.packet is some(packet) { packets.push(packet) }
  }

  packets
}

// Returns true once so many cells are empty that the crowd should be built again.
pub fn Crowd.is_sparse(self) -> Bool { Thrift.usual.should_shrink(@size, @cells.size) }

pub fn Crowd.push(edit self, take packet: Packet) {
  claim @items() == old @items() + [old packet]

  previous = @last_of.put(packet.flow, @cells.size) else -1
  if packet.stamp < @latest_stamp { @is_sorted = false } else { @latest_stamp = packet.stamp }
  @cells.push(Cell { packet, previous })
  @size += 1
}

// Returns true if one of a flow's packets is stamped after `time`.
pub fn Crowd.has_stamp_after(self, flow: u64, time: Int) -> Bool {
  claim result == any packet in @items() { packet.flow == flow and packet.stamp > time }

  var at = @last_of.get(flow) else -1
  while at >= @first {
    invariant -1 <= at < @cells.size and (at < @first or @cells[at].is_of(flow))
    invariant every later in at + 1..@cells.size {
      if @cells[later].packet is some(packet) { not packet.is_after(flow, time) }
    }

    decreases at + 1

    cell = @cells[at]
    if cell.packet is some(packet) and packet.stamp > time { return true }
    at = cell.previous
  }

  false
}

// Moves a flow's packets to the end of `taken`.
pub fn Crowd.take_flow(edit self, flow: u64, edit taken: List<Packet>) {
  claim taken == old taken + with_flow(old @items(), flow)
  claim @items() == without_flow(old @items(), flow)

  start = taken.size
  while @pop_last_of(flow) is some(packet) {
    invariant with_flow(@items(), flow) + taken[start..].reversed() == with_flow(old @items(), flow)
    decreases @size

    taken.push(packet)
  }

  taken[start..].reverse()
}

fn Crowd.pop_last_of(edit self, flow: u64) -> Packet? {
  claim without_flow(@items(), flow) == without_flow(old @items(), flow)
  claim match result {
    some(packet) =>
      with_flow(@items(), flow) + [packet] == with_flow(old @items(), flow) and @size < old @size
    none => with_flow(old @items(), flow) == [] and identical(self, old self)
  }

  at = @last_of.get(flow) else -1
  if at < @first {
    proof other_cells_omit_flow(@cells, flow)
    return none
  }

  spec before = @cells
  packet = @cells[at].packet.take()
  proof emptying_a_cell(before, @cells, at)
  proof other_cells_omit_flow(before[at + 1..], flow)
  @last_of[flow] = @cells[at].previous
  @size -= 1
  packet
}

// Removes and returns the first `most` packets, or all of them if there are fewer.
pub fn Crowd.take_first(edit self, most: Int) -> List<Packet> {
  proved require most > 0
  claim result + @items() == old @items() and result.size == min(most, old @size)

  var taken = List<Packet>()
  taken.reserve_exact(min(most, @size))
  while taken.size < most { taken.push(@pop_first() else break) }

  taken
}

fn Crowd.pop_first(edit self) -> Packet? {
  claim match result {
    some(packet) => [packet] + @items() == old @items()
    none => old @items() == [] and @items() == []
  }

  while @first < @cells.size and @cells[@first].packet is none { @first += 1 }

  if @first == @cells.size { return none }

  spec before = @cells
  packet = @cells[@first].packet.take()
  proof emptying_a_cell(before, @cells, @first)
  proof empty_cells_give_nothing(before[..@first])
  @first += 1
  @size -= 1
  packet
}
