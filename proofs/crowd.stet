part of crowd

proof fn cells_join(a: [Cell], b: [Cell]) {
  about packets_in(a + b)
  claim packets_in(a + b) == packets_in(a) + packets_in(b)
}

proof fn empty_cells_give_nothing(cells: [Cell]) {
  require every cell in cells { cell.packet is none }
  claim packets_in(cells) == []
}

proof fn other_cells_omit_flow(cells: [Cell], flow: u64) {
  require every cell in cells { not cell.is_of(flow) }
  claim with_flow(packets_in(cells), flow) == []
}

// Emptying a cell leaves out its packet, and the others stay in order.
proof fn emptying_a_cell(before: [Cell], after: [Cell], at: Int) {
  require 0 <= at < before.size
  require after == before.with_item_at(at, Cell { ..before[at], packet: none })

  spec front = packets_in(before[..at])
  spec back = packets_in(before[at + 1..])
  claim packets_in(after) == front + back
  claim if before[at].packet is some(packet) { packets_in(before) == front + [packet] + back }
  claim if is_in_order(packets_in(before)) { is_in_order(packets_in(after)) }
}
