// Counts the packets that are waiting, for each flow and in all, and knows which slots each
// flow's are in.

part proofs/ledger

import ./packet_lists {
  Packet, next_is_first, payload_bytes, place_of, removing_a_flow, removing_keeps_each_stamp,
  with_flow, with_stamp, without_flow,
}
import ./room { Peak }
import ./ticks { Width, tick_for, tick_of }

// A number of packets, and the size of their payloads together.
pub data Amount { packets: Int, bytes: Int }

const nothing = Amount { packets: 0, bytes: 0 }

pub type Ledger {
  pub readonly width: Width,
  pub readonly total: Amount = nothing,

  // Only the flows that have packets waiting.
  accounts: Map<u64, Account> = Map(),
  most_accounts: Peak = Peak.new(),

  // The packets that are being counted, in the order they were added.
  pub readonly packets: ProofOnly<List<Packet>> = proof_only([]),
}
  claim every method { @width == old @width }
  claim @total.measures(@packets)
  claim every flow: u64 {
    match @accounts.get(flow) {
      some(account) =>
        account.amount.packets > 0 and account.describes(with_flow(@packets, flow), @width)
      none => with_flow(@packets, flow) == []
    }
  }

type Account {
  amount: Amount = nothing,

  // How many of the flow's packets are due at each tick that has any.
  ticks: Map<Int, Int> = Map(),
  most_ticks: Peak = Peak.new(),
}
  claim every _, count in @ticks { count > 0 }

spec fn Account.describes(self, packets: [Packet], width: Width) -> Bool {
  @amount.measures(packets) and every tick: Int { @count(tick) == count_at(packets, tick, width) }
}

spec fn Account.count(self, tick: Int) -> Int { @ticks.get(tick) else 0 }

spec fn count_at(packets: [Packet], tick: Int, width: Width) -> Int {
  packets.count(packet => tick_for(packet.stamp, width) == tick)
}

pub spec fn Amount.measures(self, packets: [Packet]) -> Bool {
  @packets == packets.size and @bytes == payload_bytes(packets)
}

pub fn Ledger.new(width: Width) -> Ledger {
  claim result.width == width and result.packets == []

  Ledger { width }
}

pub fn Ledger.amount_of(self, flow: u64) -> Amount {
  claim result.measures(with_flow(@packets, flow))

  @accounts.get(flow)?.amount else nothing
}

// Returns the ticks at which a flow's packets are due.
pub fn Ledger.ticks_of(self, flow: u64) -> List<Int> {
  claim every stamp: Int {
    if with_stamp(with_flow(@packets, flow), stamp) != [] { result.has(tick_for(stamp, @width)) }
  }

  proof stamps_have_ticks(with_flow(@packets, flow), @width)
  account = @accounts.get(flow) else return []
  prove account.describes(with_flow(@packets, flow), @width)
  prove every tick: Int {
    if count_at(with_flow(@packets, flow), tick, @width) > 0 { account.ticks.keys().has(tick) }
  }

  account.ticks.keys()
}

pub fn Ledger.add(edit self, packet: Packet) {
  claim @packets == old @packets + [packet]

  @total.add(packet)
  @accounts.get_or_insert(packet.flow, Account {}).add(packet, @width)
  @most_accounts.rise_to(@accounts.size)
  @packets = proof_only(@packets + [packet])
}

// Stops counting the packets of a batch, which have to be the first of those with their stamps.
pub fn Ledger.remove_batch(edit self, batch: [Packet]) {
  proved require every stamp: Int {
    with_stamp(batch, stamp).is_prefix_of(with_stamp(@packets, stamp))
  }

  claim every stamp: Int {
    with_stamp(batch, stamp) + with_stamp(@packets, stamp) == with_stamp(old @packets, stamp)
  }

  for at, packet in batch {
    invariant every stamp: Int {
      with_stamp(batch[..at], stamp) + with_stamp(@packets, stamp)
        == with_stamp(old @packets, stamp)
    }

    proof next_is_first(batch, at, @packets, old @packets)
    @remove(packet)
  }

  @shrink_if_sparse()
}

fn Ledger.remove(edit self, packet: Packet) {
  proved require with_stamp(@packets, packet.stamp).first() == packet
  claim every stamp: Int {
    with_stamp([packet], stamp) + with_stamp(@packets, stamp) == with_stamp(old @packets, stamp)
  }

  spec at = place_of(@packets, packet.stamp)
  proof removing_keeps_each_stamp(@packets, packet)
  proof removing_from_a_flow(@packets, at, @width)
  spec own = with_flow(@packets, packet.flow)
  spec rest = with_flow(@packets.without(at), packet.flow)
  prove count_at(rest, tick_for(packet.stamp, @width), @width) >= 0 and payload_bytes(rest) >= 0
  prove payload_bytes(@packets.without(at)) >= 0
  @total.remove(packet)
  edit account = @accounts[packet.flow]
  prove account.describes(own, @width)
  account.remove(packet, @width)
  prove account.describes(rest, @width)
  if account.amount.packets == 0 { @accounts.swap_remove(packet.flow) }
  @packets = proof_only(@packets.without(at))
}

// Stops counting all of a flow's packets, and returns the ticks at which they were due.
pub fn Ledger.remove_flow(edit self, flow: u64) -> List<Int> {
  claim @packets == without_flow(old @packets, flow)

  // The ticks are just those where the flow had packets, so a withdrawal visits no other slot.
  claim every tick: Int {
    result.has(tick) == (count_at(with_flow(old @packets, flow), tick, @width) > 0)
  }

  claim every stamp: Int {
    if with_stamp(with_flow(old @packets, flow), stamp) != [] {
      result.has(tick_for(stamp, @width))
    }
  }

  proof removing_a_flow(@packets, flow)
  proof stamps_have_ticks(with_flow(@packets, flow), @width)
  account = @accounts.swap_remove(flow) else return []
  prove account.amount.packets > 0
    and account.amount.bytes >= 0
    and @total.packets >= 0
    and @total.bytes >= 0
  @total.packets -= account.amount.packets
  @total.bytes -= account.amount.bytes
  @packets = proof_only(without_flow(@packets, flow))
  @shrink_if_sparse()
  account.ticks.keys()
}

fn Ledger.shrink_if_sparse(edit self) {
  claim @packets == old @packets

  if @most_accounts.fall_to(@accounts.size) { @accounts.shrink_to_fit() }
}

fn Account.add(edit self, packet: Packet, width: Width) {
  proved require @count(tick_for(packet.stamp, width)) <= @amount.packets
  claim @amount.packets == old @amount.packets + 1
  claim @amount.bytes == old @amount.bytes + packet.payload.size
  claim every tick: Int {
    @count(tick)
      == (old self).count(tick) + if tick == tick_for(packet.stamp, width) { 1 } else { 0 }
  }

  @amount.add(packet)
  @ticks.increment(tick_of(packet.stamp, width))
  @most_ticks.rise_to(@ticks.size)
}

fn Account.remove(edit self, packet: Packet, width: Width) {
  proved require @amount.packets > 0, @amount.bytes >= 0, @count(tick_for(packet.stamp, width)) > 0
  claim @amount.packets == old @amount.packets - 1
  claim @amount.bytes == old @amount.bytes - packet.payload.size
  claim every tick: Int {
    @count(tick)
      == (old self).count(tick) - if tick == tick_for(packet.stamp, width) { 1 } else { 0 }
  }

  @amount.remove(packet)
  tick = tick_of(packet.stamp, width)
  edit count = @ticks[tick]
  count -= 1
  if count == 0 { @ticks.swap_remove(tick) }
  if @most_ticks.fall_to(@ticks.size) { @ticks.shrink_to_fit() }
}

fn Amount.add(edit self, packet: Packet) {
  @packets += 1
  @bytes = @bytes.checked_add(packet.payload.size) else panic("2^63 bytes can't fit in memory")
}

fn Amount.remove(edit self, packet: Packet) {
  proved require @packets > 0, @bytes >= 0

  @packets -= 1
  @bytes -= packet.payload.size
}
