// A simulated network, which loses, repeats, delays and reorders packets, and can be split.
import random
import ./ids { NodeId }
import ./node { Packet }
import ./times { Millis, Span, Time }

pub type Percent = Int where 0 <= it <= 100

// For a while, these nodes can reach each other but none of the rest.
pub data Split { side: List<NodeId>, during: Span }

pub data Conditions {
  loss: Percent = 0,
  repeats: Percent = 0,
  max_delay: Millis = 1,  // Each copy of a packet takes from 1 ms to this long.
  splits: List<Split> = [],
} where max_delay > 0

pub data Totals {
  sent: Int = 0,
  bytes: Int = 0,
  largest: Int = 0,
  lost: Int = 0,
  repeated: Int = 0,
  cut_off: Int = 0,  // copies that a split stopped
}

data InFlight { arrives: Time, from: NodeId, packet: Packet }

fn arrives_first(a: InFlight, b: InFlight) -> Bool { a.arrives < b.arrives }

pub type Network {
  conditions: Conditions,
  rng: random.Rng,
  in_flight: Heap<InFlight> = Heap(),
  pub readonly totals: Totals = Totals {},
}

pub spec fn Network.carries(self, packet: Packet) -> Bool {
  any sent in @in_flight.unordered() { sent.packet == packet }
}

pub fn Network.new(conditions: Conditions, take rng: random.Rng) -> Network {
  claim every packet: Packet { not result.carries(packet) }

  Network { conditions, rng }
}

pub fn Network.send(edit self, from: NodeId, packet: Packet, now: Time) {
  claim every other: Packet {
    if @carries(other) { other == packet or (old self).carries(other) }
  }

  @totals.sent += 1
  @totals.bytes += packet.bytes.size
  @totals.largest = max(@totals.largest, packet.bytes.size)
  if @rng.below(100) < @conditions.loss {
    @totals.lost += 1
    return
  }

  @launch(from, packet, now)
  if @rng.below(100) < @conditions.repeats {
    @totals.repeated += 1
    @launch(from, packet, now)
  }
}

// The next packet that has arrived by now. A split stops those that would arrive while it lasts.
pub fn Network.next_arrival(edit self, now: Time) -> Packet? {
  // No packet is changed or made up on the way.
  claim every packet: Packet {
    if result == packet or @carries(packet) { (old self).carries(packet) }
  }

  while @in_flight.peek() is some(next) and next.arrives <= now {
    arrival = try @in_flight.pop(arrives_first)
    if not @is_split(arrival.from, arrival.packet.to, arrival.arrives) { return arrival.packet }
    @totals.cut_off += 1
  }

  none
}

fn Network.launch(edit self, from: NodeId, packet: Packet, now: Time) {
  arrives = now + 1 + @rng.below(@conditions.max_delay)
  @in_flight.push(InFlight { arrives, from, packet }, arrives_first)
}

fn Network.is_split(self, a: NodeId, b: NodeId, time: Time) -> Bool {
  @conditions.splits.any(split => split.during.has(time) and split.side.has(a) != split.side.has(b))
}
