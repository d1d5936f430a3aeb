import ./estimate { Gap }
import ./helpers { news }
import ./register { Mark }
import ./sketch { entry_count }

const small = Settings { nodes: 3, precision: 10, horizon: 1000, grace: 50, budget: 64 }

fn cluster() -> List<Node> { List.filled_by(3, id => Node.new(id, small, 0)) }

// Runs a round each millisecond, in which the `linked` nodes get each other's packets twice.
fn gossip(edit nodes: List<Node>, linked: [Int], from: Time, until: Time) {
  for now in from..until {
    for id in linked {
      ask = nodes[id].round(now) else panic("it has peers")
      if not linked.has(ask.to) { continue }
      for _ in 0..2 {
        if nodes[ask.to].receive(ask.bytes, now) is some(part) {
          _ = nodes[id].receive(part.bytes, now)
        }
      }
    }
  }
}

test "a viewer that two nodes saw is counted once by all" {
  var nodes = cluster()
  for (id, viewer) in [(0, u64(7)), (1, 7), (1, 8), (2, 9)] { nodes[id].see(0, viewer, 5) }
  gossip(edit nodes, [0, 1, 2], 10, 30)
  for edit node in nodes {
    answer = node.estimate([0], 1000, 30)
    expect answer.viewers.round() == 3.0 and answer.gaps.is_empty()
  }
}

test "one gossip carries every campaign, and a viewer of several is counted once" {
  var nodes = List.filled_by(3, id => Node.new(id, Settings { ..small, campaigns: 64 }, 0))
  for (id, campaign, viewer) in [(0, 0, u64(7)), (1, 63, 7), (1, 63, 8), (2, 1, 9)] {
    nodes[id].see(campaign, viewer, 5)
  }

  gossip(edit nodes, [0, 1, 2], 10, 30)
  for edit node in nodes {
    expect node.estimate([0], 1000, 30).viewers.round() == 1.0
    expect node.estimate([2], 1000, 30).viewers.round() == 0.0
    expect node.estimate([0, 63], 1000, 30).viewers.round() == 2.0
    expect node.estimate([0, 1, 63], 1000, 30).viewers.round() == 3.0
  }
}

test "a quiet node is named even if it has never shown the campaign" {
  var nodes = List.filled_by(3, id => Node.new(id, Settings { ..small, campaigns: 2 }, 0))
  nodes[0].see(0, 7, 5)
  nodes[2].see(1, 8, 5)
  gossip(edit nodes, [0, 1, 2], 10, 30)
  gossip(edit nodes, [0, 1], 190, 200)
  expect nodes[1].estimate([0], 1000, 200).gaps is [Gap { node: 2, .. }]
}

test "a window has its first millisecond, but not the current one" {
  var node = Node.new(0, small, 0)
  for now in 10..=13 { node.see(0, u64(now), now) }
  for length in 0..=4 {
    expect node.estimate([0], length, 13).viewers.round() == F64(min(length, 3))
  }
}

test "news is passed on after its node has gone quiet" {
  var nodes = cluster()
  nodes[0].see(0, 7, 5)
  gossip(edit nodes, [0, 1], 10, 20)
  gossip(edit nodes, [1, 2], 190, 200)
  answer = nodes[2].estimate([0], 1000, 200)
  expect answer.viewers.round() == 1.0
  expect answer.gaps is [Gap { node: 0, from, until: none }] and 10 <= from < 20
}

test "a restarted node gets its sketch back, and names itself for what was lost" {
  var nodes = cluster()
  for viewer in 0..200 { nodes[0].see(0, u64(viewer), 5) }
  gossip(edit nodes, [0, 1, 2], 10, 60)
  before = nodes[0].estimate([0], 1000, 60).viewers
  nodes[0].see(0, 999, 60)
  nodes[0] = Node.new(0, small, 70)
  gossip(edit nodes, [0, 1, 2], 70, 150)
  for edit node in nodes {
    answer = node.estimate([0], 1000, 150)
    expect answer.viewers == before
    expect answer.gaps is [Gap { node: 0, until: some(70), .. }]
    expect node.estimate([0], 80, 150).gaps.is_empty()
  }
}

test "a view lasts for just as long as the longest window" {
  var node = Node.new(0, Settings { ..small, nodes: 1 }, 0)
  node.see(0, 7, 5)
  expect node.round(1005) is none
  expect node.estimate([0], 1000, 1005).viewers.round() == 1.0
  expect node.estimate([0], 1001, 1005) fails WindowTooLong {}
  _ = node.round(1006)
  expect entry_count(node.known.sketch) == 0
}

// Node 0's answer to an ask from node 1, which knows nothing and has the start of one bulletin.
fn answer_to(edit node: Node, stamp: Time, received: Size, now: Time) -> Part? {
  ask = wire.encode_ask(Ask { sender: 1, stamp, received, lacks: [] }, 64)
  packet = try node.receive(ask, now)
  some(:part(part)) = wire.decode_message(packet.bytes) else panic("an answer is a part")
  part
}

test "a second bulletin for a peer waits for a stamp of its own" {
  var node = Node.new(0, small, 0)
  first = answer_to(edit node, 0, 0, 10) else panic("it has a stamp")
  expect first.stamp == 10
  expect answer_to(edit node, 0, 0, 10) == first  // A repeated ask is still answered.
  expect answer_to(edit node, 10, first.total, 10) is none
  expect answer_to(edit node, 10, first.total, 11)?.stamp == 11
}

test "a restarted node doesn't use a stamp that its previous life may have" {
  var node = Node.new(0, small, 10)
  expect answer_to(edit node, 0, 0, 10) is none
  expect answer_to(edit node, 0, 0, 11)?.stamp == 11
}

test "a restarted node ignores a bulletin from before the restart, and gets a new one" {
  var nodes = cluster()
  nodes[0].see(0, 7, 5)
  gossip(edit nodes, [0, 1], 10, 30)

  // This bulletin only has the latest changes, and is delayed until after the restart.
  ask = Ask { sender: 1, stamp: 30, received: 0, lacks: nodes[1].lacks() }
  late = nodes[0].receive(wire.encode_ask(ask, 64), 40) else panic("it answers")
  nodes[1] = Node.new(1, small, 41)
  _ = nodes[1].receive(late.bytes, 42)
  expect nodes[1].known.coverage[0].spans.is_empty()

  gossip(edit nodes, [0, 1], 42, 50)
  expect nodes[1].estimate([0], 50, 50).viewers.round() == 1.0
}

test "a half-sent bulletin that's older than the longest window is replaced" {
  var nodes = cluster()
  for viewer in 0..200 { nodes[0].see(0, u64(viewer), 5) }
  gossip(edit nodes, [0, 1], 10, 14)
  expect nodes[1].peers[0].incoming.received > 0 and entry_count(nodes[1].known.sketch) == 0

  nodes[0].see(0, 7, 1500)
  gossip(edit nodes, [0, 1], 2000, 2005)
  expect nodes[1].known.sketch == nodes[0].known.sketch
  expect nodes[1].estimate([0], 1000, 2005).viewers.round() == 1.0
}

test "a peer that has pruned more recently isn't sent the whole sketch again" {
  var nodes = cluster()
  nodes[0].see(0, 7, 500)
  gossip(edit nodes, [0, 1], 1100, 1110)
  _ = nodes[1].round(1200)
  ask = Ask { sender: 1, stamp: 1200, received: 0, lacks: nodes[1].lacks() }
  _ = nodes[0].receive(wire.encode_ask(ask, 64), 1200)
  sent = nodes[0].peers[1].outgoing else panic("it answers")
  expect sent.stamp == 1200
  expect wire.decode_bulletin(sent.bytes) is some(bulletin) and bulletin.entries.is_empty()
}

fn whole_bulletin(sender: NodeId, bulletin: Bulletin) -> List<u8> {
  wire.encode_part(sender, 10, wire.encode_bulletin(bulletin), 0, 64)
}

fn ask_with(sender: NodeId, node: NodeId, from: Time) -> List<u8> {
  lacks: List<News> = [news(node, from, from + 1)]
  wire.encode_ask(Ask { sender, stamp: 0, received: 0, lacks }, 64)
}

fn one_entry(register: Size, seen: Time) -> Bulletin {
  Bulletin { entries: [Entry { register, mark: Mark { rank: 1, seen } }] }
}

fn one_span(node: NodeId, until: Time) -> Bulletin { Bulletin { news: [news(node, 0, until)] } }

test "a packet that no peer could have sent changes no answer" {
  (packet, problem) = each(
    (wire.encode_part(1, 10, [9], 0, 64), BadPacket.malformed),
    (List<u8>(), BadPacket.malformed),
    (wire.encode_part(1, 21, [0, 0], 0, 64), BadPacket.from_the_future),
    (ask_with(3, 1, 10), BadPacket.unknown_node),
    (ask_with(1, 3, 10), BadPacket.unknown_node),
    (ask_with(1, 1, 21), BadPacket.from_the_future),
    (whole_bulletin(3, one_entry(0, 0)), BadPacket.unknown_node),
    (whole_bulletin(0, one_entry(0, 0)), BadPacket.unknown_node),
    (whole_bulletin(1, one_span(3, 10)), BadPacket.unknown_node),
    (whole_bulletin(1, one_entry(1024, 0)), BadPacket.unknown_register),
    (whole_bulletin(1, one_entry(0, 20)), BadPacket.from_the_future),
    (whole_bulletin(1, one_span(1, 21)), BadPacket.from_the_future),
  )

  var node = Node.new(0, small, 0)
  before = node.estimate([0], 20, 20)
  expect node.receive(packet, 20) fails problem
  expect node.estimate([0], 20, 20) == before
}

fn packet_after_seeing(viewer: u64) -> Packet? {
  var nodes = cluster()
  nodes[0].see(0, viewer, 5)
  nodes[0].receive(wire.encode_ask(Ask { sender: 1, stamp: 0, received: 0, lacks: [] }, 64), 10)
}

test "a packet can't tell apart two viewers with the same bit pattern" {
  pattern = sketch.entry_for(7, 5, 10)
  var twin: u64 = 8
  while sketch.entry_for(twin, 5, 10) != pattern { twin += 1 }
  expect packet_after_seeing(7) == packet_after_seeing(twin)
  expect packet_after_seeing(7) != packet_after_seeing(twin - 1)
}
