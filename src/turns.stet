// Which peer a node asks in each round.
//
// Half a bulletin is of no use, so a node finishes those that have begun to arrive before it tries
// another peer. Several can be under way at once if the answers take longer than a turn.
part proofs/turns

import random
import ./ids { NodeCount, NodeId, max_nodes }
import ./retirements { Retirements }
import ./times { Time }

// How many asks a peer gets at the start of its turn.
const first_asks = 3

pub type Turns {
  // Whether each node takes turns. This one doesn't, and nor does one that has retired.
  is_peer: List<Bool>,
  // The peers that have yet to have a turn, from a shuffled list of them all.
  waiting: List<NodeId> = [],
  // How many more asks each node may leave unanswered.
  asks_left: List<Size>,
  // How many asks a part earns its sender. Nodes aren't told how slow or lossy the network is, so
  // this doubles when it turns out to be too few, and creeps back down as bulletins get through.
  patience: Size = first_asks,
  // Whether a bulletin is half fetched, so that running out of asks would show that they were too
  // few. A part sets it. A whole bulletin, a new turn or canceling a retired peer's asks clears it.
  is_midway: Bool = false,
  rng: random.Rng,
  silence: ProofOnly<Silence> = proof_only(Silence { current: 0, longest: 0 }),
}
  claim @asks_left.size == @is_peer.size <= max_nodes
  claim every peer in @waiting { peer < @is_peer.size and @is_peer[peer] }

  // No peer can hold up the others for more than twice as many asks as have ever really gone
  // unanswered in a row.
  claim @patience <= max(first_asks, 2 * @silence.longest)
  claim every left in @asks_left { left <= max(first_asks, 2 * @silence.longest) }
  claim 0 <= @silence.current <= @silence.longest

  // That's because patience only doubles once all the asks that a part earned have been sent.
  claim if @is_midway {
    any left in @asks_left { left + @silence.current >= @patience }
  }

pub fn Turns.new(own_id: NodeId, nodes: NodeCount, take rng: random.Rng) -> Turns {
  Turns {
    is_peer: List.filled_by(nodes, id => id != own_id),
    asks_left: List.filled(nodes, 0),
    rng,
  }
}

// The peer for this round's ask, or none if there are no peers left.
pub fn Turns.next(edit self, retirements: Retirements, now: Time) -> NodeId? {
  claim if result is some(peer) { not retirements.has_retired(peer, now) }

  @drop_retired(retirements, now)
  if @asks_left.all(left => left == 0) { @begin_turn() }
  peer = @asks_left.find_max_by(left => left) else panic("there's a node")
  if @asks_left[peer] == 0 { return none }
  @asks_left[peer] -= 1
  @silence = proof_only(@silence.after_ask())
  peer
}

// This counts even if the peer's turn is over, since the answer may just have been slow.
pub fn Turns.got_part(edit self, peer: NodeId) {
  @asks_left[peer] = @patience
  @is_midway = true
  @silence = proof_only(@silence.after_part())
}

pub fn Turns.got_bulletin(edit self, peer: NodeId) {
  @asks_left[peer] = 0
  @is_midway = false
  @patience = max(@patience - 1, first_asks)
  @silence = proof_only(@silence.after_part())
}

// This is needed in every round, and not just when a node retires, since a part that it had already
// sent may arrive later, and earn it more asks.
fn Turns.drop_retired(edit self, retirements: Retirements, now: Time) {
  claim every peer, left in @asks_left {
    if retirements.has_retired(peer, now) { left == 0 and not @is_peer[peer] }
  }

  for peer in 0..retirements.by_node.size {
    if retirements.has_retired(peer, now) { @drop_peer(peer) }
  }
}

// The peer gets no more turns, and any asks that it has left are canceled.
fn Turns.drop_peer(edit self, peer: NodeId) {
  if @is_peer[peer] {
    @is_peer[peer] = false
    @waiting.retain(other => other != peer)
  }

  if @asks_left[peer] > 0 {
    @asks_left[peer] = 0

    // They were never used up, so they haven't turned out to be too few.
    @is_midway = false
  }
}

// An unfinished transfer is kept, and resumes on that peer's next turn.
fn Turns.begin_turn(edit self) {
  proved require every left in @asks_left { left == 0 }
  claim @is_peer == old @is_peer
  claim every peer, left in @asks_left { left == 0 or @is_peer[peer] }

  if @is_midway { @patience *= 2 }
  @is_midway = false
  if @waiting.is_empty() { @shuffle_peers() }
  if @waiting.pop() is some(peer) { @asks_left[peer] = first_asks }
}

fn Turns.shuffle_peers(edit self) {
  for peer, is_peer in @is_peer {
    if is_peer { @waiting.push(peer) }
  }

  @rng.shuffle(edit @waiting)
}
