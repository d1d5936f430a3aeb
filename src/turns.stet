// Which peer a node asks in each round.
//
// Half a bulletin is of no use, so a node finishes those that have begun to arrive before it tries
// another peer. Several can be under way at once if the answers take longer than a turn.
import random
import ./knowledge { NodeCount, NodeId }
import ./register { Time }
import ./retirements { Retirements }

// How many asks a peer gets at the start of its turn.
const first_asks = 3

pub type Turns {
  own_id: NodeId,
  // The peers that have yet to have a turn, from a shuffled list of them all.
  waiting: List<NodeId> = [],
  // How many more asks each node may leave unanswered.
  asks_left: List<Size>,
  // How many asks a part earns its sender. Nodes aren't told how slow or lossy the network is, so
  // this doubles when it turns out to be too few, and creeps back down as bulletins get through.
  patience: Size = first_asks,
  // Whether a part has arrived since the last whole bulletin, in this turn.
  is_midway: Bool = false,
  rng: random.Rng,
  silence: ProofOnly<Silence> = proof_only(Silence { current: 0, longest: 0 }),
}
  // No peer can hold up the others for more than twice as many asks as have ever really gone
  // unanswered in a row.
  claim @patience <= max(first_asks, 2 * @silence.longest)
  claim every left in @asks_left { left <= max(first_asks, 2 * @silence.longest) }
  claim 0 <= @silence.current <= @silence.longest

  // That's because patience only doubles once all the asks that a part earned have been sent.
  claim if @is_midway {
    any left in @asks_left { left + @silence.current >= @patience }
  }

// How many asks have been sent since a part last arrived, and the most that there have ever been.
spec data Silence { current: Int, longest: Int }

spec fn Silence.after_ask(self) -> Silence {
  Silence { current: @current + 1, longest: max(@longest, @current + 1) }
}

spec fn Silence.after_part(self) -> Silence { Silence { ..self, current: 0 } }

pub fn Turns.new(own_id: NodeId, nodes: NodeCount, take rng: random.Rng) -> Turns {
  Turns { own_id, asks_left: List.filled(nodes, 0), rng }
}

// The peer for this round's ask, or none if there are no peers left.
pub fn Turns.next(edit self, retirements: Retirements, now: Time) -> NodeId? {
  claim if result is some(peer) { not retirements.has_retired(peer, now) }

  // Once isn't enough, since a part that was on its way earns a retired peer more asks.
  for peer in 0..retirements.by_node.size {
    invariant every earlier in 0..min(peer, 256) {
      if earlier < @asks_left.size and retirements.has_retired(earlier, now) {
        @asks_left[earlier] == 0
      }
    }

    if retirements.has_retired(peer, now) and @asks_left[peer] > 0 {
      @asks_left[peer] = 0

      // Its asks were never used up, so they haven't turned out to be too few.
      @is_midway = false
    }
  }

  if @asks_left.all(left => left == 0) { @begin_turn(retirements, now) }
  peer = @asks_left.find_max_by(left => left) else panic("there's a node")
  if @asks_left[peer] == 0 { return none }
  @asks_left[peer] -= 1
  @silence = proof_only(@silence.after_ask())
  peer
}

// This counts even if the peer's turn is over, since the answer may just have been slow.
pub fn Turns.got_part(edit self, peer: NodeId) {
  @asks_left[peer] = @patience
  @is_midway = true
  @silence = proof_only(@silence.after_part())
}

pub fn Turns.got_bulletin(edit self, peer: NodeId) {
  @asks_left[peer] = 0
  @is_midway = false
  @patience = max(@patience - 1, first_asks)
  @silence = proof_only(@silence.after_part())
}

// An unfinished transfer is kept, and resumes on that peer's next turn.
fn Turns.begin_turn(edit self, retirements: Retirements, now: Time) {
  proved require every left in @asks_left { left == 0 }
  claim @asks_left.size == old @asks_left.size
  claim every peer in 0..min(@asks_left.size, 256) {
    if retirements.has_retired(peer, now) { @asks_left[peer] == (old @asks_left)[peer] }
  }

  if @is_midway { @patience *= 2 }
  @is_midway = false
  @waiting.retain(peer => not retirements.has_retired(peer, now))
  if @waiting.is_empty() { @shuffle_peers(retirements, now) }
  if @waiting.pop() is some(peer) { @asks_left[peer] = first_asks }
}

fn Turns.shuffle_peers(edit self, retirements: Retirements, now: Time) {
  claim @asks_left == old @asks_left
  claim every peer in @waiting {
    (old @waiting).has(peer) or not retirements.has_retired(peer, now)
  }

  for peer in 0..@asks_left.size {
    if peer != @own_id and not retirements.has_retired(peer, now) { @waiting.push(peer) }
  }

  @rng.shuffle(edit @waiting)
}
