// All that has happened in a cluster, which only proofs keep, and what it means for a node or a
// packet to agree with that.
import ../ids { NodeId }
import ../node { Node, Packet }
import ../times { Time }
import ../transfer { Outgoing }
import ../wire
import ./views { View, Views }

// A bulletin that one node made for another.
pub data Made { from: NodeId, to: NodeId, bulletin: Outgoing }

pub spec fn Made.is_known_as(self, from: Int, to: Int, stamp: Time) -> Bool {
  @from == from and @to == to and @bulletin.stamp == stamp
}

// No two bulletins on one link share a stamp, even if they're from different lives of a node.
pub spec fn has_unique_stamps(made: [Made]) -> Bool {
  every a in made {
    every b in made {
      if a.is_known_as(b.from, b.to, b.bulletin.stamp) { a == b }
    }
  }
}

// If the packet is a part, it's from one of these bulletins.
pub spec fn is_genuine(packet: Packet, made: [Made]) -> Bool {
  wire.decode_message(packet.bytes) is not some(:part(part)) or any one in made {
    one.is_known_as(part.sender, packet.to, part.stamp) and part.is_from(one.bulletin.bytes)
  }
}

// All that the node is sending or has received is from these bulletins, and it won't use the stamp
// of one again.
pub spec fn has_only(node: Node, made: [Made]) -> Bool {
  (every id, peer in node.peers {
    peer.outgoing is not some(outgoing) or any one in made {
      one.from == node.id and one.to == id and one.bulletin == outgoing
    }
  })
    and (every id, peer in node.peers {
      peer.incoming.received == 0 or any one in made {
        one.is_known_as(id, node.id, peer.incoming.stamp)
          and peer.incoming.is_from(one.bulletin.bytes)
      }
    })
    and every one in made {
      one.from != node.id or one.bulletin.stamp < node.first_free_stamp(one.to)
    }
}

// The node's latest bulletin for this peer, if it has one.
pub spec fn made_for(node: Node, to: NodeId) -> List<Made> {
  bulletin = node.peers.get(to)?.outgoing else return []
  [Made { from: node.id, to, bulletin }]
}

// A view that another node has now can't make this one untrue, since all its news, and that in its
// bulletins, is of earlier times.
pub proof fn node_stays_true(node: Node, views: Views, view: View) {
  require node.is_true_to(views) and node.id != view.node and node.now <= view.entry.mark.seen
  claim node.is_true_to(views.and_then(view))
}
