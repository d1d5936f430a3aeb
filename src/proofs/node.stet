// The terms in a node's claims, and the lemma that it keeps no viewer.
part of node

// The earliest stamp that a new bulletin for this peer could have.
pub spec fn Node.first_free_stamp(self, to: Int) -> Int {
  max(@now, 1 + (@peers.get(to)?.outgoing?.stamp else @started))
}

// Whether all that the node holds is true to these views, which are all that there have been. Its
// own news is about to cover the current millisecond, so it has to be holding its views from that.
pub spec fn Node.is_true_to(self, views: Views) -> Bool {
  @known.is_true_to(views)
    and (every entry in @pending { is_real(entry, views) })
    and (every view in views.list {
      view.node != @id or view.entry.mark.seen < @now or @pending.has(view.entry)
    })
    and every peer in @peers {
      peer.outgoing is not some(outgoing) or outgoing.is_true_to(views)
    }
}

// A claim can't call a method that edits, so this makes the edit on a copy.
fn after_seeing(node: Node, campaign: Campaign, viewer: u64, now: Time) -> Node {
  var after = copy node
  after.see(campaign, viewer, now)
  after
}

// A node keeps nothing of a campaign's viewer but a register and a rank, so no packet can say more.
pub proof fn only_the_pattern_is_kept(node: Node, campaign: Campaign, a: u64, b: u64, now: Time) {
  require sketch.entry_for(a, now, node.settings.precision)
    == sketch.entry_for(b, now, node.settings.precision)
  claim if after_seeing(node, campaign, a, now) returns first {
    if after_seeing(node, campaign, b, now) returns second { identical(first, second) }
  }
}

// Whether nothing has changed, except that some bulletins for peers may have been dropped.
pub spec fn keeps_transfers(before: [Peer], after: [Peer]) -> Bool {
  after.size == before.size and every id, peer in after {
    peer.incoming == before[id].incoming
      and (peer.outgoing is none or peer.outgoing == before[id].outgoing)
  }
}

// Whether the part, and any that it follows, are from one bulletin that's true to the views. A part
// from an unknown node does no harm, since it's refused.
pub spec fn Node.can_trust(self, part: Part, views: Views) -> Bool {
  part.sender >= @peers.size or any sent: Outgoing {
    sent.is_true_to(views) and @peers[part.sender].incoming.is_getting(sent, part)
  }
}

// Whether the node keeps a bulletin for the packet's receiver, and any part in it is from that.
pub spec fn Node.is_sending(self, packet: Packet) -> Bool {
  packet.to < @peers.size
    and @peers[packet.to].outgoing is some(outgoing)
    and if wire.decode_message(packet.bytes) is some(:part(part)) {
      (part.sender, part.stamp) == (@id, outgoing.stamp) and part.is_from(outgoing.bytes)
    }
}
