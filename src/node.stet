// The rules that each node follows. A node is given the time, views and packets, and returns the
// packets to send. It saves nothing, so a restart is just a new Node.
//
// In each round it asks one peer for what it lacks, and turns.stet says which.
part proofs/node

import random
import ./estimate { Estimate }
import ./estimator
import ./ids { Campaign, CampaignCount, NodeCount, NodeId }
import ./knowledge { Bulletin, Knowledge, News }
import ./proofs/views { View, Views, is_real }
import ./retirements { Retirements }
import ./sketch { Entry, Precision }
import ./times { Millis, Span, Time }
import ./transfer { Incoming, Outgoing }
import ./turns { Turns }
import ./wire { Ask, Budget, Part }

// All the nodes have the same settings.
pub data Settings {
  nodes: NodeCount,
  precision: Precision,
  horizon: Millis,  // the longest supported window
  grace: Millis,    // how late a node's news may be before it's named
  budget: Budget,
  campaigns: CampaignCount = 1,
  retirements: Retirements = Retirements {},
}

pub data Packet { to: NodeId, bytes: List<u8> }

pub type WindowTooLong {}
pub type BadPacket = malformed | unknown_node | unknown_register | from_the_future

pub data Peer { incoming: Incoming, outgoing: Outgoing? = none }

pub type Node {
  pub readonly id: NodeId,
  pub readonly settings: Settings,
  pub readonly started: Time,
  pub readonly now: Time,
  pub readonly known: Knowledge,
  // The views of the current millisecond. They join the sketch once it's over and the news can
  // cover them, since an entry that no news covers might never be asked for.
  pending: List<Entry> = [],
  pub readonly peers: List<Peer>,
  turns: Turns,
}
  claim @id < @settings.nodes and @peers.size == @settings.nodes
  claim @known.coverage.size == @settings.nodes
  claim @known.sketch.precision == @settings.precision
  claim @known.sketch.campaigns == @settings.campaigns
  claim @known.retirements == @settings.retirements

  // Nothing is dated in the future, so a window's count has no view from after its end.
  claim @known.is_before(@now)
  claim every entry in @pending { entry.mark.seen == @now }
  claim every method {
    @id == old @id and @settings == old @settings and @started == old @started and @now >= old @now
  }

  // Whatever it does, it forgets nothing that's inside the longest window.
  claim every method { @known.has_all_of(old @known, @now - @settings.horizon) }

  // Its own news is never late, so it only names itself for a time before it started.
  claim every time: Time {
    if max(@started, @now - @settings.horizon) <= time < @now { @known.covers(@id, time) }
  }

  // It takes no bulletin from before it started, and stamps its own with times from after that.
  claim @started <= @now
  claim every peer in @peers {
    peer.incoming.stamp >= @started
      and (peer.outgoing is not some(outgoing) or @started < outgoing.stamp <= @now)
  }

  // A stamp is never used for a second bulletin.
  claim every method {
    every to in 0..@settings.nodes {
      @first_free_stamp(to) >= (old self).first_free_stamp(to)
        and if @peers[to].outgoing is some(outgoing) and outgoing != (old @peers)[to].outgoing {
          (old self).first_free_stamp(to) <= outgoing.stamp < @first_free_stamp(to)
        }
    }
  }

// A restart has to take at least a millisecond.
pub fn Node.new(id: NodeId, settings: Settings, now: Time) -> Node {
  require id < settings.nodes
  claim result.id == id and result.settings == settings
  claim result.started == now and result.now == now
  claim every peer in result.peers { peer.incoming.received == 0 and peer.outgoing is none }
  claim every views: Views {
    if views.list.all(view => view.node != id or view.entry.mark.seen < now) {
      result.is_true_to(views)
    }
  }

  Node {
    id,
    settings,
    started: now,
    now,
    known: Knowledge.new(
      settings.nodes, settings.precision, settings.campaigns, settings.retirements,
    ),
    peers: List.filled(settings.nodes, Peer { incoming: Incoming.new(now) }),
    turns: Turns.new(id, settings.nodes, random.stream(now, id)),
  }
}

pub fn Node.see(edit self, campaign: Campaign, viewer: u64, now: Time) {
  require campaign < @settings.campaigns
  spec precision = old @settings.precision
  spec view = View {
    node: old @id,
    entry: sketch.entry_for(viewer, now, precision).in_campaign(campaign, precision),
  }

  claim every views: Views {
    if (old self).is_true_to(views) { @is_true_to(views.and_then(view)) }
  }

  claim @now == now and @peers == old @peers

  @advance(now)
  entry = sketch.entry_for(viewer, now, @settings.precision)
  @pending.push(entry.in_campaign(campaign, @settings.precision))
}

// How many different viewers all the nodes had of any of these campaigns, in the `length` before
// `now`.
pub fn Node.estimate(edit self, campaigns: [Campaign], length: Millis, now: Time) -> Estimate {
  require every campaign in campaigns { campaign < @settings.campaigns }
  claim fails == (length > old @settings.horizon)
  claim @peers == old @peers and (succeeds or @now == old @now)

  // The count is the sketch's, over the campaigns and the window that were asked for.
  claim if succeeds {
    @now == now
      and identical(
        result.viewers,
        estimator.count_distinct(@known.sketch.ranks_since(campaigns, max(now - length, 0))),
      )
  }

  // It names just the nodes whose news doesn't cover that window, and says what's missing.
  spec window = estimate.recent(now, length, (old @settings).grace)
  claim every node: NodeId {
    if succeeds and node < @settings.nodes {
      estimate.names(result.gaps, node) == not estimate.is_covered(@known, node, window)
    }
  }

  claim if succeeds {
    estimate.is_in_order(result.gaps) and every gap in result.gaps {
      gap.node < @settings.nodes and gap.is_first_in(@known, window)
    }
  }

  claim every views: Views {
    if (old self).is_true_to(views) { @is_true_to(views) }
  }

  // No view is silently left out of the ranks that are counted, and none is made up.
  claim every views: Views {
    if succeeds and (old self).is_true_to(views) and @known.is_possible(views) {
      estimate.is_accounted_for(
        views,
        campaigns,
        @settings.precision,
        window,
        @known.sketch.ranks_since(campaigns, window.start),
        result.gaps,
      )
    }
  }

  if length > @settings.horizon { fail WindowTooLong {} }
  @advance(now)
  estimate.of(@known, campaigns, estimate.recent(now, length, @settings.grace))
}

// One round of gossip. There's no packet if the node has no peers left.
pub fn Node.round(edit self, now: Time) -> Packet? {
  require not @settings.retirements.has_retired(@id, now)
  claim if result is some(packet) { not @settings.retirements.has_retired(packet.to, now) }
  claim if result is some(packet) { packet.bytes.size <= old @settings.budget }
  claim every views: Views {
    if (old self).is_true_to(views) { @is_true_to(views) }
  }

  // However little of its list fits, it asks for all the news of the longest window that it lacks,
  // and for nothing from before the first of that.
  claim if result is some(packet) and wire.decode_message(packet.bytes) is some(:ask(ask)) {
    @known.is_asked_for(ask.lacks, max(now - @settings.horizon, 0))
  }

  // It only asks. It may drop an old bulletin, but it changes none.
  claim if result is some(packet) { wire.decode_message(packet.bytes) is some(:ask(_)) }
  claim @now == now and keeps_transfers(old @peers, @peers)

  @advance(now)
  @prune()
  to = try @turns.next(@settings.retirements, now)
  incoming = @peers[to].incoming
  ask = Ask { sender: @id, stamp: incoming.stamp, received: incoming.received, lacks: @lacks() }

  Packet { to, bytes: wire.encode_ask(ask, @settings.budget) }
}

// Returns the answer, if there is one.
pub fn Node.receive(edit self, bytes: [u8], now: Time) -> Packet? {
  claim if succeeds and result is some(packet) { packet.bytes.size <= old @settings.budget }

  // It stays true to the views, as long as a part is from a bulletin that is.
  spec arrived = wire.decode_message(bytes)
  claim every views: Views {
    if (old self).is_true_to(views)
        and (arrived is not some(:part(part)) or (old self).can_trust(part, views)) {
      @is_true_to(views)
    }
  }

  // An answer is a part of the bulletin that's kept for that peer. Those for others are unchanged.
  claim if succeeds and result is some(packet) { @is_sending(packet) }
  claim every id, peer in @peers {
    peer.outgoing == (old @peers)[id].outgoing
      or (succeeds and result is some(packet) and packet.to == id)
  }

  // Only a part adds to what has arrived, and only to what has from its sender.
  claim every id, peer in @peers {
    peer.incoming == (old @peers)[id].incoming
      or (arrived is some(:part(part))
        and part.sender == id
        and peer.incoming.follows((old @peers)[id].incoming, part))
  }

  claim @now == now

  @advance(now)
  message = wire.decode_message(bytes) else fail BadPacket.malformed
  match message {
    :ask(ask) => @answer(ask)
    :part(part) => {
      @accept(part)
      none
    }
  }
}

fn Node.advance(edit self, now: Time) {
  require now >= @now
  claim @now == now and @peers == old @peers
  claim every views: Views {
    if (old self).is_true_to(views) { @is_true_to(views) }
  }

  if now == @now { return }
  own_news = News { node: @id, span: Span { from: @now, until: now } }

  // allow(slow-guard): checking the entries costs less than merging them
  @known.merge(Bulletin { entries: replace(edit @pending, []), news: [own_news] })
  @now = now
}

// Where the longest supported window begins.
fn Node.oldest(self) -> Time { max(@now - @settings.horizon, 0) }

// The current millisecond is included. Even its own news of that is missing, so the list is never
// empty, which would ask for everything.
fn Node.lacks(self) -> List<News> { @known.lacks(Span { from: @oldest(), until: @now + 1 }) }

fn Node.prune(edit self) {
  // What's forgotten is outside every window that's supported, now or later.
  claim every probe: Entry {
    if probe.mark.seen >= @now - @settings.horizon {
      @known.sketch.reflects(probe) == (old @known).sketch.reflects(probe)
    }
  }

  claim every node: NodeId {
    every time: Time {
      if time >= @now - @settings.horizon {
        @known.covers(node, time) == (old @known).covers(node, time)
      }
    }
  }

  claim every views: Views {
    if (old self).is_true_to(views) { @is_true_to(views) }
  }

  claim @now == old @now and keeps_transfers(old @peers, @peers)

  oldest = @oldest()
  @known.forget_before(oldest)
  for edit peer in @peers {
    if peer.outgoing is some(outgoing) and outgoing.stamp < oldest { peer.outgoing = none }
  }
}

fn Node.answer(edit self, ask: Ask) -> Packet? {
  claim if succeeds and result is some(packet) { packet.bytes.size <= old @settings.budget }
  claim every views: Views {
    if (old self).is_true_to(views) { @is_true_to(views) }
  }

  @check_header(ask.sender, ask.stamp)
  @check_lacks(ask.lacks)
  if @peers[ask.sender].outgoing is some(outgoing) and outgoing.offset_for(ask) is some(offset) {
    return @part_of(outgoing, offset, ask.sender)
  }

  // Two bulletins for one peer mustn't share a stamp, even across a restart.
  if @now == (@peers[ask.sender].outgoing?.stamp else @started) { return none }
  changes = @known.changes_for(ask.lacks, @oldest())
  fresh = Outgoing { stamp: @now, bytes: wire.encode_bulletin(changes) }
  packet = @part_of(fresh, 0, ask.sender)
  @peers[ask.sender].outgoing = fresh
  packet
}

fn Node.part_of(self, outgoing: Outgoing, offset: Size, to: NodeId) -> Packet {
  Packet {
    to,
    bytes: wire.encode_part(@id, outgoing.stamp, outgoing.bytes, offset, @settings.budget),
  }
}

// Only a whole bulletin is merged, since its news may depend on any of its entries.
fn Node.accept(edit self, part: Part) {
  claim every views: Views {
    if (old self).is_true_to(views) and (old self).can_trust(part, views) { @is_true_to(views) }
  }

  @check_header(part.sender, part.stamp)
  match @peers[part.sender].incoming.accept(part) {
    :ignored => {}
    :partial => @turns.got_part(part.sender)
    :complete(bytes) => {
      @turns.got_bulletin(part.sender)
      bulletin = wire.decode_bulletin(bytes) else fail BadPacket.malformed
      @check_news(bulletin.news)
      @check_entries(bulletin.entries)

      // allow(slow-guard): checking the entries costs less than merging them
      @known.merge(bulletin)
    }
  }
}

fn Node.check_header(self, sender: NodeId, stamp: Time) {
  if sender >= @settings.nodes or sender == @id { fail BadPacket.unknown_node }
  if stamp > @now { fail BadPacket.from_the_future }
}

fn Node.check_lacks(self, lacks: [News]) {
  if lacks.any(item => item.node >= @settings.nodes) { fail BadPacket.unknown_node }
  if lacks.any(item => item.span.from > @now) { fail BadPacket.from_the_future }
}

fn Node.check_news(self, news: [News]) {
  if news.any(item => item.node >= @settings.nodes) { fail BadPacket.unknown_node }
  if news.any(item => item.span.until > @now) { fail BadPacket.from_the_future }
}

// An entry from the future would be counted in windows that its view isn't in.
fn Node.check_entries(self, entries: [Entry]) {
  if entries.any(entry => entry.register >= @known.sketch.registers.size) {
    fail BadPacket.unknown_register
  }

  if entries.any(entry => entry.mark.seen >= @now) { fail BadPacket.from_the_future }
}
