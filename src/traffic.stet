// The views that a run plays, which are either made up or replayed from a log.
import math { tau }
import random
import ./cluster { Cluster }
import ./ids { Campaign, NodeId }
import ./times { Time }
import ./view_log { ViewLog }

// Views of one campaign, whose viewers are drawn from an audience of this size.
pub data MadeUp { views_per_second: u32, audience: Int } where audience > 0

// The viewers of any of these campaigns. Made-up traffic has no label.
pub data Reach { label: Text?, campaigns: List<Campaign> }

// A log may be large, so all that read it share one copy.
pub type Traffic = made_up(MadeUp) | logged(log: Frozen<ViewLog>, reaches: List<Reach>)

const made_up_campaign: Campaign = 0

// What each report counts.
pub fn Traffic.reaches(self) -> List<Reach> {
  match self {
    :made_up(_) => [Reach { label: none, campaigns: [made_up_campaign] }]
    :logged(_, reaches) => reaches
  }
}

// Made-up views are never logged, so their log is empty.
pub fn Traffic.log(self) -> Frozen<ViewLog> {
  match self {
    :made_up(_) => Frozen.of(ViewLog.empty())
    :logged(log, _) => log
  }
}

// A view that's happening now, and the node that it's meant for.
pub data NewView { node: NodeId, campaign: Campaign, viewer: u64 }

// Traffic that's being played.
pub type Feed = made_up(Generator) | logged(Replay)

pub fn Feed.new(traffic: Traffic, take rng: random.Rng) -> Feed {
  match traffic {
    :made_up(made_up) => :made_up(Generator { made_up, rng })
    :logged(log, _) => :logged(Replay { log })
  }
}

// The next view of the cluster's current millisecond, or none once it has had them all. No
// millisecond may be skipped. It's inlined, as is the generator, since the calls made a quiet run
// about 5% slower.
pub inline fn Feed.next_view(edit self, cluster: Cluster) -> NewView? {
  match edit self {
    :made_up(generator) => generator.next_view(cluster)
    :logged(replay) => replay.next_view(cluster.now)
  }
}

type Replay { log: Frozen<ViewLog>, position: Size = 0 }

fn Replay.next_view(edit self, now: Time) -> NewView? {
  view = try @log.views.get(@position)
  if view.time != now { return none }
  @position += 1
  NewView { node: view.node, campaign: view.campaign, viewer: view.viewer }
}

// Traffic swells and ebbs by half over this long, so that the counts have something to follow.
const wave_ms = 150_000

type Generator {
  made_up: MadeUp,
  rng: random.Rng,
  // A fraction of a view is carried over to the next millisecond.
  views_owed: F64 = 0.0,
  next_millisecond: Time = 0,
  live_nodes: List<NodeId> = [],
}

// Each view goes to any node that's up. If none is, there's no view.
inline fn Generator.next_view(edit self, cluster: Cluster) -> NewView? {
  if cluster.now == @next_millisecond {
    @begin_millisecond()

    // With light traffic, most milliseconds have no view, and don't need the list.
    if @views_owed < 1.0 { return none }
    @live_nodes = cluster.live_nodes()
  }

  while @views_owed >= 1.0 {
    @views_owed -= 1.0
    node = @rng.choice(@live_nodes) else continue
    viewer = u64(@rng.below(@made_up.audience))
    return NewView { node, campaign: made_up_campaign, viewer }
  }

  none
}

inline fn Generator.begin_millisecond(edit self) {
  swell = 1.0 + 0.5 * (tau * F64(@next_millisecond % wave_ms) / F64(wave_ms)).sin()
  @views_owed += swell * F64(@made_up.views_per_second) / 1000.0
  @next_millisecond += 1
}
