// How many different viewers there really were, which is what the estimates are judged against.
import ./ids { Campaign, CampaignCount }
import ./tallies { Tallies }
import ./times { Millis, Time }
import ./view_log { ViewLog }

pub type ExactCounts {
  pub readonly horizon: Millis,  // the longest window
  // For each campaign, when each of its recent viewers last saw it.
  pub readonly last_seen: List<Map<u64, Time>>,
  last_sweep: Time = 0,
  tallies: Tallies,
}
  claim every method { @horizon == old @horizon }

// If there are several campaigns, `log` has to have all the views that will be seen.
pub fn ExactCounts.new(
  log: Frozen<ViewLog>,
  campaigns: CampaignCount,
  horizon: Millis,
) -> ExactCounts {
  ExactCounts { horizon, last_seen: List.filled(campaigns, Map()), tallies: Tallies.new(log) }
}

pub fn ExactCounts.see(edit self, campaign: Campaign, viewer: u64, now: Time) {
  @last_seen[campaign][viewer] = now
}

// The viewers of any of these campaigns, in the `length` before `now`.
//
// Neither way of counting can stand in for the other. A tally goes through the views of all the
// campaigns, so one for each of 64 would make a run several times slower. Joining the campaigns'
// viewers at each report would make a combination slower still.
pub fn ExactCounts.count(edit self, campaigns: [Campaign], length: Millis, now: Time) -> Int {
  match campaigns {
    [only] => @last_seen[only].count((_, seen) => seen >= now - length)
    else => @tallies.count(campaigns, length, now)
  }
}

// This only saves memory, since a count skips the viewers from before its window anyway.
pub fn ExactCounts.forget_old_viewers(edit self, now: Time) {
  // No viewer is dropped from the longest window, and none is added.
  claim @last_seen.size == old @last_seen.size
  claim every campaign, viewers in old @last_seen {
    every viewer, seen in viewers {
      if seen >= now - @horizon { @last_seen[campaign].get(viewer) == seen }
    }
  }

  claim every campaign, viewers in @last_seen {
    every viewer, seen in viewers { (old @last_seen)[campaign].get(viewer) == seen }
  }

  // This is called every millisecond, but a sweep visits every viewer. One sweep in each horizon
  // costs little, and keeps nobody for more than two.
  if now - @last_sweep <= @horizon { return }
  @last_sweep = now
  oldest = now - @horizon
  for edit viewers in @last_seen { viewers.retain((_, seen) => seen >= oldest) }
}
