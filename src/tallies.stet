// The exact counts of combinations of campaigns, kept up as their windows slide along a log.
//
// A view that enters or leaves a window changes the count only if its viewer has no other in there.
// Each view is linked to its viewer's others, so that's quick to tell. All the counts share those
// links, so none needs a list of its viewers.
import ./estimate { Millis }
import ./register { Time }
import ./sketch { Campaign }
import ./view_log { LoggedView, ViewLog }

// Where the log has the same viewer's views before and after this one, in any campaign.
data Link { previous: Size?, next: Size? = none }

type Trails { log: ViewLog, links: List<Link> }

fn Trails.new(log: ViewLog) -> Trails {
  var links = List<Link>(), latest = Map<u64, Size>()
  for at, view in log.views {
    previous = latest.put(view.viewer, at)
    if previous is some(earlier) { links[earlier].next = at }
    links.push(Link { previous })
  }

  Trails { log, links }
}

// Whether the view is its viewer's first of these campaigns, from the log's `from` on.
fn Trails.is_first(self, at: Size, campaigns: [Campaign], from: Size) -> Bool {
  if not campaigns.has(@log.views[at].campaign) { return false }
  var here = at
  while @links[here].previous is some(earlier) and earlier >= from {
    if campaigns.has(@log.views[earlier].campaign) { return false }
    here = earlier
  }

  true
}

// Whether the view is its viewer's last of these campaigns, before the log's `until`.
fn Trails.is_last(self, at: Size, campaigns: [Campaign], until: Size) -> Bool {
  if not campaigns.has(@log.views[at].campaign) { return false }
  var here = at
  while @links[here].next is some(later) and later < until {
    if campaigns.has(@log.views[later].campaign) { return false }
    here = later
  }

  true
}

// How many viewers some campaigns have in the log's views `from..until`.
data Tally { from: Size = 0, until: Size = 0, viewers: Int = 0 }

fn Tally.slide(edit self, trails: Trails, campaigns: [Campaign], from: Size, until: Size) {
  require @from <= from <= until and @until <= until <= trails.log.views.size

  while @until < until {
    if trails.is_first(@until, campaigns, @from) { @viewers += 1 }
    @until += 1
  }

  while @from < from {
    if trails.is_last(@from, campaigns, @until) { @viewers -= 1 }
    @from += 1
  }
}

data Question { campaigns: List<Campaign>, length: Millis }

pub type Tallies { trails: Trails, by_question: Map<Question, Tally> = Map() }

pub fn Tallies.new(log: ViewLog) -> Tallies { Tallies { trails: Trails.new(log) } }

// How many different viewers any of these campaigns had in the `length` before `now`, which mustn't
// go backward.
pub fn Tallies.count(edit self, campaigns: [Campaign], length: Millis, now: Time) -> Int {
  from = @trails.log.views.partition_point(view => view.time < now - length)
  until = @trails.log.views.partition_point(view => view.time < now)
  edit tally = @by_question.get_or_insert(Question { campaigns, length }, Tally {})
  tally.slide(@trails, campaigns, from, until)
  tally.viewers
}
