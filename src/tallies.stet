// The exact counts of combinations of campaigns, kept up as their windows slide along a log.
//
// A view that enters or leaves a window changes the count only if its viewer has no other in there.
// Each view is linked to its viewer's others, so that's quick to tell. All the counts share those
// links, so none needs a list of its viewers.
part proofs/tallies

import ./ids { Campaign }
import ./times { Millis, Time }
import ./view_log { LoggedView, ViewLog }

// Where the log has the same viewer's views before and after this one, in any campaign.
data Link { previous: Size?, next: Size? = none }

// A log, and the links of its views. Those are only made once a count needs them, so a run that has
// no combination doesn't pay for them.
type Trails { log: Frozen<ViewLog>, links: List<Link> = [] }
  claim are_linked(@log.views, @links)

fn Trails.is_ready(self) -> Bool { @links.size == @log.views.size }

fn Trails.make_ready(edit self) {
  claim @is_ready() and @log == old @log

  if not @is_ready() { @links = links_of(@log.views) }
}

fn links_of(views: [LoggedView]) -> List<Link> {
  claim result.size == views.size and are_linked(views, result)

  var links = List<Link>(), latest = Map<u64, Size>()
  for at, view in views {
    invariant every viewer, last in latest { last < at and views[last].viewer == viewer }
    invariant every i in 0..at { latest.get(views[i].viewer) is some(last) and i <= last }

    previous = latest.put(view.viewer, at)
    if previous is some(earlier) { links[earlier].next = at }
    links.push(Link { previous })
  }

  links
}

// Whether the view is its viewer's first of these campaigns, from the log's `from` on.
fn Trails.is_first(self, at: Size, campaigns: [Campaign], from: Size) -> Bool {
  proved require @is_ready()
  claim at < @log.views.size
    and result
      == (campaigns.has(@log.views[at].campaign)
        and not saw(@log.views[at].viewer, campaigns, @log.views, from, at))

  if not campaigns.has(@log.views[at].campaign) { return false }
  var here = at
  while @links[here].previous is some(earlier) and earlier >= from {
    if campaigns.has(@log.views[earlier].campaign) { return false }
    here = earlier
  }

  true
}

// Whether the view is its viewer's last of these campaigns, before the log's `until`.
fn Trails.is_last(self, at: Size, campaigns: [Campaign], until: Size) -> Bool {
  proved require @is_ready()
  claim at < @log.views.size
    and result
      == (campaigns.has(@log.views[at].campaign)
        and not saw(@log.views[at].viewer, campaigns, @log.views, at + 1, until))

  if not campaigns.has(@log.views[at].campaign) { return false }
  var here = at
  while @links[here].next is some(later) and later < until {
    if campaigns.has(@log.views[later].campaign) { return false }
    here = later
  }

  true
}

// How many viewers some campaigns have in the log's views `from..until`.
data Tally { from: Size = 0, until: Size = 0, viewers: Int = 0 }

spec fn Tally.is_right(self, campaigns: [Campaign], views: [LoggedView]) -> Bool {
  @viewers == reached(campaigns, views, @from, @until).size()
}

fn Tally.slide(edit self, trails: Trails, campaigns: [Campaign], from: Size, until: Size) {
  require @from <= from <= until and @from <= @until <= until <= trails.log.views.size
  proved require trails.is_ready() and @is_right(campaigns, trails.log.views)
  claim @is_right(campaigns, trails.log.views) and @from == from and @until == until

  while @until < until {
    proof one_more(campaigns, trails.log.views, @from, @until, @until)
    if trails.is_first(@until, campaigns, @from) { @viewers += 1 }
    @until += 1
  }

  while @from < from {
    proof one_more(campaigns, trails.log.views, @from + 1, @until, @from)
    if trails.is_last(@from, campaigns, @until) { @viewers -= 1 }
    @from += 1
  }
}

data Question { campaigns: List<Campaign>, length: Millis }

pub type Tallies { trails: Trails, by_question: Map<Question, Tally> = Map() }
  claim every question, tally in @by_question {
    tally.is_right(question.campaigns, @trails.log.views)
  }
  claim every method { @trails.log == old @trails.log }

pub fn Tallies.new(log: Frozen<ViewLog>) -> Tallies {
  claim result.trails.log == log

  Tallies { trails: Trails { log } }
}

// How many different viewers any of these campaigns had in the `length` before `now`, which mustn't
// go backward.
pub fn Tallies.count(edit self, campaigns: [Campaign], length: Millis, now: Time) -> Int {
  // It has each viewer in the window once, and nobody else.
  spec in_window = (old @trails).log.views.filter(
    view => campaigns.has(view.campaign) and now - length <= view.time < now
  )
  spec viewers = SpecSet.of(in_window.map(view => view.viewer))
  claim result == viewers.size()

  @trails.make_ready()
  from = @trails.log.views.partition_point(view => view.time < now - length)
  until = @trails.log.views.partition_point(view => view.time < now)
  proof same_size(reached(campaigns, @trails.log.views, 0, 0), SpecSet<u64>())
  proof same_size(reached(campaigns, @trails.log.views, from, until), viewers)
  edit tally = @by_question.get_or_insert(Question { campaigns, length }, Tally {})
  tally.slide(@trails, campaigns, from, until)
  tally.viewers
}
