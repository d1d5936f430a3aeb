// What it means for a log's views to be linked, and whom a stretch of them reached.
part of tallies

// Whether each link leads to the nearest of these views that has the same viewer.
spec fn are_linked(views: [LoggedView], links: [Link]) -> Bool {
  links.size <= views.size
    and (every at, link in links {
      (link.previous is not some(earlier)
          or (earlier < at and views[earlier].viewer == views[at].viewer))
        and (link.next is not some(later)
          or (at < later < links.size and views[later].viewer == views[at].viewer))
    })
    and every j in 0..links.size {
      every i in 0..j {
        if views[i].viewer == views[j].viewer {
          links[j].previous is some(earlier)
            and i <= earlier
            and links[i].next is some(later)
            and later <= j
        }
      }
    }
}

// Whether the viewer saw one of these campaigns in the views `from..until`.
spec fn saw(
  viewer: u64,
  campaigns: [Campaign],
  views: [LoggedView],
  from: Int,
  until: Int,
) -> Bool {
  any at in 0..views.size {
    from <= at < until and views[at].viewer == viewer and campaigns.has(views[at].campaign)
  }
}

spec fn reached(campaigns: [Campaign], views: [LoggedView], from: Int, until: Int) -> SpecSet<u64> {
  opaque

  claim every viewer: u64 {
    result.has(viewer) == saw(viewer, campaigns, views, from, until)
  }

  SpecSet.of(
    range_list(0, views.size)
      .filter(at => from <= at < until and campaigns.has(views[at].campaign))
      .map(at => views[at].viewer)
  )
}

proof fn same_size(a: SpecSet<u64>, b: SpecSet<u64>) {
  require every viewer: u64 { a.has(viewer) == b.has(viewer) }
  claim a.size() == b.size()
}

// Taking in the view at either end adds its viewer, unless the others have them.
proof fn one_more(campaigns: [Campaign], views: [LoggedView], from: Int, until: Int, at: Int) {
  require 0 <= at < views.size and from <= until and (at == until or at == from - 1)

  spec is_new =
    campaigns.has(views[at].campaign) and not saw(views[at].viewer, campaigns, views, from, until)
  spec before = reached(campaigns, views, from, until)
  spec after = reached(campaigns, views, min(from, at), max(until, at + 1))
  claim after.size() == before.size() + if is_new { 1 } else { 0 }

  same_size(after, if is_new { before.with_key(views[at].viewer) } else { before })
}
