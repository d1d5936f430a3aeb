import ./helpers { news }
import ./register { Mark }
import ./sketch { entry_count }

fn entry(register: Size, rank: register.Rank, seen: Time) -> Entry {
  Entry { register, mark: Mark { rank, seen } }
}

// Node 1 was restarted, and nothing is known of it from 40 to 60.
fn sample() -> Knowledge {
  var known = Knowledge.new(2, 4)
  known.merge(Bulletin {
    entries: [entry(0, 9, 10), entry(0, 2, 70), entry(5, 3, 30), entry(7, 1, 90)],
    news: [news(0, 0, 100), news(1, 0, 40), news(1, 60, 80)],
  })

  known
}

// What a peer that has this news asks for, at 100 ms.
fn lacks_of(known: List<News>) -> List<News> {
  var peer = Knowledge.new(2, 4)
  peer.merge(Bulletin { news: known })
  peer.lacks(Span { from: 0, until: 101 })
}

test "the news that's lacking is listed oldest first" {
  expect sample().lacks(Span { from: 45, until: 101 })
    == [news(1, 45, 60), news(1, 80, 101), news(0, 100, 101)]
}

test "a list that's cut short asks for everything from its last item on" {
  lacks = lacks_of([news(0, 0, 95), news(1, 0, 40), news(1, 60, 80)])
  expect sample().changes_for(lacks, 0) == sample().bulletin_since(95)
  expect sample().changes_for(lacks[..2], 0) == sample().bulletin_since(80)
  expect sample().changes_for(lacks[..1], 0) == sample().bulletin_since(40)
  expect sample().changes_for([], 0) == sample().bulletin_since(0)
}

test "a peer that knows nothing gets everything" {
  var peer = Knowledge.new(2, 4)
  peer.merge(sample().changes_for(lacks_of([]), 0))
  expect peer == sample()
}

test "a peer that's up to date gets nothing" {
  expect sample().changes_for(lacks_of(sample().news_since(0)), 0) == Bulletin {}
}

test "a peer that's behind gets only what came after" {
  lacks = lacks_of([news(0, 0, 70), news(1, 0, 40), news(1, 60, 99)])
  expect sample().changes_for(lacks, 0) == Bulletin {
    entries: [entry(0, 2, 70), entry(7, 1, 90)],
    news: [news(0, 70, 100), news(1, 70, 80)],
  }
}

test "an old hole is filled even if the peer's latest news is fresh" {
  changes = sample().changes_for(lacks_of([news(0, 0, 100), news(1, 0, 25), news(1, 60, 80)]), 0)
  expect changes.entries.has(entry(5, 3, 30)) and changes.news.has(news(1, 25, 40))
}

test "what a peer has pruned isn't sent again" {
  var peer = sample()
  peer.forget_before(50)
  expect entry_count(peer.sketch) == 2
  expect sample().changes_for(lacks_of(peer.news_since(0)), 50) == Bulletin {}
}

test "a retired node's news is only lacking from before it retired" {
  var known = Knowledge.new(4, 4, retirements: Retirements { by_node: [101, 45, 70, 100] })
  known.merge(Bulletin { news: [news(0, 0, 100), news(2, 0, 60), news(3, 0, 100)] })
  expect known.lacks(Span { from: 45, until: 101 }) == [news(2, 60, 70), news(0, 100, 101)]
}
