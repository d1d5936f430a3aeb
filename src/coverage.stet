// The times for which one node's views are accounted for. A node that has never restarted needs
// one span. A restart leaves a hole, from the last news that got out until the node came back.
import ./times { Span, Time }

pub type Coverage { pub readonly spans: List<Span> = [] }
  // The spans are in order, with a hole after each.
  claim every j in 0..@spans.size {
    every i in 0..j { @spans[i].until < @spans[j].from }
  }

pub fn Coverage.new() -> Coverage {
  claim result.spans.is_empty()

  Coverage {}
}

pub spec fn Coverage.has(self, time: Time) -> Bool {
  any span in @spans { span.has(time) }
}

pub fn Coverage.add(edit self, span: Span) {
  claim every time: Time { @has(time) == ((old self).has(time) or span.has(time)) }

  // The spans from `first` up to `end` touch the new one, and are joined to it.
  first = @spans.find_where(kept => kept.until >= span.from) else @spans.size
  end = @spans.find_where(kept => kept.from > span.until) else @spans.size
  if first == end {
    @spans.insert(first, span)
    return
  }

  @spans[first] = Span {
    from: min(span.from, @spans[first].from),
    until: max(span.until, @spans[end - 1].until),
  }

  @spans.remove_range(first + 1, end)
}

pub fn Coverage.forget_before(edit self, start: Time) {
  claim every time: Time { @has(time) == ((old self).has(time) and time >= start) }

  @spans.retain(span => span.until > start)
  if @spans.first() is some(first) and first.from < start {
    @spans[0] = Span { from: start, until: first.until }
  }
}

// The first time at or after `start` that isn't covered.
pub fn Coverage.first_missing(self, start: Time) -> Time {
  claim result >= start and not @has(result)
  claim every time: Time {
    if start <= time < result { @has(time) }
  }

  span = @spans.first_where(kept => kept.has(start)) else return start
  span.until
}

// The first time at or after `start` that is covered, if there is one.
pub fn Coverage.first_covered(self, start: Time) -> Time? {
  claim if result is some(first) { first >= start and @has(first) }
  claim every time: Time {
    if time >= start and @has(time) { result is some(first) and first <= time }
  }

  span = try @spans.first_where(kept => kept.until > start)
  max(span.from, start)
}

// The stretches of `within` that aren't covered.
pub fn Coverage.holes(self, within: Span) -> List<Span> {
  claim every hole in result {
    every time: Time {
      if hole.has(time) { within.has(time) and not @has(time) }
    }
  }

  claim every time: Time {
    if within.has(time) and not @has(time) {
      any hole in result { hole.has(time) }
    }
  }

  var holes = List<Span>(), from = @first_missing(within.from)
  while from < within.until {
    until = min(@first_covered(from) else within.until, within.until)
    holes.push(Span { from, until })
    from = @first_missing(until)
  }

  holes
}
