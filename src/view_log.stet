// Reads a log of views, which has a line such as `1500,2,shoes,90417` for each.
part proofs/view_log

import ./ids { Campaign, NodeCount, NodeId, max_campaigns }
import ./times { Time }

const header = "time,node,campaign,viewer"
const day_ms = 86_400_000
const name_chars = ascii_set_where(c => c is 'a'..='z' | 'A'..='Z' | '0'..='9' | '-' | '_')

type Name = Text where 1 <= it.size <= 32 and it.bytes.all(byte => name_chars.has(byte))

data Line { time: Time, node: NodeId, campaign: Name, viewer: u64 }

Line is Ordered

pub data LoggedView { time: Time, node: NodeId, campaign: Campaign, viewer: u64 }

// It keeps no trace of the order of the lines.
pub type ViewLog {
  // In byte order. A campaign's number is its place in this list.
  pub readonly campaigns: List<Text>,
  pub readonly views: List<LoggedView>,
}
  // The views are oldest first.
  claim every j in 0..@views.size {
    every i in 0..j { @views[i].time <= @views[j].time }
  }

pub fn ViewLog.empty() -> ViewLog { ViewLog { campaigns: [], views: [] } }

pub table Flaw | message: LogLine {
  fields       | "it has to be time,node,campaign,viewer"
  time         | "the time has to be plain digits, below 86400000"
  node         | "the node has to be plain digits, below --nodes"
  campaign     | "a campaign has to be 1 to 32 ASCII letters, digits, hyphens or underscores"
  viewer       | "the viewer has to be plain digits, below 2^64"
}

pub type BadLog = bad_line(number: Int, Flaw) | no_views | too_many_campaigns(Int)

pub fn BadLog.message(self) -> LogLine {
  match self {
    :bad_line(number, flaw) => "line {number} of the log is bad: {flaw.message}"
    :no_views => "the log has no views"
    :too_many_campaigns(count) => "the log has {count} campaigns, and the most is {max_campaigns}"
  }
}

pub fn parse(bytes: [u8], nodes: NodeCount) -> ViewLog {
  // Bytes that aren't UTF-8 become characters that no field allows.
  text = bytes.utf8_lossy()
  var lines = List<Line>()
  for at, line in text.lines() {
    if line.is_empty() or (at == 0 and line == header) { continue }
    lines.push(parse_line(line, nodes) catch flaw { fail BadLog.bad_line(at + 1, flaw) })
  }

  number_campaigns(in_order(lines))
}

fn in_order(take lines: List<Line>) -> List<Line> {
  lines.sort()
  lines
}

fn parse_line(line: Str, nodes: NodeCount) -> Line {
  [time_field, node_field, name, viewer_field] = line.split(',').list() else fail Flaw.fields
  time = number_below(time_field, day_ms) else fail Flaw.time
  node = number_below(node_field, nodes) else fail Flaw.node
  campaign = Name.of(name) else fail Flaw.campaign
  viewer = viewer_field.to_u64() else fail Flaw.viewer
  Line { time, node, campaign, viewer }
}

fn number_below(digits: Str, limit: Int) -> Size? {
  number = try digits.parse_digits(10)
  if number < limit { number } else { none }
}

fn number_campaigns(lines: [Line]) -> ViewLog {
  proved require every j in 0..lines.size {
    every i in 0..j { lines[i].time <= lines[j].time }
  }

  if lines.is_empty() { fail BadLog.no_views }
  var names = Set<Text>()
  for line in lines { names.add(line.campaign) }
  if names.size > max_campaigns { fail BadLog.too_many_campaigns(names.size) }

  campaigns = names.keys().sorted()
  views = lines.map(line => LoggedView {
    time: line.time,
    node: line.node,
    campaign: campaigns.find(line.campaign) else panic("every name is listed"),
    viewer: line.viewer,
  })

  ViewLog { campaigns, views }
}

// The first whole second after the latest view.
pub fn ViewLog.end(self) -> Time {
  latest = @views.last() else panic("a log that was read has views")
  (latest.time / 1000 + 1) * 1000
}
