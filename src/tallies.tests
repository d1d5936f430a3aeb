type Few = Int where 0 <= it < 4
type Early = Int where 0 <= it < 30

data Row { time: Early, campaign: Few, viewer: Few }
data Asked { wait: Few, campaigns: List<Few>, length: Few }

// One view of each campaign at the end of the day gives them their numbers.
fn log_of(rows: [Row]) -> ViewLog {
  lines = rows.map(row => "{row.time},0,c{row.campaign},{row.viewer}\n")
    + List.filled_by(4, campaign => "86399999,0,c{campaign},0\n")
  view_log.parse(lines.join(""), 1) catch e { panic("{e}") }
}

// A window may be asked for again at once, or not until it has slid past all that it had.
test "a count has each viewer in the window once, and nobody else" (
  rows: List<Row>,
  questions: List<Asked>,
) {
  var tallies = Tallies.new(Frozen.of(log_of(rows))), now = 0
  for _ in 0..4 {
    for asked in questions {
      now += asked.wait
      (campaigns, length) = (asked.campaigns.map(id => Campaign(id)), 1 + 4 * asked.length)
      counted = rows.filter(row => campaigns.has(row.campaign) and now - length <= row.time < now)
      expect tallies.count(campaigns, length, now) == Set.of(counted.map(row => row.viewer)).size
    }
  }
}
