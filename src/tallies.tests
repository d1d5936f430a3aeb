import ./helpers { LogCampaign, Row, log_of }

type Few = Int where 0 <= it < 4

data Asked { wait: Few, campaigns: List<LogCampaign>, length: Few }

// A window may be asked for again at once, or not until it has slid past all that it had.
test "a count has each viewer in the window once, and nobody else" (
  drawn: List<Row>,
  questions: List<Asked>,
) {
  // With only four viewers, most of them have several views in a window.
  rows = drawn.map(row => Row { ..row, viewer: row.viewer % 4 })
  var tallies = Tallies.new(log_of(rows)), now = 0
  for _ in 0..4 {
    for asked in questions {
      now += asked.wait
      (campaigns, length) = (asked.campaigns.map(id => Campaign(id)), 1 + 4 * asked.length)
      counted = rows.filter(row => campaigns.has(row.campaign) and now - length <= row.time < now)
      expect tallies.count(campaigns, length, now) == Set.of(counted.map(row => row.viewer)).size
    }
  }
}
