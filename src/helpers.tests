// What the tests of several modules share. Those that run the command have theirs in main.tests.
import ./cluster { Plan }
import ./ids { NodeId }
import ./knowledge { News }
import ./retirements { Retirements }
import ./times { Span, Time }
import ./view_log { ViewLog }

pub fn news(node: NodeId, from: Time, until: Time) -> News {
  News { node, span: Span { from, until } }
}

// The same plan, with each node retiring at its time in the list, if it has one.
pub fn retiring(take plan: Plan, by_node: List<Time?>) -> Plan {
  plan.settings.retirements = Retirements { by_node }
  plan
}

pub const log_nodes = 3
pub const log_campaigns = 4

pub type LogTime = Int where 0 <= it < 45
pub type LogNode = Int where 0 <= it < log_nodes
pub type LogCampaign = Int where 0 <= it < log_campaigns
pub type LogViewer = Int where 0 <= it <= 12

// A line of a generated log. Its fields have few values, so that lines often share them.
pub data Row { time: LogTime, node: LogNode, campaign: LogCampaign, viewer: LogViewer }

// One view of each campaign at the end of the day gives them their numbers.
pub fn log_of(rows: [Row]) -> Frozen<ViewLog> {
  lines = rows.map(row => "{row.time},{row.node},c{row.campaign},{row.viewer}\n")
    + List.filled_by(log_campaigns, campaign => "86399999,0,c{campaign},0\n")
  Frozen.of(view_log.parse(lines.join(""), log_nodes) catch e { panic("{e}") })
}
