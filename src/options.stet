// The command line, and the scenario that it describes.
import cli
import time
import ./cluster { Crash, Plan }
import ./ids { Campaign, NodeCount, NodeId }
import ./network { Conditions, Percent, Split }
import ./node { Settings }
import ./retirements { Retirements }
import ./simulation { Scenario }
import ./sketch { Precision }
import ./times { Millis, Span, Time }
import ./traffic { MadeUp, Reach, Traffic }
import ./view_log { ViewLog }
import ./wire { Budget }

type Wait = Duration where it >= 0s and is_whole_ms(it), "has to be a whole number of milliseconds"

type Length = Duration
  where it > 0s and is_whole_ms(it), "has to be a whole number of milliseconds, above 0"

type Audience = Int where it >= 1

fn is_whole_ms(length: Duration) -> Bool { length.micros() % 1000 == 0 }

// Simulates bidding nodes that count campaigns' viewers by gossip, and compares their estimates
// with exact counts. Without --split, --crash or --calm, a run has one split and one crash.
pub data Options {
  nodes: NodeCount = 5,       // how many nodes, which are numbered from 0
  log: cli.File?,             // replay this file's views, each a line of time,node,campaign,viewer
  reach: List<cli.AnyText>,   // count the viewers of any of these campaigns, as in shoes+hats
  duration: Length?,          // how long to simulate (3m by default, or to the end of the log)
  every: Length = 30s,        // how often to report
  window: List<Length>,       // a window to count over (20s and 1m if there's none)
  rate: u32?,                 // made-up views per second, over all nodes (2000 by default)
  audience: Audience?,        // how many made-up viewers there are (500000 by default)
  precision: Precision = 10,  // a sketch has 2^N registers
  budget: Budget = 1200,      // the most bytes in a packet
  interval: Length = 100ms,   // the time between a node's rounds of gossip
  grace: Wait = 3s,           // how late news may be, up to a tenth of the window
  loss: Percent = 10,         // the percentage of packets that are lost
  repeats: Percent = 5,       // the percentage of packets that arrive twice
  delay: Length = 40ms,       // the longest that a packet takes
  split: List<Outage>,        // cut some nodes off from the rest, as in 0,1@45s..1m10s
  crash: List<Outage>,        // stop some nodes and restart them, as in 4@1m40s..2m
  retire: List<Retirement>,   // take some nodes out of service for good, as in 3,4@1m
  calm: Bool,                 // have no split and no crash
  seed: Int = 1,              // the same seed gives the same run
  csv: Bool,                  // print only the counts, as CSV
}
  where log is none or rate is none, "--rate can't go with --log",
    log is none or audience is none, "--audience can't go with --log",
    log is not none or reach.is_empty(), "--reach needs --log"

pub Options is cli.Cli {
  reach as "--reach NAME+NAME",
  split as "--split NODES@FROM..UNTIL",
  crash as "--crash NODES@FROM..UNTIL",
  retire as "--retire NODES@TIME"
}

// Some nodes and a span of time, as in 0,1@45s..1m10s.
pub data Outage { nodes: List<NodeId>, during: Span }

pub Outage is Shown, FromText {
  misfit = "has to be nodes, a start and a later end, as in 0,1@45s..1m10s"

  fn text(self) -> Text {
    "{nodes_text(@nodes)}@{times.duration(@during.from)}..{times.duration(@during.until)}"
  }

  fn read(text: Str) -> Outage? {
    (ids, some(span)) = text.cut('@') else return none
    (start, some(end)) = span.cut_text("..") else return none
    (from, until) = (try parse_time(start), try parse_time(end))
    if from >= until { return none }
    Outage { nodes: try parse_nodes(ids), during: Span { from, until } }
  }
}

// Some nodes and a time, as in 3,4@1m.
pub data Retirement { nodes: List<NodeId>, at: Time }

pub Retirement is Shown, FromText {
  misfit = "has to be nodes and a time, as in 3,4@1m"

  fn text(self) -> Text { "{nodes_text(@nodes)}@{times.duration(@at)}" }

  fn read(text: Str) -> Retirement? {
    (ids, some(at)) = text.cut('@') else return none
    Retirement { nodes: try parse_nodes(ids), at: try parse_time(at) }
  }
}

fn nodes_text(nodes: [NodeId]) -> Text { nodes.map(id => "{id}").join(",") }

fn parse_nodes(text: Str) -> List<NodeId>? {
  var nodes = List<NodeId>()
  for id in text.split(',') { nodes.push_unique(try NodeId.of(try id.parse_digits(10))) }
  nodes
}

fn parse_time(text: Str) -> Millis? {
  wait = try Wait.of(try time.parse_duration(text))
  wait.ms()
}

pub table Mistake  | message: LogLine {
  unknown_node     | "--split or --crash names a node that isn't there. Nodes are numbered from 0"
  nothing_to_cut   | "--split has to leave a node on the other side"
  starts_too_late  | "--split or --crash begins after the run has ended"
  not_calm         | "--calm can't go with --split or --crash"
  unknown_retiree  | "--retire names a node that isn't there. Nodes are numbered from 0"
  retires_too_late | "--retire has a time after the run has ended"
  nobody_left      | "--retire has to leave a node in service"
}

pub type BadReach = empty_name(label: Text) | unknown_name(Text)

pub fn BadReach.message(self) -> LogLine {
  match self {
    :empty_name(label) => "--reach {label} has an empty name"
    :unknown_name(name) => "--reach names {name}, which isn't in the log"
  }
}

// `log` is what was read from the file that --log names.
pub fn Options.scenario(self, take log: ViewLog?) -> Scenario {
  duration = @duration?.ms() else log?.end() else 180_000
  @check_outages(duration)
  windows: List<Millis> = if @window.is_empty() {
    [20_000, 60_000]
  } else {
    @window.map(length => length.ms())
  }

  horizon = windows.max() else panic("there's a window")
  (splits, crashes) = @outages(duration)
  plan = Plan {
    settings: Settings {
      nodes: @nodes,
      precision: @precision,
      horizon,
      grace: @grace.ms(),
      budget: @budget,
      campaigns: log?.campaigns.size else 1,
      retirements: @retirements(duration),
    },
    interval: @interval.ms(),
    conditions: Conditions {
      loss: @loss,
      repeats: @repeats,
      max_delay: @delay.ms(),
      splits: splits.map(split => Split { side: split.nodes, during: split.during }),
    },
    crashes: crashes.flat_map(crash => crash.nodes.map(node => Crash {
      node,
      during: crash.during,
    })),
  }

  Scenario {
    plan,
    seed: @seed,
    duration,
    report_every: @every.ms(),
    windows,
    traffic: @traffic(log),
  }
}

fn Options.traffic(self, take log: ViewLog?) -> Traffic {
  match take log {
    some(views) => {
      reaches = @reaches(views.campaigns)
      :logged(Frozen.of(views), reaches)
    }
    none => :made_up(MadeUp { views_per_second: @rate else 2000, audience: @audience else 500_000 })
  }
}

// Without --reach, each of the log's campaigns is reported alone.
fn Options.reaches(self, names: List<Text>) -> List<Reach> {
  labels = if @reach.is_empty() { names } else { @reach.map(label => label.text()) }
  labels.map(label => Reach { label, campaigns: campaigns_in(label, names) })
}

// The numbers of the campaigns in a label such as shoes+hats.
fn campaigns_in(label: Str, names: [Text]) -> List<Campaign> {
  var campaigns = List<Campaign>()
  for name in label.split('+') {
    if name.is_empty() { fail BadReach.empty_name(label) }
    campaigns.push_unique(names.find(name) else fail BadReach.unknown_name(name))
  }

  campaigns
}

fn Options.check_outages(self, duration: Millis) {
  for outage in @split + @crash {
    if @calm { fail Mistake.not_calm }
    if outage.nodes.any(id => id >= @nodes) { fail Mistake.unknown_node }
    if outage.during.from > duration { fail Mistake.starts_too_late }
  }

  if @split.any(split => split.nodes.size == @nodes) { fail Mistake.nothing_to_cut }
}

fn Options.retirements(self, duration: Millis) -> Retirements {
  var planned = Retirements {}
  for retirement in @retire {
    if retirement.nodes.any(id => id >= @nodes) { fail Mistake.unknown_retiree }
    if retirement.at > duration { fail Mistake.retires_too_late }
    for id in retirement.nodes { planned.add(id, retirement.at) }
  }

  if planned.retired_by(duration).size == @nodes { fail Mistake.nobody_left }
  planned
}

// The splits and the crashes. By default, the first half of the nodes is cut off, and later the
// last node crashes.
fn Options.outages(self, duration: Millis) -> (List<Outage>, List<Outage>) {
  if @calm or not @split.is_empty() or not @crash.is_empty() { return (@split, @crash) }

  first_half = List.filled_by(@nodes / 2, id => NodeId(id))
  splits: List<Outage> = if first_half.is_empty() {
    []
  } else {
    [Outage { nodes: first_half, during: part_of_run(duration, 25, 40) }]
  }

  (splits, [Outage { nodes: [@nodes - 1], during: part_of_run(duration, 55, 70) }])
}

fn part_of_run(duration: Millis, from: Percent, until: Percent) -> Span {
  Span { from: duration * from / 100, until: (duration * until).ceil_div(100) }
}
