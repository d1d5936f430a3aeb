// The text that the command prints.
import unicode
import ./cluster { Crash }
import ./comparison { Comparison, NodeState, Report }
import ./estimate { Gap }
import ./estimator
import ./retirements { Retirements }
import ./simulation { Scenario, Simulation }
import ./times { Span, duration }

pub fn introduction(scenario: Scenario) -> Text {
  plan = scenario.plan
  (settings, conditions) = (plan.settings, plan.conditions)
  registers = 1 << settings.precision
  error = percent(estimator.standard_error(registers))
  var lines: List<Text> = [
    "{settings.nodes.with_noun("node", "nodes")}, with sketches of {registers.with_commas()} registers and a standard error of {error}.",
    "They gossip every {duration(plan.interval)}, in packets of up to {settings.budget.with_commas()} bytes.",
    "The network loses {conditions.loss}% of packets, repeats {conditions.repeats}%, and takes up to {duration(conditions.max_delay)}.",
  ]

  for split in conditions.splits {
    side = if split.side.size == 1 {
      "node {split.side[0]} is"
    } else {
      "nodes {split.side.map(id => "{id}").join(", ")} are"
    }

    lines.push("{from_to(split.during)}, {side} split from the rest.")
  }

  lines.append(plan.crashes.filter_map(crash => crash_line(crash, settings.retirements)))
  for node, retires in settings.retirements.by_node {
    if retires is some(at) { lines.push("At {duration(at)}, node {node} retires.") }
  }

  lines.join("\n") + "\n"
}

// There's none if the node has retired by the time that it would go down.
fn crash_line(crash: Crash, retirements: Retirements) -> Text? {
  (node, during) = (crash.node, crash.during)
  if retirements.has_retired(node, during.from) { return none }
  if retirements.has_retired(node, during.until) {
    "From {duration(during.from)}, node {node} is down until it retires."
  } else {
    "{from_to(during)}, node {node} is down, and it restarts with an empty memory."
  }
}

pub fn comparisons(report: Report) -> Text {
  var rows: List<List<Text>> = [
    ["At {duration(report.at)}", "", "viewers", "error", "missing news"],
  ]
  for window in report.windows {
    rows.push(["  {title(window)}", "exact", window.exact.with_commas()])
    rows.push(count_row("central", window.central, window.exact))
    for id, state in window.by_node { rows.push(node_row("node {id}", state, window.exact)) }
  }

  unicode.format_table(rows, [:left, :left, :right, :right, :left])
}

fn title(window: Comparison) -> Text {
  last = "last {duration(window.length)}"
  if window.label is some(label) { "{label}, {last}" } else { last }
}

fn node_row(name: Str, state: NodeState, exact: Int) -> List<Text> {
  match state {
    :up(estimate) => {
      var row = count_row(name, estimate.viewers, exact)
      if not estimate.gaps.is_empty() { row.push(estimate.gaps.map(describe).join(", ")) }
      row
    }
    :down => ["", name, "down"]
    :retired => ["", name, "retired"]
  }
}

fn count_row(name: Str, viewers: F64, exact: Int) -> List<Text> {
  error = relative_error(viewers, exact).map(signed_percent) else "-"
  ["", name, whole(viewers).with_commas(), error]
}

fn describe(gap: Gap) -> Text {
  until = gap.until else return "node {gap.node} since {duration(gap.from)}"
  "node {gap.node} from {duration(gap.from)} to {duration(until)}"
}

pub const csv_header = "at,window,campaigns,source,viewers,missing\n"

// A line for each count. No field needs quotes, since a label has only names and pluses.
pub fn csv_lines(report: Report) -> Text {
  var lines = ""
  for window in report.windows {
    start = "{report.at},{window.length},{window.label else ""}"
    lines.add("{start},exact,{window.exact},\n")
    lines.add("{start},central,{whole(window.central)},\n")
    for id, state in window.by_node { lines.add("{start},{id},{csv_answer(state)}\n") }
  }

  lines
}

// The viewers and the named nodes, which are both empty for a node that's down or has retired.
fn csv_answer(state: NodeState) -> Text {
  :up(estimate) = state else return ","
  named = estimate.gaps.map(gap => "{gap.node}").join(" ")
  "{whole(estimate.viewers)},{named}"
}

// The error of the whole number that's printed. There's none to give if there were no viewers.
fn relative_error(viewers: F64, exact: Int) -> F64? {
  if exact == 0 { none } else { F64(whole(viewers) - exact) / F64(exact) }
}

// Viewers with chosen numbers can look like more than an Int holds, and are given as the largest.
fn whole(viewers: F64) -> Int {
  claim never panics

  viewers.round().to_int_clamped()
}

data Errors { count: Int = 0, total: F64 = 0.0, worst: F64 = 0.0 }

fn Errors.add(edit self, error: F64) {
  @count += 1
  @total += error.abs()
  @worst = max(@worst, error.abs())
}

fn Errors.row(self, title: Str) -> List<Text> {
  if @count == 0 { return [title, "0"] }
  [title, @count.with_commas(), percent(@total / F64(@count)), percent(@worst)]
}

// The errors of all the estimates so far.
pub type Summary {
  central: Errors = Errors {},
  covered: Errors = Errors {},
  stale: Errors = Errors {},
}

pub fn Summary.new() -> Summary { Summary {} }

pub fn Summary.add(edit self, window: Comparison) {
  if relative_error(window.central, window.exact) is some(error) { @central.add(error) }
  for state in window.by_node {
    :up(estimate) = state else continue
    error = relative_error(estimate.viewers, window.exact) else continue
    if estimate.gaps.is_empty() { @covered.add(error) } else { @stale.add(error) }
  }
}

pub fn Summary.table(self) -> Text {
  rows: List<List<Text>> = [
    ["Estimates", "count", "mean error", "worst error"],
    @central.row("  by a central sketch"),
    @covered.row("  that name nobody"),
    @stale.row("  that name a node"),
  ]

  unicode.format_table(rows, [:left, :right, :right, :right])
}

pub fn traffic(simulation: Simulation) -> Text {
  totals = simulation.cluster.network.totals
  packets = totals.sent.with_noun("packet", "packets")
  fates = "{totals.lost.with_commas()} lost, {totals.repeated.with_commas()} repeated, {totals.cut_off.with_commas()} stopped by a split"
  "{simulation.views.with_noun("view", "views")}, {packets}: {fates}.\n"
    + "The packets had {totals.bytes.with_commas()} bytes in all, and the largest had {totals.largest.with_commas()}.\n"
}

fn from_to(span: Span) -> Text { "From {duration(span.from)} to {duration(span.until)}" }

fn percent(fraction: F64) -> Text { "{(100.0 * fraction).to_fixed(1)}%" }

fn signed_percent(fraction: F64) -> Text {
  size = percent(fraction.abs())
  if size == "0.0%" { size } else if fraction < 0.0 { "-{size}" } else { "+{size}" }
}
