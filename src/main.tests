// These tests run the real main on a simulated machine.
import server/scenarios { CommandResult, run_command, start_command, write_file }

with scenarios

// Two nodes and three viewers, with one report.
const short = "--nodes 2 --duration 10s --every 10s --window 10s --rate 20 --audience 3"

// News gets around well within the grace.
const quick = "--loss 0 --interval 20ms --delay 5ms"

fn with_tool(scene: fn()) { scenarios.run(main, autostart: false, scene) }

fn run(arguments: Str) -> CommandResult {
  var result = CommandResult {}
  with_tool(() => { result = run_command(arguments) })
  result
}

// Runs the command with `log` in a file, which --log names.
fn replay(log: Str, arguments: Str) -> CommandResult {
  var result = CommandResult {}
  with_tool(() => {
    write_file("views.csv", log)
    result = run_command("--log views.csv {arguments}")
  })

  result
}

// A run that succeeds, and prints just these lines.
fn output_of(lines: Str) -> CommandResult { CommandResult { exit_code: 0, stdout: "{lines}\n" } }

fn csv_of(counts: Str) -> CommandResult {
  output_of("at,window,campaigns,source,viewers,missing\n{counts}")
}

// The lines, with one space between their words.
fn squeezed_lines(text: Str) -> List<Text> {
  text.lines().map(line => line.words().list().join(" "))
}

fn expect_refusal(result: CommandResult, reason: Str) {
  expect result.exit_code == 2 and result.stdout == ""
  expect result.stderr.contains(reason)
}

test "a whole run, with a split that's still on at the end" {
  output = """
    2 nodes, with sketches of 1,024 registers and a standard error of 3.3%.
    They gossip every 100ms, in packets of up to 1,200 bytes.
    The network loses 0% of packets, repeats 0%, and takes up to 1ms.
    From 4s to 1m, node 1 is split from the rest.

    At 10s               viewers  error  missing news
      last 10s  exact          3
                central        3   0.0%
                node 0         3   0.0%  node 1 since 3.901s
                node 1         3   0.0%  node 0 since 3.951s

    Estimates              count  mean error  worst error
      by a central sketch      1        0.0%         0.0%
      that name nobody         0
      that name a node         2        0.0%         0.0%

    220 views, 279 packets: 0 lost, 0 repeated, 120 stopped by a split.
    The packets had 4,473 bytes in all, and the largest had 25.
    """

  expect run("{short} --loss 0 --repeats 0 --delay 1ms --split 1@4s..1m") == output_of(output)
}

test "a run has a split and a crash unless it's told otherwise" {
  usual = run(short).stdout
  expect usual.contains("From 2.5s to 4s, node 0 is split from the rest.")
  expect usual.contains("From 5.5s to 7s, node 1 is down")
  expect not run("{short} --calm").stdout.contains("From")

  chosen = run("{short} --crash 0,1@1s..2s").stdout
  expect chosen.count("From") == 2 and chosen.count("From 1s to 2s") == 2
}

test "the seed decides the run" {
  expect run("{short} --seed 7") == run("{short} --seed 7")
  expect run("{short} --seed 7") != run("{short} --seed 8")
}

test "the smallest runs" {
  arguments = each(
    "--duration 1ms",
    "--duration 1s --nodes 1",
    "--duration 1s --rate 0",
    "--duration 50ms --window 1ms --interval 1ms",
  )
  result = run(arguments)
  expect result.exit_code == 0 and result.stdout.contains("The packets had")
}

test "a mistake in the options is explained" {
  (arguments, reason) = each(
    ("--crash 5@1s..2s", "names a node that isn't there"),
    ("--split 0,1,2,3,4@1s..2s", "has to leave a node on the other side"),
    ("--crash 0@4m..5m", "begins after the run has ended"),
    ("--calm --crash 0@1s..2s", "--calm can't go with"),
    ("--crash 0@2s..2s", "a start and a later end"),
    ("--split 0@1s", "a start and a later end"),
    ("--split @1s..2s", "a start and a later end"),
    ("--window 0s", "above 0"),
    ("--delay 1500us", "whole number of milliseconds"),
    ("--budget 63", "--budget"),
    ("--nodes 257", "--nodes"),
    ("--log missing.csv", "can't be read"),
    ("--reach shoes", "--reach needs --log"),
    ("--retire 5@1s", "--retire names a node that isn't there"),
    ("--duration 1m --retire 4@60001ms", "--retire has a time after"),
    ("--retire 4@1s --retire 4@4m", "--retire has a time after"),
    ("--nodes 3 --retire 0,1@10s --retire 2@1m", "--retire has to leave a node"),
    ("--nodes 1 --retire 0@3m", "--retire has to leave a node"),
  )

  expect_refusal(run(arguments), reason)
}

test "a reader that goes away ends the run with 141" {
  arguments = each("{short}", "{short} --csv")
  with_tool(() => {
    process = start_command(arguments)
    process.close_output()
    expect process.wait_for_exit(1m) == 141
  })
}

test "a log's campaigns are each reported, until the second after its last view" {
  log = "time,node,campaign,viewer\n4000,0,shoes,11\n500,0,shoes,11\n900,0,hats,11\n\n"
    + "1500,0,shoes,12\n3200,0,shoes,13\n2000,0,hats,14\n"
  output = """
    1 node, with sketches of 1,024 registers and a standard error of 3.3%.
    They gossip every 100ms, in packets of up to 1,200 bytes.
    The network loses 10% of packets, repeats 5%, and takes up to 40ms.

    At 5s                       viewers  error  missing news
      hats, last 2s    exact          0
                       central        0      -
                       node 0         0      -
      hats, last 20s   exact          2
                       central        2   0.0%
                       node 0         2   0.0%
      shoes, last 2s   exact          2
                       central        2   0.0%
                       node 0         2   0.0%
      shoes, last 20s  exact          3
                       central        3   0.0%
                       node 0         3   0.0%

    Estimates              count  mean error  worst error
      by a central sketch      3        0.0%         0.0%
      that name nobody         3        0.0%         0.0%
      that name a node         0

    6 views, 0 packets: 0 lost, 0 repeated, 0 stopped by a split.
    The packets had 0 bytes in all, and the largest had 0.
    """

  expect replay(log, "--nodes 1 --calm --window 2s --window 20s") == output_of(output)
}

test "--reach reports just those combinations, as they were typed, and sums them all up" {
  log = "1,0,shoes,1\n2,0,shoes,2\n3,0,-hats,2\n4,0,-hats,3\n5,0,cars,4\n"
  result = replay(log, "--nodes 1 --calm --window 2s --reach shoes+-hats+shoes --reach -hats")
  expect result.exit_code == 0
  expect result.stdout.lines()[4..14] == [
    "At 1s                                  viewers  error  missing news",
    "  shoes+-hats+shoes, last 2s  exact          3",
    "                              central        3   0.0%",
    "                              node 0         3   0.0%",
    "  -hats, last 2s              exact          2",
    "                              central        2   0.0%",
    "                              node 0         2   0.0%",
    "",
    "Estimates              count  mean error  worst error",
    "  by a central sketch      2        0.0%         0.0%",
  ]

  expect result.stdout.contains("\n5 views,")
}

test "the usual faults fit a log's run, and later views aren't totalled" {
  log = "5999,0,a,1\n6000,1,a,2\n9999,0,a,3\n"
  whole = replay(log, "--nodes 2").stdout
  expect whole.contains("From 2.5s to 4s, node 0 is split") and whole.contains("From 5.5s to 7s")
  expect whole.contains("\n3 views,")
  expect replay(log, "--nodes 2 --duration 6s").stdout.contains("\n1 view,")
}

test "a bad log, or an option that can't go with it, is refused" {
  good = "100,0,shoes,1\n200,1,hats,2\n"
  (log, arguments, reason) = each(
    (
      "time,node,campaign,viewer\n100,0,shoes,1\n\n9000,3,shoes,2\n200,0,shoes\n",
      "--nodes 3 --duration 1s",
      "line 4",
    ),
    ("time,node,campaign,viewer\n", "", "has no views"),
    (List.filled_by(65, at => "0,0,c{at},7\n").join(""), "", "has 65 campaigns"),
    (good, "--rate 2000", "--rate can't go with --log"),
    (good, "--audience 500000", "--audience can't go with --log"),
    (good, "--reach shoes+Hats --csv", "names Hats, which isn't in the log"),
    (good, "--reach shoes --reach shoes++hats", `"shoes++hats" has an empty name`),
    (good, "--reach shoes+", "has an empty name"),
    (good, "--reach=", "has an empty name"),
    (good, "--crash 0@2s..3s", "begins after the run has ended"),
    (good, "--retire 0@1001ms --csv", "--retire has a time after"),
  )

  result = replay(log, arguments)
  expect_refusal(result, reason)
  expect result.stderr.lines().size == 1
}

test "--csv has no label for made-up traffic, and gives the window as it was asked" {
  counts = """
    1000,60000,,exact,2015,
    1000,60000,,central,2086,
    1000,60000,,0,2086,
    2000,60000,,exact,4063,
    2000,60000,,central,4229,
    2000,60000,,0,4229,
    """

  expect run("--nodes 1 --calm --duration 2s --every 1s --window 1m --csv") == csv_of(counts)
}

test "a window's edges are exact, and a campaign after the run's end is still reported" {
  log = "999,0,a,1\r\n1000,0,a,0\r\n1999,0,a,18446744073709551615\r\n"
    + "2000,0,a,4\r\n2999,0,B,4\r\n3000,0,B,5\r\n86399999,0,a-late_1,6"

  arguments = "--nodes 1 --calm --duration 3s --every 2s --window 1s"
  counts = """
    2000,1000,B,exact,0,
    2000,1000,B,central,0,
    2000,1000,B,0,0,
    2000,1000,a,exact,2,
    2000,1000,a,central,2,
    2000,1000,a,0,2,
    2000,1000,a-late_1,exact,0,
    2000,1000,a-late_1,central,0,
    2000,1000,a-late_1,0,0,
    3000,1000,B,exact,1,
    3000,1000,B,central,1,
    3000,1000,B,0,1,
    3000,1000,a,exact,1,
    3000,1000,a,central,1,
    3000,1000,a,0,1,
    3000,1000,a-late_1,exact,0,
    3000,1000,a-late_1,central,0,
    3000,1000,a-late_1,0,0,
    """

  expect replay(log, "{arguments} --csv") == csv_of(counts)
}

test "a combination has the count of one campaign that had all its views" {
  var log = ""
  for (shoes, hats) in [("shoes", "hats"), ("both", "both")] {
    for viewer in 1..=12 { log.add("{100 * viewer},{viewer % 3},{shoes},{viewer}\n") }
    for viewer in 7..=20 {
      log.add("{150 * viewer},{(viewer + 1) % 3},{hats},{viewer}\n")
    }
  }

  for at in 0..6 { log.add("{700 + at},{at % 3},cars,{100 + at}\n") }

  arguments = "--nodes 3 --calm {quick} --repeats 100 --budget 64 --precision 4"
    + " --duration 30s --window 30s --reach shoes --reach hats"
    + " --reach shoes+hats --reach both --reach hats+shoes+hats"
  counts = """
    30000,30000,shoes,exact,12,
    30000,30000,shoes,central,9,
    30000,30000,shoes,0,9,
    30000,30000,shoes,1,9,
    30000,30000,shoes,2,9,
    30000,30000,hats,exact,14,
    30000,30000,hats,central,15,
    30000,30000,hats,0,15,
    30000,30000,hats,1,15,
    30000,30000,hats,2,15,
    30000,30000,shoes+hats,exact,20,
    30000,30000,shoes+hats,central,16,
    30000,30000,shoes+hats,0,16,
    30000,30000,shoes+hats,1,16,
    30000,30000,shoes+hats,2,16,
    30000,30000,both,exact,20,
    30000,30000,both,central,16,
    30000,30000,both,0,16,
    30000,30000,both,1,16,
    30000,30000,both,2,16,
    30000,30000,hats+shoes+hats,exact,20,
    30000,30000,hats+shoes+hats,central,16,
    30000,30000,hats+shoes+hats,0,16,
    30000,30000,hats+shoes+hats,1,16,
    30000,30000,hats+shoes+hats,2,16,
    """

  expect replay(log, "{arguments} --csv") == csv_of(counts)
}

test "a split's far side is named, even for a campaign that it never showed" {
  log = """
    1000,0,shoes,1
    7000,0,shoes,2
    7000,0,shoes,3
    2000,1,hats,1
    6000,1,hats,2
    6500,2,hats,4
    7000,2,hats,5
    12000,2,shoes,6
    """

  arguments = "--nodes 3 --split 0@5s..15s {quick} --duration 20s"
    + " --every 10s --window 20s --reach hats --reach shoes+hats"
  counts = """
    10000,20000,hats,exact,4,
    10000,20000,hats,central,4,
    10000,20000,hats,0,1,1 2
    10000,20000,hats,1,4,0
    10000,20000,hats,2,4,0
    10000,20000,shoes+hats,exact,5,
    10000,20000,shoes+hats,central,5,
    10000,20000,shoes+hats,0,3,1 2
    10000,20000,shoes+hats,1,4,0
    10000,20000,shoes+hats,2,4,0
    20000,20000,hats,exact,4,
    20000,20000,hats,central,4,
    20000,20000,hats,0,4,
    20000,20000,hats,1,4,
    20000,20000,hats,2,4,
    20000,20000,shoes+hats,exact,6,
    20000,20000,shoes+hats,central,6,
    20000,20000,shoes+hats,0,6,
    20000,20000,shoes+hats,1,6,
    20000,20000,shoes+hats,2,6,
    """

  expect replay(log, "{arguments} --csv") == csv_of(counts)
}

test "a view at a node that's down is in the exact and central counts alone" {
  log = """
    5000,2,shoes,1
    6000,0,hats,2
    10000,2,shoes,3
    14999,2,hats,4
    15000,2,hats,5
    17000,1,shoes,2
    30000,2,shoes,6
    """

  arguments = "--nodes 3 --crash 2@10s..15s {quick} --duration 36s"
    + " --every 12s --window 20s --reach shoes+hats"
  counts = """
    12000,20000,shoes+hats,exact,3,
    12000,20000,shoes+hats,central,3,
    12000,20000,shoes+hats,0,2,2
    12000,20000,shoes+hats,1,2,2
    12000,20000,shoes+hats,2,,
    24000,20000,shoes+hats,exact,5,
    24000,20000,shoes+hats,central,5,
    24000,20000,shoes+hats,0,3,2
    24000,20000,shoes+hats,1,3,2
    24000,20000,shoes+hats,2,3,2
    36000,20000,shoes+hats,exact,2,
    36000,20000,shoes+hats,central,2,
    36000,20000,shoes+hats,0,2,
    36000,20000,shoes+hats,1,2,
    36000,20000,shoes+hats,2,2,
    """

  expect replay(log, "{arguments} --csv") == csv_of(counts)
}

test "a badly written retirement is refused" {
  value = each(
    "",
    "3",
    "3@",
    "@1s",
    "3,@1s",
    "-1@1s",
    "256@1s",
    "a@1s",
    "3@1",
    "3@-1s",
    "3@1500us",
    "3@1s..2s",
    "3@1s@2s",
  )

  expect_refusal(run("--retire={value}"), "--retire")
}

test "a retired node isn't named, and its logged views wrap round to node 0" {
  log = "6000,0,shoes,1\n7000,2,shoes,2\n16000,1,shoes,3\n17000,2,shoes,4\n18000,2,shoes,5\n"
  arguments = "--nodes 3 --calm --retire 2@10s --duration 20s --every 10s --window 5s"
  counts = """
    10000,5000,shoes,exact,2,
    10000,5000,shoes,central,2,
    10000,5000,shoes,0,2,
    10000,5000,shoes,1,2,
    10000,5000,shoes,2,,
    20000,5000,shoes,exact,3,
    20000,5000,shoes,central,3,
    20000,5000,shoes,0,3,
    20000,5000,shoes,1,3,
    20000,5000,shoes,2,,
    """

  expect replay(log, "{arguments} {quick} --csv") == csv_of(counts)
}

test "nodes may retire at the start, and the last one then sends nothing" {
  log = "0,0,shoes,1\n1000,1,shoes,2\n2000,2,shoes,3\n"
  arguments = "--nodes 3 --calm --retire 2,0@0s --duration 4s --window 5s"
  output = """
    3 nodes, with sketches of 1,024 registers and a standard error of 3.3%.
    They gossip every 100ms, in packets of up to 1,200 bytes.
    The network loses 10% of packets, repeats 5%, and takes up to 40ms.
    At 0s, node 0 retires.
    At 0s, node 2 retires.

    At 4s                      viewers  error  missing news
      shoes, last 5s  exact          3
                      central        3   0.0%
                      node 0   retired
                      node 1         3   0.0%
                      node 2   retired

    Estimates              count  mean error  worst error
      by a central sketch      1        0.0%         0.0%
      that name nobody         1        0.0%         0.0%
      that name a node         0

    3 views, 0 packets: 0 lost, 0 repeated, 0 stopped by a split.
    The packets had 0 bytes in all, and the largest had 0.
    """

  expect replay(log, arguments) == output_of(output)
}

test "a retirement is known across a split, and moves views to the far side" {
  log = "6000,1,shoes,1\n6500,1,hats,2\n7000,2,hats,1\n7500,3,hats,3\n8000,1,shoes,4\n"
  arguments = "--nodes 4 --retire 1,3@2s --split 0@1s..30s"
    + " --duration 10s --every 10s --window 5s --reach shoes+hats --reach hats"
  counts = """
    10000,5000,shoes+hats,exact,4,
    10000,5000,shoes+hats,central,4,
    10000,5000,shoes+hats,0,1,2
    10000,5000,shoes+hats,1,,
    10000,5000,shoes+hats,2,3,0
    10000,5000,shoes+hats,3,,
    10000,5000,hats,exact,3,
    10000,5000,hats,central,3,
    10000,5000,hats,0,1,2
    10000,5000,hats,1,,
    10000,5000,hats,2,2,0
    10000,5000,hats,3,,
    """

  expect replay(log, "{arguments} {quick} --csv") == csv_of(counts)
}

test "a node retires at its earlier time, which is known after a restart" {
  log = "6000,2,shoes,1\n7000,1,shoes,2\n8500,2,shoes,3\n"
  arguments = "--nodes 3 --retire 2@9s --retire 2@3s --crash 2@1s..8s --crash 0@2s..4s"
    + " --duration 10s --every 10s --window 5s"
  counts = """
    10000,5000,shoes,exact,3,
    10000,5000,shoes,central,3,
    10000,5000,shoes,0,3,
    10000,5000,shoes,1,3,
    10000,5000,shoes,2,,
    """

  expect replay(log, "{arguments} {quick} --csv") == csv_of(counts)
}

test "a retired node's view goes to the next one even if that's down" {
  log = "6000,0,shoes,1\n7000,1,shoes,2\n"
  arguments = "--nodes 3 --retire 1@1s --crash 2@3s..20s --duration 10s --every 10s --window 5s"
  counts = """
    10000,5000,shoes,exact,2,
    10000,5000,shoes,central,2,
    10000,5000,shoes,0,1,2
    10000,5000,shoes,1,,
    10000,5000,shoes,2,,
    """

  expect replay(log, "{arguments} {quick} --csv") == csv_of(counts)
}

test "made-up views go to the nodes that haven't retired" {
  arguments = "--nodes 3 --calm --retire 0@2s --rate 1000 --audience 5"
    + " --duration 10s --every 10s --window 5s"
  counts = """
    10000,5000,,exact,5,
    10000,5000,,central,5,
    10000,5000,,0,,
    10000,5000,,1,5,
    10000,5000,,2,5,
    """

  expect run("{arguments} {quick} --csv") == csv_of(counts)
}

test "a retirement leaves the usual faults alone, and ends a crashed node's gap" {
  arguments = "--nodes 2 --duration 20s --every 6s --window 6s --rate 0 --retire 1@13s"
  lines = squeezed_lines(run("{arguments} {quick}").stdout)
  expect lines[3..7] == [
    "From 5s to 8s, node 0 is split from the rest.",
    "From 11s, node 1 is down until it retires.",
    "At 13s, node 1 retires.",
    "",
  ]

  // These are the reports at 12s, 18s and 20s.
  expect lines.filter(line => line.starts_with("node"))[2..] == [
    "node 0 0 - node 1 since 10.984s",
    "node 1 down",
    "node 0 0 - node 1 from 12s to 13s",
    "node 1 retired",
    "node 0 0 -",
    "node 1 retired",
  ]
}

test "a node may retire at the very end of the run" {
  expect run("{short} --retire 0@10s").stdout.contains("node 0   retired\n")
}

// As in 3,4,5. It doesn't include `until`.
fn node_list(from: Int, until: Int) -> Text {
  List.filled_by(until - from, at => "{from + at}").join(",")
}

fn rows_without_counts(start: Str, from: Int, until: Int) -> Text {
  List.filled_by(until - from, at => "{start},{from + at},,").join("\n")
}

test "after many retirements, a crash or a split cuts off no other node" {
  set_time_limit(120s)
  (nodes, fault, cut_off) = each((100, "--crash", ","), (128, "--split", "0,0 1 2"))
  log = List.filled_by(12, at => "{60_000 + 100 * at},{at % 3},a,{at + 1}\n").join("")
  arguments = "--nodes {nodes} --delay 500ms --interval 1ms --budget 64"
    + " --retire {node_list(4, nodes)}@500ms {fault} 3@5s..1h"
    + " --duration 100s --every 100s --window 1m --grace 6s --csv"
  counts = """
    100000,60000,a,exact,12,
    100000,60000,a,central,12,
    100000,60000,a,0,12,3
    100000,60000,a,1,12,3
    100000,60000,a,2,12,3
    100000,60000,a,3,{cut_off}
    {rows_without_counts("100000,60000,a", 4, nodes)}
    """

  expect replay(log, arguments) == csv_of(counts)
}

test "all but one of many nodes may retire while their packets are on the way" {
  set_time_limit(120s)
  arguments = "--calm --nodes 128 --delay 5s --interval 5ms --budget 200"
    + " --retire {node_list(1, 128)}@5s --duration 20s --window 10s --csv"
  counts = """
    20000,10000,,exact,25217,
    20000,10000,,central,26009,
    20000,10000,,0,26009,
    {rows_without_counts("20000,10000,", 1, 128)}
    """

  expect run(arguments) == csv_of(counts)
}

// Each has the rarest pattern of one register, at --precision 4.
const chosen_viewers: List<u64> = [
  7046029254386353131, 14895075338263545709, 10827154917996719752, 5792515581712373231,
  9037649750227442311, 3192346357569502190, 6734523266083726167, 6545298359464512489,
  3453682501520545093, 6459167761014078173, 10163711516763202392, 776742372454956738,
  2007889408429178295, 17196255535816279347, 2524622360061011761, 12626134267561910419,
]

fn chosen_log() -> Text { chosen_viewers.map(viewer => "0,0,a,{viewer}\n").join("") }

test "an estimate above the largest count is given as that, and the run goes on" {
  log = chosen_log() + "1000,1,b,1\n6000,0,a,2\n7000,1,b,3\n"
  arguments = "--nodes 2 --calm --precision 4 --reach a --reach b --reach a+b"
    + " --duration 10s --every 5s --window 6s"
  counts = """
    5000,6000,a,exact,16,
    5000,6000,a,central,9223372036854775807,
    5000,6000,a,0,9223372036854775807,
    5000,6000,a,1,9223372036854775807,
    5000,6000,b,exact,1,
    5000,6000,b,central,1,
    5000,6000,b,0,1,
    5000,6000,b,1,1,
    5000,6000,a+b,exact,17,
    5000,6000,a+b,central,9223372036854775807,
    5000,6000,a+b,0,9223372036854775807,
    5000,6000,a+b,1,9223372036854775807,
    10000,6000,a,exact,1,
    10000,6000,a,central,1,
    10000,6000,a,0,1,
    10000,6000,a,1,1,
    10000,6000,b,exact,1,
    10000,6000,b,central,1,
    10000,6000,b,0,1,
    10000,6000,b,1,1,
    10000,6000,a+b,exact,2,
    10000,6000,a+b,central,2,
    10000,6000,a+b,0,2,
    10000,6000,a+b,1,2,
    """

  expect replay(log, "{arguments} {quick} --csv") == csv_of(counts)
}

// The error is 100 * (2^63 - 1 - 16) / 16, as nearly as an F64 can hold it.
test "the tables give the largest count too, and work out the error from it" {
  result = replay(chosen_log(), "--nodes 1 --calm --precision 4 --window 1m")
  expect result.exit_code == 0
  expect squeezed_lines(result.stdout)[5..12] == [
    "a, last 1m exact 16",
    "central 9,223,372,036,854,775,807 +57646075230342348800.0%",
    "node 0 9,223,372,036,854,775,807 +57646075230342348800.0%",
    "",
    "Estimates count mean error worst error",
    "by a central sketch 1 57646075230342348800.0% 57646075230342348800.0%",
    "that name nobody 1 57646075230342348800.0% 57646075230342348800.0%",
  ]
}

test "a node that retires while it's down isn't said to restart" {
  arguments = "--nodes 2 --interval 1h --crash 1@1s..5s --retire 1@2001ms"
    + " --duration 3s --every 2s --window 10s"
  output = """
    2 nodes, with sketches of 1,024 registers and a standard error of 3.3%.
    They gossip every 1h, in packets of up to 1,200 bytes.
    The network loses 10% of packets, repeats 5%, and takes up to 40ms.
    From 1s, node 1 is down until it retires.
    At 2.001s, node 1 retires.

    At 2s                   viewers  error  missing news
      a, last 10s  exact          1
                   central        1   0.0%
                   node 0         1   0.0%  node 1 since 0s
                   node 1      down

    At 3s                   viewers  error  missing news
      a, last 10s  exact          1
                   central        1   0.0%
                   node 0         1   0.0%  node 1 from 0s to 2.001s
                   node 1   retired

    Estimates              count  mean error  worst error
      by a central sketch      2        0.0%         0.0%
      that name nobody         0
      that name a node         2        0.0%         0.0%

    1 view, 0 packets: 0 lost, 0 repeated, 0 stopped by a split.
    The packets had 0 bytes in all, and the largest had 0.
    """

  expect replay("500,0,a,1\n", arguments) == output_of(output)
}

test "each node of a crash is judged alone, to the millisecond" {
  arguments = "--nodes 4 --interval 1h --crash 1,2,3@1s..2s"
    + " --retire 1@1s --retire 2@2s --retire 3@2001ms --duration 5s --window 2s"
  output = """
    4 nodes, with sketches of 1,024 registers and a standard error of 3.3%.
    They gossip every 1h, in packets of up to 1,200 bytes.
    The network loses 10% of packets, repeats 5%, and takes up to 40ms.
    From 1s, node 2 is down until it retires.
    From 1s to 2s, node 3 is down, and it restarts with an empty memory.
    At 1s, node 1 retires.
    At 2s, node 2 retires.
    At 2.001s, node 3 retires.

    At 5s                  viewers  error  missing news
      a, last 2s  exact          1
                  central        1   0.0%
                  node 0         1   0.0%
                  node 1   retired
                  node 2   retired
                  node 3   retired

    Estimates              count  mean error  worst error
      by a central sketch      1        0.0%         0.0%
      that name nobody         1        0.0%         0.0%
      that name a node         0

    1 view, 0 packets: 0 lost, 0 repeated, 0 stopped by a split.
    The packets had 0 bytes in all, and the largest had 0.
    """

  expect replay("4000,0,a,1\n", arguments) == output_of(output)
}

test "the usual crash isn't mentioned if its node has retired by then" {
  arguments = "--interval 1h --retire 1,2,3,4@1m --duration 3m --every 3m --window 1m"
  output = """
    5 nodes, with sketches of 1,024 registers and a standard error of 3.3%.
    They gossip every 1h, in packets of up to 1,200 bytes.
    The network loses 10% of packets, repeats 5%, and takes up to 40ms.
    From 45s to 1m12s, nodes 0, 1 are split from the rest.
    At 1m, node 1 retires.
    At 1m, node 2 retires.
    At 1m, node 3 retires.
    At 1m, node 4 retires.

    At 3m                  viewers  error  missing news
      a, last 1m  exact          1
                  central        1   0.0%
                  node 0         1   0.0%
                  node 1   retired
                  node 2   retired
                  node 3   retired
                  node 4   retired

    Estimates              count  mean error  worst error
      by a central sketch      1        0.0%         0.0%
      that name nobody         1        0.0%         0.0%
      that name a node         0

    1 view, 0 packets: 0 lost, 0 repeated, 0 stopped by a split.
    The packets had 0 bytes in all, and the largest had 0.
    """

  expect replay("150000,4,a,1\n", arguments) == output_of(output)
}

test "a viewer stays in a combination while any of its campaigns has them in the window" {
  log = "0,0,shoes,1\n999,0,hats,2\n1000,0,shoes,3\n1500,0,hats,1\n2000,0,bags,2\n"
    + "2500,0,shoes,4\n2500,0,hats,4\n3500,0,bags,1\n4000,0,shoes,3\n"
  arguments = "--nodes 1 --calm --reach shoes+hats --reach hats+bags --reach shoes"
    + " --duration 6s --every 2s --window 1s --window 3s --csv"
  counts = """
    2000,1000,shoes+hats,exact,2,
    2000,1000,shoes+hats,central,2,
    2000,1000,shoes+hats,0,2,
    2000,3000,shoes+hats,exact,3,
    2000,3000,shoes+hats,central,3,
    2000,3000,shoes+hats,0,3,
    2000,1000,hats+bags,exact,1,
    2000,1000,hats+bags,central,1,
    2000,1000,hats+bags,0,1,
    2000,3000,hats+bags,exact,2,
    2000,3000,hats+bags,central,2,
    2000,3000,hats+bags,0,2,
    2000,1000,shoes,exact,1,
    2000,1000,shoes,central,1,
    2000,1000,shoes,0,1,
    2000,3000,shoes,exact,2,
    2000,3000,shoes,central,2,
    2000,3000,shoes,0,2,
    4000,1000,shoes+hats,exact,0,
    4000,1000,shoes+hats,central,0,
    4000,1000,shoes+hats,0,0,
    4000,3000,shoes+hats,exact,3,
    4000,3000,shoes+hats,central,3,
    4000,3000,shoes+hats,0,3,
    4000,1000,hats+bags,exact,1,
    4000,1000,hats+bags,central,1,
    4000,1000,hats+bags,0,1,
    4000,3000,hats+bags,exact,3,
    4000,3000,hats+bags,central,3,
    4000,3000,hats+bags,0,3,
    4000,1000,shoes,exact,0,
    4000,1000,shoes,central,0,
    4000,1000,shoes,0,0,
    4000,3000,shoes,exact,2,
    4000,3000,shoes,central,2,
    4000,3000,shoes,0,2,
    6000,1000,shoes+hats,exact,0,
    6000,1000,shoes+hats,central,0,
    6000,1000,shoes+hats,0,0,
    6000,3000,shoes+hats,exact,1,
    6000,3000,shoes+hats,central,1,
    6000,3000,shoes+hats,0,1,
    6000,1000,hats+bags,exact,0,
    6000,1000,hats+bags,central,0,
    6000,1000,hats+bags,0,0,
    6000,3000,hats+bags,exact,1,
    6000,3000,hats+bags,central,1,
    6000,3000,hats+bags,0,1,
    6000,1000,shoes,exact,0,
    6000,1000,shoes,central,0,
    6000,1000,shoes,0,0,
    6000,3000,shoes,exact,1,
    6000,3000,shoes,central,1,
    6000,3000,shoes,0,1,
    """

  expect replay(log, arguments) == csv_of(counts)
}

type Crowd = Int where 1 <= it <= 100
type Early = Int where 0 <= it <= 200

// In milliseconds. The command refuses a length of time that's longer.
type AnyDelay = Int where 1 <= it <= 1_152_921_504_606_846

data Row { time: Early, node: u8, is_of_a: Bool, viewer: u64 }

// Every node but one retires, at one of the times or else at the last.
test "no log, retirement plan or delay makes the command panic" (
  rows: List<Row>,
  nodes: Crowd,
  survivor: u8,
  times: List<Early>,
  last: Early,
  delay: AnyDelay,
) {
  set_time_limit(120s)
  var log = chosen_log()
  for row in rows {
    log.add("{row.time},{row.node % nodes},{if row.is_of_a { "a" } else { "b" }},{row.viewer}\n")
  }

  var arguments = "--nodes {nodes} --delay {delay}ms --interval 1ms --budget 64 --precision 4"
    + " --duration 400ms --every 100ms --window 150ms"
  for node in 0..nodes {
    if node != survivor % nodes {
      arguments.add(" --retire {node}@{times.get(node) else last}ms")
    }
  }

  result = replay(log, arguments)
  expect result.exit_code == 0 and result.stdout.contains("The packets had")
}
