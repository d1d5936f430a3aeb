// Retiring nodes: first alone, then among splits and crashes, and then in great numbers.
import server/scenarios
import ../main { csv_of, output_of, quick, replay, run, short, squeezed_lines }

with scenarios

test "a retired node isn't named, and its logged views wrap round to node 0" {
  log = "6000,0,shoes,1\n7000,2,shoes,2\n16000,1,shoes,3\n17000,2,shoes,4\n18000,2,shoes,5\n"
  arguments = "--nodes 3 --calm --retire 2@10s --duration 20s --every 10s --window 5s"
  counts = """
    10000,5000,shoes,exact,2,
    10000,5000,shoes,central,2,
    10000,5000,shoes,0,2,
    10000,5000,shoes,1,2,
    10000,5000,shoes,2,,
    20000,5000,shoes,exact,3,
    20000,5000,shoes,central,3,
    20000,5000,shoes,0,3,
    20000,5000,shoes,1,3,
    20000,5000,shoes,2,,
    """

  expect replay(log, "{arguments} {quick} --csv") == csv_of(counts)
}

test "made-up views go to the nodes that haven't retired" {
  arguments = "--nodes 3 --calm --retire 0@2s --rate 1000 --audience 5"
    + " --duration 10s --every 10s --window 5s"
  counts = """
    10000,5000,,exact,5,
    10000,5000,,central,5,
    10000,5000,,0,,
    10000,5000,,1,5,
    10000,5000,,2,5,
    """

  expect run("{arguments} {quick} --csv") == csv_of(counts)
}

test "nodes may retire at the start, and the last one then sends nothing" {
  log = "0,0,shoes,1\n1000,1,shoes,2\n2000,2,shoes,3\n"
  arguments = "--nodes 3 --calm --retire 2,0@0s --duration 4s --window 5s"
  output = """
    3 nodes, with sketches of 1,024 registers and a standard error of 3.3%.
    They gossip every 100ms, in packets of up to 1,200 bytes.
    The network loses 10% of packets, repeats 5%, and takes up to 40ms.
    At 0s, node 0 retires.
    At 0s, node 2 retires.

    At 4s                      viewers  error  missing news
      shoes, last 5s  exact          3
                      central        3   0.0%
                      node 0   retired
                      node 1         3   0.0%
                      node 2   retired

    Estimates              count  mean error  worst error
      by a central sketch      1        0.0%         0.0%
      that name nobody         1        0.0%         0.0%
      that name a node         0

    3 views, 0 packets: 0 lost, 0 repeated, 0 stopped by a split.
    The packets had 0 bytes in all, and the largest had 0.
    """

  expect replay(log, arguments) == output_of(output)
}

test "a node may retire at the very end of the run" {
  expect run("{short} --retire 0@10s").stdout.contains("node 0   retired\n")
}

test "a node that retires at the very end is named for the news that never got out" {
  log = "1000,0,a,1\n1000,1,a,1\n2000,1,a,2\n3000,2,a,3\n4999,2,a,4\n5000,2,a,5\n"
  arguments = "--nodes 3 --calm --loss 100 --retire 2@5s --duration 5s --every 4s --window 5s --csv"
  counts = """
    4000,5000,a,exact,3,
    4000,5000,a,central,3,
    4000,5000,a,0,1,1 2
    4000,5000,a,1,2,0 2
    4000,5000,a,2,1,0 1
    5000,5000,a,exact,4,
    5000,5000,a,central,4,
    5000,5000,a,0,1,1 2
    5000,5000,a,1,2,0 2
    5000,5000,a,2,,
    """

  expect replay(log, arguments) == csv_of(counts)
}

test "a retirement is known across a split, and moves views to the far side" {
  log = "6000,1,shoes,1\n6500,1,hats,2\n7000,2,hats,1\n7500,3,hats,3\n8000,1,shoes,4\n"
  arguments = "--nodes 4 --retire 1,3@2s --split 0@1s..30s"
    + " --duration 10s --every 10s --window 5s --reach shoes+hats --reach hats"
  counts = """
    10000,5000,shoes+hats,exact,4,
    10000,5000,shoes+hats,central,4,
    10000,5000,shoes+hats,0,1,2
    10000,5000,shoes+hats,1,,
    10000,5000,shoes+hats,2,3,0
    10000,5000,shoes+hats,3,,
    10000,5000,hats,exact,3,
    10000,5000,hats,central,3,
    10000,5000,hats,0,1,2
    10000,5000,hats,1,,
    10000,5000,hats,2,2,0
    10000,5000,hats,3,,
    """

  expect replay(log, "{arguments} {quick} --csv") == csv_of(counts)
}

test "a node retires at its earlier time, which is known after a restart" {
  log = "6000,2,shoes,1\n7000,1,shoes,2\n8500,2,shoes,3\n"
  arguments = "--nodes 3 --retire 2@9s --retire 2@3s --crash 2@1s..8s --crash 0@2s..4s"
    + " --duration 10s --every 10s --window 5s"
  counts = """
    10000,5000,shoes,exact,3,
    10000,5000,shoes,central,3,
    10000,5000,shoes,0,3,
    10000,5000,shoes,1,3,
    10000,5000,shoes,2,,
    """

  expect replay(log, "{arguments} {quick} --csv") == csv_of(counts)
}

test "a retired node's view goes to the next one even if that's down" {
  log = "6000,0,shoes,1\n7000,1,shoes,2\n"
  arguments = "--nodes 3 --retire 1@1s --crash 2@3s..20s --duration 10s --every 10s --window 5s"
  counts = """
    10000,5000,shoes,exact,2,
    10000,5000,shoes,central,2,
    10000,5000,shoes,0,1,2
    10000,5000,shoes,1,,
    10000,5000,shoes,2,,
    """

  expect replay(log, "{arguments} {quick} --csv") == csv_of(counts)
}

test "a retirement leaves the usual faults alone, and ends a crashed node's gap" {
  arguments = "--nodes 2 --duration 20s --every 6s --window 6s --rate 0 --retire 1@13s"
  lines = squeezed_lines(run("{arguments} {quick}").stdout)
  expect lines[3..7] == [
    "From 5s to 8s, node 0 is split from the rest.",
    "From 11s, node 1 is down until it retires.",
    "At 13s, node 1 retires.",
    "",
  ]

  // These are the reports at 12s, 18s and 20s.
  expect lines.filter(line => line.starts_with("node"))[2..] == [
    "node 0 0 - node 1 since 10.984s",
    "node 1 down",
    "node 0 0 - node 1 from 12s to 13s",
    "node 1 retired",
    "node 0 0 -",
    "node 1 retired",
  ]
}

test "a node that retires while it's down isn't said to restart" {
  arguments = "--nodes 2 --interval 1h --crash 1@1s..5s --retire 1@2001ms"
    + " --duration 3s --every 2s --window 10s"
  output = """
    2 nodes, with sketches of 1,024 registers and a standard error of 3.3%.
    They gossip every 1h, in packets of up to 1,200 bytes.
    The network loses 10% of packets, repeats 5%, and takes up to 40ms.
    From 1s, node 1 is down until it retires.
    At 2.001s, node 1 retires.

    At 2s                   viewers  error  missing news
      a, last 10s  exact          1
                   central        1   0.0%
                   node 0         1   0.0%  node 1 since 0s
                   node 1      down

    At 3s                   viewers  error  missing news
      a, last 10s  exact          1
                   central        1   0.0%
                   node 0         1   0.0%  node 1 from 0s to 2.001s
                   node 1   retired

    Estimates              count  mean error  worst error
      by a central sketch      2        0.0%         0.0%
      that name nobody         0
      that name a node         2        0.0%         0.0%

    1 view, 0 packets: 0 lost, 0 repeated, 0 stopped by a split.
    The packets had 0 bytes in all, and the largest had 0.
    """

  expect replay("500,0,a,1\n", arguments) == output_of(output)
}

test "each node of a crash is judged alone, to the millisecond" {
  arguments = "--nodes 4 --interval 1h --crash 1,2,3@1s..2s"
    + " --retire 1@1s --retire 2@2s --retire 3@2001ms --duration 5s --window 2s"
  output = """
    4 nodes, with sketches of 1,024 registers and a standard error of 3.3%.
    They gossip every 1h, in packets of up to 1,200 bytes.
    The network loses 10% of packets, repeats 5%, and takes up to 40ms.
    From 1s, node 2 is down until it retires.
    From 1s to 2s, node 3 is down, and it restarts with an empty memory.
    At 1s, node 1 retires.
    At 2s, node 2 retires.
    At 2.001s, node 3 retires.

    At 5s                  viewers  error  missing news
      a, last 2s  exact          1
                  central        1   0.0%
                  node 0         1   0.0%
                  node 1   retired
                  node 2   retired
                  node 3   retired

    Estimates              count  mean error  worst error
      by a central sketch      1        0.0%         0.0%
      that name nobody         1        0.0%         0.0%
      that name a node         0

    1 view, 0 packets: 0 lost, 0 repeated, 0 stopped by a split.
    The packets had 0 bytes in all, and the largest had 0.
    """

  expect replay("4000,0,a,1\n", arguments) == output_of(output)
}

test "the usual crash isn't mentioned if its node has retired by then" {
  arguments = "--interval 1h --retire 1,2,3,4@1m --duration 3m --every 3m --window 1m"
  output = """
    5 nodes, with sketches of 1,024 registers and a standard error of 3.3%.
    They gossip every 1h, in packets of up to 1,200 bytes.
    The network loses 10% of packets, repeats 5%, and takes up to 40ms.
    From 45s to 1m12s, nodes 0, 1 are split from the rest.
    At 1m, node 1 retires.
    At 1m, node 2 retires.
    At 1m, node 3 retires.
    At 1m, node 4 retires.

    At 3m                  viewers  error  missing news
      a, last 1m  exact          1
                  central        1   0.0%
                  node 0         1   0.0%
                  node 1   retired
                  node 2   retired
                  node 3   retired
                  node 4   retired

    Estimates              count  mean error  worst error
      by a central sketch      1        0.0%         0.0%
      that name nobody         1        0.0%         0.0%
      that name a node         0

    1 view, 0 packets: 0 lost, 0 repeated, 0 stopped by a split.
    The packets had 0 bytes in all, and the largest had 0.
    """

  expect replay("150000,4,a,1\n", arguments) == output_of(output)
}

// As in 3,4,5. It doesn't include `until`.
fn node_list(from: Int, until: Int) -> Text {
  List.filled_by(until - from, at => "{from + at}").join(",")
}

fn rows_without_counts(start: Str, from: Int, until: Int) -> Text {
  List.filled_by(until - from, at => "{start},{from + at},,").join("\n")
}

test "after many retirements, a crash or a split cuts off no other node" {
  set_time_limit(120s)
  (nodes, fault, cut_off) = each((100, "--crash", ","), (128, "--split", "0,0 1 2"))
  log = List.filled_by(12, at => "{60_000 + 100 * at},{at % 3},a,{at + 1}\n").join("")
  arguments = "--nodes {nodes} --delay 500ms --interval 1ms --budget 64"
    + " --retire {node_list(4, nodes)}@500ms {fault} 3@5s..1h"
    + " --duration 100s --every 100s --window 1m --grace 6s --csv"
  counts = """
    100000,60000,a,exact,12,
    100000,60000,a,central,12,
    100000,60000,a,0,12,3
    100000,60000,a,1,12,3
    100000,60000,a,2,12,3
    100000,60000,a,3,{cut_off}
    {rows_without_counts("100000,60000,a", 4, nodes)}
    """

  expect replay(log, arguments) == csv_of(counts)
}

test "all but one of many nodes may retire while their packets are on the way" {
  set_time_limit(120s)
  arguments = "--calm --nodes 128 --delay 5s --interval 5ms --budget 200"
    + " --retire {node_list(1, 128)}@5s --duration 20s --window 10s --csv"
  counts = """
    20000,10000,,exact,25217,
    20000,10000,,central,26009,
    20000,10000,,0,26009,
    {rows_without_counts("20000,10000,", 1, 128)}
    """

  expect run(arguments) == csv_of(counts)
}
