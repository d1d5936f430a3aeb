// Splits and crashes, and the nodes that are named for them.
import server/scenarios
import ../main { csv_of, output_of, quick, replay, run, short }

with scenarios

test "a run has a split and a crash unless it's told otherwise" {
  usual = run(short).stdout
  expect usual.contains("From 2.5s to 4s, node 0 is split from the rest.")
  expect usual.contains("From 5.5s to 7s, node 1 is down")
  expect not run("{short} --calm").stdout.contains("From")

  chosen = run("{short} --crash 0,1@1s..2s").stdout
  expect chosen.count("From") == 2 and chosen.count("From 1s to 2s") == 2
}

test "the usual faults fit a log's run, and later views aren't totalled" {
  log = "5999,0,a,1\n6000,1,a,2\n9999,0,a,3\n"
  whole = replay(log, "--nodes 2").stdout
  expect whole.contains("From 2.5s to 4s, node 0 is split") and whole.contains("From 5.5s to 7s")
  expect whole.contains("\n3 views,")
  expect replay(log, "--nodes 2 --duration 6s").stdout.contains("\n1 view,")
}

test "a split's far side is named, even for a campaign that it never showed" {
  log = """
    1000,0,shoes,1
    7000,0,shoes,2
    7000,0,shoes,3
    2000,1,hats,1
    6000,1,hats,2
    6500,2,hats,4
    7000,2,hats,5
    12000,2,shoes,6
    """

  arguments = "--nodes 3 --split 0@5s..15s {quick} --duration 20s"
    + " --every 10s --window 20s --reach hats --reach shoes+hats"
  counts = """
    10000,20000,hats,exact,4,
    10000,20000,hats,central,4,
    10000,20000,hats,0,1,1 2
    10000,20000,hats,1,4,0
    10000,20000,hats,2,4,0
    10000,20000,shoes+hats,exact,5,
    10000,20000,shoes+hats,central,5,
    10000,20000,shoes+hats,0,3,1 2
    10000,20000,shoes+hats,1,4,0
    10000,20000,shoes+hats,2,4,0
    20000,20000,hats,exact,4,
    20000,20000,hats,central,4,
    20000,20000,hats,0,4,
    20000,20000,hats,1,4,
    20000,20000,hats,2,4,
    20000,20000,shoes+hats,exact,6,
    20000,20000,shoes+hats,central,6,
    20000,20000,shoes+hats,0,6,
    20000,20000,shoes+hats,1,6,
    20000,20000,shoes+hats,2,6,
    """

  expect replay(log, "{arguments} --csv") == csv_of(counts)
}

test "a view at a node that's down is in the exact and central counts alone" {
  log = """
    5000,2,shoes,1
    6000,0,hats,2
    10000,2,shoes,3
    14999,2,hats,4
    15000,2,hats,5
    17000,1,shoes,2
    30000,2,shoes,6
    """

  arguments = "--nodes 3 --crash 2@10s..15s {quick} --duration 36s"
    + " --every 12s --window 20s --reach shoes+hats"
  counts = """
    12000,20000,shoes+hats,exact,3,
    12000,20000,shoes+hats,central,3,
    12000,20000,shoes+hats,0,2,2
    12000,20000,shoes+hats,1,2,2
    12000,20000,shoes+hats,2,,
    24000,20000,shoes+hats,exact,5,
    24000,20000,shoes+hats,central,5,
    24000,20000,shoes+hats,0,3,2
    24000,20000,shoes+hats,1,3,2
    24000,20000,shoes+hats,2,3,2
    36000,20000,shoes+hats,exact,2,
    36000,20000,shoes+hats,central,2,
    36000,20000,shoes+hats,0,2,
    36000,20000,shoes+hats,1,2,
    36000,20000,shoes+hats,2,2,
    """

  expect replay(log, "{arguments} --csv") == csv_of(counts)
}

test "a split that began in the grace is only named for a window that's too short to excuse it" {
  log = "1000,0,a,1\n2000,1,a,2\n9700,0,a,3\n9700,1,a,4\n9800,1,a,5\n"
  arguments = "--nodes 2 --split 0@9500ms..1h --duration 10s --window 10s --window 2s"
  counts = """
    10000,10000,a,exact,5,
    10000,10000,a,central,5,
    10000,10000,a,0,3,
    10000,10000,a,1,4,
    10000,2000,a,exact,3,
    10000,2000,a,central,3,
    10000,2000,a,0,1,1
    10000,2000,a,1,2,0
    """

  expect replay(log, "{arguments} {quick} --csv") == csv_of(counts)
}

test "with no grace, every other node is named even if nothing fails" {
  log = "1000,0,a,1\n1000,1,a,2\n2000,2,a,1\n"
  arguments = "--nodes 3 --calm --grace 0s --duration 5s --window 5s"
  counts = """
    5000,5000,a,exact,2,
    5000,5000,a,central,2,
    5000,5000,a,0,2,1 2
    5000,5000,a,1,2,0 2
    5000,5000,a,2,2,0 1
    """

  expect replay(log, "{arguments} {quick} --csv") == csv_of(counts)
}

test "a node whose crashes overlap is down until the last one ends" {
  log = "500,0,a,1\n3500,0,a,2\n4000,0,a,3\n"
  arguments = "--nodes 1 --crash 0@1s..3s --crash 0@2s..4s --duration 8s --every 3500ms --window 4s"
  output = """
    1 node, with sketches of 1,024 registers and a standard error of 3.3%.
    They gossip every 100ms, in packets of up to 1,200 bytes.
    The network loses 10% of packets, repeats 5%, and takes up to 40ms.
    From 1s to 3s, node 0 is down, and it restarts with an empty memory.
    From 2s to 4s, node 0 is down, and it restarts with an empty memory.

    At 3.5s                viewers  error  missing news
      a, last 4s  exact          1
                  central        1   0.0%
                  node 0      down

    At 7s                  viewers   error  missing news
      a, last 4s  exact          2
                  central        2    0.0%
                  node 0         1  -50.0%  node 0 from 3s to 4s

    At 8s                  viewers  error  missing news
      a, last 4s  exact          1
                  central        1   0.0%
                  node 0         1   0.0%

    Estimates              count  mean error  worst error
      by a central sketch      3        0.0%         0.0%
      that name nobody         1        0.0%         0.0%
      that name a node         1       50.0%        50.0%

    3 views, 0 packets: 0 lost, 0 repeated, 0 stopped by a split.
    The packets had 0 bytes in all, and the largest had 0.
    """

  expect replay(log, arguments) == output_of(output)
}

test "no views are made up while every node is down" {
  arguments =
    "--nodes 1 --crash 0@0s..2s --rate 100 --audience 3" + " --duration 4s --every 2s --window 2s"
  output = """
    1 node, with sketches of 1,024 registers and a standard error of 3.3%.
    They gossip every 100ms, in packets of up to 1,200 bytes.
    The network loses 10% of packets, repeats 5%, and takes up to 40ms.
    From 0s to 2s, node 0 is down, and it restarts with an empty memory.

    At 2s               viewers  error  missing news
      last 2s  exact          0
               central        0      -
               node 0         0      -  node 0 since 0s

    At 4s               viewers  error  missing news
      last 2s  exact          3
               central        3   0.0%
               node 0         3   0.0%

    Estimates              count  mean error  worst error
      by a central sketch      1        0.0%         0.0%
      that name nobody         1        0.0%         0.0%
      that name a node         0

    212 views, 0 packets: 0 lost, 0 repeated, 0 stopped by a split.
    The packets had 0 bytes in all, and the largest had 0.
    """

  expect run(arguments) == output_of(output)
}
