// Splits and crashes, and the nodes that are named for them.
import server/scenarios
import ../main { csv_of, quick, replay, run, short }

with scenarios

test "a run has a split and a crash unless it's told otherwise" {
  usual = run(short).stdout
  expect usual.contains("From 2.5s to 4s, node 0 is split from the rest.")
  expect usual.contains("From 5.5s to 7s, node 1 is down")
  expect not run("{short} --calm").stdout.contains("From")

  chosen = run("{short} --crash 0,1@1s..2s").stdout
  expect chosen.count("From") == 2 and chosen.count("From 1s to 2s") == 2
}

test "the usual faults fit a log's run, and later views aren't totalled" {
  log = "5999,0,a,1\n6000,1,a,2\n9999,0,a,3\n"
  whole = replay(log, "--nodes 2").stdout
  expect whole.contains("From 2.5s to 4s, node 0 is split") and whole.contains("From 5.5s to 7s")
  expect whole.contains("\n3 views,")
  expect replay(log, "--nodes 2 --duration 6s").stdout.contains("\n1 view,")
}

test "a split's far side is named, even for a campaign that it never showed" {
  log = """
    1000,0,shoes,1
    7000,0,shoes,2
    7000,0,shoes,3
    2000,1,hats,1
    6000,1,hats,2
    6500,2,hats,4
    7000,2,hats,5
    12000,2,shoes,6
    """

  arguments = "--nodes 3 --split 0@5s..15s {quick} --duration 20s"
    + " --every 10s --window 20s --reach hats --reach shoes+hats"
  counts = """
    10000,20000,hats,exact,4,
    10000,20000,hats,central,4,
    10000,20000,hats,0,1,1 2
    10000,20000,hats,1,4,0
    10000,20000,hats,2,4,0
    10000,20000,shoes+hats,exact,5,
    10000,20000,shoes+hats,central,5,
    10000,20000,shoes+hats,0,3,1 2
    10000,20000,shoes+hats,1,4,0
    10000,20000,shoes+hats,2,4,0
    20000,20000,hats,exact,4,
    20000,20000,hats,central,4,
    20000,20000,hats,0,4,
    20000,20000,hats,1,4,
    20000,20000,hats,2,4,
    20000,20000,shoes+hats,exact,6,
    20000,20000,shoes+hats,central,6,
    20000,20000,shoes+hats,0,6,
    20000,20000,shoes+hats,1,6,
    20000,20000,shoes+hats,2,6,
    """

  expect replay(log, "{arguments} --csv") == csv_of(counts)
}

test "a view at a node that's down is in the exact and central counts alone" {
  log = """
    5000,2,shoes,1
    6000,0,hats,2
    10000,2,shoes,3
    14999,2,hats,4
    15000,2,hats,5
    17000,1,shoes,2
    30000,2,shoes,6
    """

  arguments = "--nodes 3 --crash 2@10s..15s {quick} --duration 36s"
    + " --every 12s --window 20s --reach shoes+hats"
  counts = """
    12000,20000,shoes+hats,exact,3,
    12000,20000,shoes+hats,central,3,
    12000,20000,shoes+hats,0,2,2
    12000,20000,shoes+hats,1,2,2
    12000,20000,shoes+hats,2,,
    24000,20000,shoes+hats,exact,5,
    24000,20000,shoes+hats,central,5,
    24000,20000,shoes+hats,0,3,2
    24000,20000,shoes+hats,1,3,2
    24000,20000,shoes+hats,2,3,2
    36000,20000,shoes+hats,exact,2,
    36000,20000,shoes+hats,central,2,
    36000,20000,shoes+hats,0,2,
    36000,20000,shoes+hats,1,2,
    36000,20000,shoes+hats,2,2,
    """

  expect replay(log, "{arguments} --csv") == csv_of(counts)
}
