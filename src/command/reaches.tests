// Counting the combinations that --reach names.
import server/scenarios
import ../main { csv_of, quick, replay }

with scenarios

test "--reach reports just those combinations, as they were typed, and sums them all up" {
  log = "1,0,shoes,1\n2,0,shoes,2\n3,0,-hats,2\n4,0,-hats,3\n5,0,cars,4\n"
  result = replay(log, "--nodes 1 --calm --window 2s --reach shoes+-hats+shoes --reach -hats")
  expect result.exit_code == 0
  expect result.stdout.lines()[4..14] == [
    "At 1s                                  viewers  error  missing news",
    "  shoes+-hats+shoes, last 2s  exact          3",
    "                              central        3   0.0%",
    "                              node 0         3   0.0%",
    "  -hats, last 2s              exact          2",
    "                              central        2   0.0%",
    "                              node 0         2   0.0%",
    "",
    "Estimates              count  mean error  worst error",
    "  by a central sketch      2        0.0%         0.0%",
  ]

  expect result.stdout.contains("\n5 views,")
}

test "a combination has the count of one campaign that had all its views" {
  var log = ""
  for (shoes, hats) in [("shoes", "hats"), ("both", "both")] {
    for viewer in 1..=12 { log.add("{100 * viewer},{viewer % 3},{shoes},{viewer}\n") }
    for viewer in 7..=20 {
      log.add("{150 * viewer},{(viewer + 1) % 3},{hats},{viewer}\n")
    }
  }

  for at in 0..6 { log.add("{700 + at},{at % 3},cars,{100 + at}\n") }

  arguments = "--nodes 3 --calm {quick} --repeats 100 --budget 64 --precision 4"
    + " --duration 30s --window 30s --reach shoes --reach hats"
    + " --reach shoes+hats --reach both --reach hats+shoes+hats"
  counts = """
    30000,30000,shoes,exact,12,
    30000,30000,shoes,central,9,
    30000,30000,shoes,0,9,
    30000,30000,shoes,1,9,
    30000,30000,shoes,2,9,
    30000,30000,hats,exact,14,
    30000,30000,hats,central,15,
    30000,30000,hats,0,15,
    30000,30000,hats,1,15,
    30000,30000,hats,2,15,
    30000,30000,shoes+hats,exact,20,
    30000,30000,shoes+hats,central,16,
    30000,30000,shoes+hats,0,16,
    30000,30000,shoes+hats,1,16,
    30000,30000,shoes+hats,2,16,
    30000,30000,both,exact,20,
    30000,30000,both,central,16,
    30000,30000,both,0,16,
    30000,30000,both,1,16,
    30000,30000,both,2,16,
    30000,30000,hats+shoes+hats,exact,20,
    30000,30000,hats+shoes+hats,central,16,
    30000,30000,hats+shoes+hats,0,16,
    30000,30000,hats+shoes+hats,1,16,
    30000,30000,hats+shoes+hats,2,16,
    """

  expect replay(log, "{arguments} --csv") == csv_of(counts)
}

test "a viewer stays in a combination while any of its campaigns has them in the window" {
  log = "0,0,shoes,1\n999,0,hats,2\n1000,0,shoes,3\n1500,0,hats,1\n2000,0,bags,2\n"
    + "2500,0,shoes,4\n2500,0,hats,4\n3500,0,bags,1\n4000,0,shoes,3\n"
  arguments = "--nodes 1 --calm --reach shoes+hats --reach hats+bags --reach shoes"
    + " --duration 6s --every 2s --window 1s --window 3s --csv"
  counts = """
    2000,1000,shoes+hats,exact,2,
    2000,1000,shoes+hats,central,2,
    2000,1000,shoes+hats,0,2,
    2000,3000,shoes+hats,exact,3,
    2000,3000,shoes+hats,central,3,
    2000,3000,shoes+hats,0,3,
    2000,1000,hats+bags,exact,1,
    2000,1000,hats+bags,central,1,
    2000,1000,hats+bags,0,1,
    2000,3000,hats+bags,exact,2,
    2000,3000,hats+bags,central,2,
    2000,3000,hats+bags,0,2,
    2000,1000,shoes,exact,1,
    2000,1000,shoes,central,1,
    2000,1000,shoes,0,1,
    2000,3000,shoes,exact,2,
    2000,3000,shoes,central,2,
    2000,3000,shoes,0,2,
    4000,1000,shoes+hats,exact,0,
    4000,1000,shoes+hats,central,0,
    4000,1000,shoes+hats,0,0,
    4000,3000,shoes+hats,exact,3,
    4000,3000,shoes+hats,central,3,
    4000,3000,shoes+hats,0,3,
    4000,1000,hats+bags,exact,1,
    4000,1000,hats+bags,central,1,
    4000,1000,hats+bags,0,1,
    4000,3000,hats+bags,exact,3,
    4000,3000,hats+bags,central,3,
    4000,3000,hats+bags,0,3,
    4000,1000,shoes,exact,0,
    4000,1000,shoes,central,0,
    4000,1000,shoes,0,0,
    4000,3000,shoes,exact,2,
    4000,3000,shoes,central,2,
    4000,3000,shoes,0,2,
    6000,1000,shoes+hats,exact,0,
    6000,1000,shoes+hats,central,0,
    6000,1000,shoes+hats,0,0,
    6000,3000,shoes+hats,exact,1,
    6000,3000,shoes+hats,central,1,
    6000,3000,shoes+hats,0,1,
    6000,1000,hats+bags,exact,0,
    6000,1000,hats+bags,central,0,
    6000,1000,hats+bags,0,0,
    6000,3000,hats+bags,exact,1,
    6000,3000,hats+bags,central,1,
    6000,3000,hats+bags,0,1,
    6000,1000,shoes,exact,0,
    6000,1000,shoes,central,0,
    6000,1000,shoes,0,0,
    6000,3000,shoes,exact,1,
    6000,3000,shoes,central,1,
    6000,3000,shoes,0,1,
    """

  expect replay(log, arguments) == csv_of(counts)
}

test "a reach or a window that's given twice is reported twice, with the same counts" {
  log = "1999,0,a,3\n2000,0,a,1\n2500,0,b,1\n2999,0,b,2\n"
    + "4000,0,a,4\n8000,0,b,1\n8500,0,a,5\n8500,0,a,2\n"
  arguments = "--nodes 1 --calm --reach a+b --reach b+a --reach a+a"
    + " --duration 9s --every 3s --window 1s --window 1s --csv"
  counts = """
    3000,1000,a+b,exact,2,
    3000,1000,a+b,central,2,
    3000,1000,a+b,0,2,
    3000,1000,a+b,exact,2,
    3000,1000,a+b,central,2,
    3000,1000,a+b,0,2,
    3000,1000,b+a,exact,2,
    3000,1000,b+a,central,2,
    3000,1000,b+a,0,2,
    3000,1000,b+a,exact,2,
    3000,1000,b+a,central,2,
    3000,1000,b+a,0,2,
    3000,1000,a+a,exact,1,
    3000,1000,a+a,central,1,
    3000,1000,a+a,0,1,
    3000,1000,a+a,exact,1,
    3000,1000,a+a,central,1,
    3000,1000,a+a,0,1,
    6000,1000,a+b,exact,0,
    6000,1000,a+b,central,0,
    6000,1000,a+b,0,0,
    6000,1000,a+b,exact,0,
    6000,1000,a+b,central,0,
    6000,1000,a+b,0,0,
    6000,1000,b+a,exact,0,
    6000,1000,b+a,central,0,
    6000,1000,b+a,0,0,
    6000,1000,b+a,exact,0,
    6000,1000,b+a,central,0,
    6000,1000,b+a,0,0,
    6000,1000,a+a,exact,0,
    6000,1000,a+a,central,0,
    6000,1000,a+a,0,0,
    6000,1000,a+a,exact,0,
    6000,1000,a+a,central,0,
    6000,1000,a+a,0,0,
    9000,1000,a+b,exact,3,
    9000,1000,a+b,central,3,
    9000,1000,a+b,0,3,
    9000,1000,a+b,exact,3,
    9000,1000,a+b,central,3,
    9000,1000,a+b,0,3,
    9000,1000,b+a,exact,3,
    9000,1000,b+a,central,3,
    9000,1000,b+a,0,3,
    9000,1000,b+a,exact,3,
    9000,1000,b+a,central,3,
    9000,1000,b+a,0,3,
    9000,1000,a+a,exact,2,
    9000,1000,a+a,central,2,
    9000,1000,a+a,0,2,
    9000,1000,a+a,exact,2,
    9000,1000,a+a,central,2,
    9000,1000,a+a,0,2,
    """

  expect replay(log, arguments) == csv_of(counts)
}
