// A run of made-up views, from its introduction to its summary.
import server/scenarios { start_command }
import ../main { csv_of, output_of, run, short, with_tool }

with scenarios

test "a whole run, with a split that's still on at the end" {
  output = """
    2 nodes, with sketches of 1,024 registers and a standard error of 3.3%.
    They gossip every 100ms, in packets of up to 1,200 bytes.
    The network loses 0% of packets, repeats 0%, and takes up to 1ms.
    From 4s to 1m, node 1 is split from the rest.

    At 10s               viewers  error  missing news
      last 10s  exact          3
                central        3   0.0%
                node 0         3   0.0%  node 1 since 3.901s
                node 1         3   0.0%  node 0 since 3.951s

    Estimates              count  mean error  worst error
      by a central sketch      1        0.0%         0.0%
      that name nobody         0
      that name a node         2        0.0%         0.0%

    220 views, 279 packets: 0 lost, 0 repeated, 120 stopped by a split.
    The packets had 4,473 bytes in all, and the largest had 25.
    """

  expect run("{short} --loss 0 --repeats 0 --delay 1ms --split 1@4s..1m") == output_of(output)
}

test "--csv has no label for made-up traffic, and gives the window as it was asked" {
  counts = """
    1000,60000,,exact,2015,
    1000,60000,,central,2086,
    1000,60000,,0,2086,
    2000,60000,,exact,4063,
    2000,60000,,central,4229,
    2000,60000,,0,4229,
    """

  expect run("--nodes 1 --calm --duration 2s --every 1s --window 1m --csv") == csv_of(counts)
}

test "the seed decides the run" {
  expect run("{short} --seed 7") == run("{short} --seed 7")
  expect run("{short} --seed 7") != run("{short} --seed 8")
}

test "the smallest runs" {
  arguments = each(
    "--duration 1ms",
    "--duration 1s --nodes 1",
    "--duration 1s --rate 0",
    "--duration 50ms --window 1ms --interval 1ms",
  )
  result = run(arguments)
  expect result.exit_code == 0 and result.stdout.contains("The packets had")
}

test "a reader that goes away ends the run with 141" {
  arguments = each("{short}", "{short} --csv")
  with_tool(() => {
    process = start_command(arguments)
    process.close_output()
    expect process.wait_for_exit(1m) == 141
  })
}
