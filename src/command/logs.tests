// Replaying a log, and reporting each of its campaigns.
import server/scenarios
import ../main { csv_of, output_of, replay }

with scenarios

test "a log's campaigns are each reported, until the second after its last view" {
  log = "time,node,campaign,viewer\n4000,0,shoes,11\n500,0,shoes,11\n900,0,hats,11\n\n"
    + "1500,0,shoes,12\n3200,0,shoes,13\n2000,0,hats,14\n"
  output = """
    1 node, with sketches of 1,024 registers and a standard error of 3.3%.
    They gossip every 100ms, in packets of up to 1,200 bytes.
    The network loses 10% of packets, repeats 5%, and takes up to 40ms.

    At 5s                       viewers  error  missing news
      hats, last 2s    exact          0
                       central        0      -
                       node 0         0      -
      hats, last 20s   exact          2
                       central        2   0.0%
                       node 0         2   0.0%
      shoes, last 2s   exact          2
                       central        2   0.0%
                       node 0         2   0.0%
      shoes, last 20s  exact          3
                       central        3   0.0%
                       node 0         3   0.0%

    Estimates              count  mean error  worst error
      by a central sketch      3        0.0%         0.0%
      that name nobody         3        0.0%         0.0%
      that name a node         0

    6 views, 0 packets: 0 lost, 0 repeated, 0 stopped by a split.
    The packets had 0 bytes in all, and the largest had 0.
    """

  expect replay(log, "--nodes 1 --calm --window 2s --window 20s") == output_of(output)
}

test "a window's edges are exact, and a campaign after the run's end is still reported" {
  log = "999,0,a,1\r\n1000,0,a,0\r\n1999,0,a,18446744073709551615\r\n"
    + "2000,0,a,4\r\n2999,0,B,4\r\n3000,0,B,5\r\n86399999,0,a-late_1,6"

  arguments = "--nodes 1 --calm --duration 3s --every 2s --window 1s"
  counts = """
    2000,1000,B,exact,0,
    2000,1000,B,central,0,
    2000,1000,B,0,0,
    2000,1000,a,exact,2,
    2000,1000,a,central,2,
    2000,1000,a,0,2,
    2000,1000,a-late_1,exact,0,
    2000,1000,a-late_1,central,0,
    2000,1000,a-late_1,0,0,
    3000,1000,B,exact,1,
    3000,1000,B,central,1,
    3000,1000,B,0,1,
    3000,1000,a,exact,1,
    3000,1000,a,central,1,
    3000,1000,a,0,1,
    3000,1000,a-late_1,exact,0,
    3000,1000,a-late_1,central,0,
    3000,1000,a-late_1,0,0,
    """

  expect replay(log, "{arguments} --csv") == csv_of(counts)
}

test "a byte-order mark, a repeated line and leading zeros add no viewer" {
  log = "\u{feff}time,node,campaign,viewer\n100,0,a,7\n100,0,a,7\n0200,00,a,007\n300,0,a,6\n"
  output = """
    1 node, with sketches of 1,024 registers and a standard error of 3.3%.
    They gossip every 100ms, in packets of up to 1,200 bytes.
    The network loses 10% of packets, repeats 5%, and takes up to 40ms.

    At 1s                  viewers  error  missing news
      a, last 5s  exact          2
                  central        2   0.0%
                  node 0         2   0.0%

    Estimates              count  mean error  worst error
      by a central sketch      1        0.0%         0.0%
      that name nobody         1        0.0%         0.0%
      that name a node         0

    4 views, 0 packets: 0 lost, 0 repeated, 0 stopped by a split.
    The packets had 0 bytes in all, and the largest had 0.
    """

  expect replay(log, "--nodes 1 --calm --window 5s") == output_of(output)
}
