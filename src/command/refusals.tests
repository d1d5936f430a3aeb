// Options and logs that the command won't run.
import server/scenarios { CommandResult }
import ../main { replay, run }

with scenarios

fn expect_refusal(result: CommandResult, reason: Str) {
  expect result.exit_code == 2 and result.stdout == ""
  expect result.stderr.contains(reason)
}

test "a mistake in the options is explained" {
  (arguments, reason) = each(
    ("--crash 5@1s..2s", "names a node that isn't there"),
    ("--split 0,1,2,3,4@1s..2s", "has to leave a node on the other side"),
    ("--crash 0@4m..5m", "begins after the run has ended"),
    ("--calm --crash 0@1s..2s", "--calm can't go with"),
    ("--crash 0@2s..2s", "a start and a later end"),
    ("--split 0@1s", "a start and a later end"),
    ("--split @1s..2s", "a start and a later end"),
    ("--window 0s", "above 0"),
    ("--delay 1500us", "whole number of milliseconds"),
    ("--budget 63", "--budget"),
    ("--nodes 257", "--nodes"),
    ("--log missing.csv", "can't be read"),
    ("--reach shoes", "--reach needs --log"),
    ("--retire 5@1s", "--retire names a node that isn't there"),
    ("--duration 1m --retire 4@60001ms", "--retire has a time after"),
    ("--retire 4@1s --retire 4@4m", "--retire has a time after"),
    ("--nodes 3 --retire 0,1@10s --retire 2@1m", "--retire has to leave a node"),
    ("--nodes 1 --retire 0@3m", "--retire has to leave a node"),
  )

  expect_refusal(run(arguments), reason)
}

test "a badly written retirement is refused" {
  value = each(
    "",
    "3",
    "3@",
    "@1s",
    "3,@1s",
    "-1@1s",
    "256@1s",
    "a@1s",
    "3@1",
    "3@-1s",
    "3@1500us",
    "3@1s..2s",
    "3@1s@2s",
  )

  expect_refusal(run("--retire={value}"), "--retire")
}

test "a bad log, or an option that can't go with it, is refused" {
  good = "100,0,shoes,1\n200,1,hats,2\n"
  crowded = List.filled_by(65, at => "0,0,c{at},7\n").join("")
  (log, arguments, reason) = each(
    (
      "time,node,campaign,viewer\n100,0,shoes,1\n\n9000,3,shoes,2\n200,0,shoes\n",
      "--nodes 3 --duration 1s",
      "line 4",
    ),
    ("time,node,campaign,viewer\n", "", "has no views"),
    (crowded, "", "has 65 campaigns"),
    (crowded + " \n", "--csv", "line 66"),
    (good, "--rate 2000", "--rate can't go with --log"),
    (good, "--audience 500000", "--audience can't go with --log"),
    (good, "--reach shoes+Hats --csv", "names Hats, which isn't in the log"),
    (good, "--reach shoes --reach shoes++hats", `"shoes++hats" has an empty name`),
    (good, "--reach shoes+", "has an empty name"),
    (good, "--reach=", "has an empty name"),
    (good, "--crash 0@2s..3s", "begins after the run has ended"),
    (good, "--retire 0@1001ms --csv", "--retire has a time after"),
  )

  result = replay(log, arguments)
  expect_refusal(result, reason)
  expect result.stderr.lines().size == 1
}
