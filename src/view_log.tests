import random

test "campaigns are numbered in byte order, and views are put in order of time" {
  log = parse("{header}\r\n40,2,b,7\r\n\r\n10,0,a,8\n\n30,1,B,9\n20,0,_,7\n20,0,-9,7", 3)
  expect log.campaigns == ["-9", "B", "_", "a", "b"]
  expect log.views == [
    LoggedView { time: 10, node: 0, campaign: 3, viewer: 8 },
    LoggedView { time: 20, node: 0, campaign: 0, viewer: 7 },
    LoggedView { time: 20, node: 0, campaign: 2, viewer: 7 },
    LoggedView { time: 30, node: 1, campaign: 1, viewer: 9 },
    LoggedView { time: 40, node: 2, campaign: 4, viewer: 7 },
  ]
}

test "each field may reach its limit" {
  log = parse("86399999,255,{"x".repeat(32)},18446744073709551615", 256)
  expect log.views
    == [LoggedView { time: 86_399_999, node: 255, campaign: 0, viewer: u64.max_value() }]
}

test "leading zeros and a byte-order mark change nothing" {
  zeros = "0".repeat(30)
  expect parse("\u{feff}{header}\n{zeros}5,{zeros},a,{zeros}7", 1) == parse("5,0,a,7", 1)
}

test "the first bad line is refused, counting every line" {
  (line, flaw) = each(
    ("1,0,a", Flaw.fields),
    ("1,0,a,7,", Flaw.fields),
    (" ", Flaw.fields),
    (header, Flaw.time),
    ("86400000,0,a,7", Flaw.time),
    ("99999999999999999999,0,a,7", Flaw.time),
    ("+1,0,a,7", Flaw.time),
    ("-0,0,a,7", Flaw.time),
    (",0,a,7", Flaw.time),
    ("1,3,a,7", Flaw.node),
    ("1, 0,a,7", Flaw.node),
    ("1,0,,7", Flaw.campaign),
    ("1,0,{"x".repeat(33)},7", Flaw.campaign),
    ("1,0,a+b,7", Flaw.campaign),
    ("1,0,café,7", Flaw.campaign),
    ("1,0,a,18446744073709551616", Flaw.viewer),
    ("1,0,a,1_000", Flaw.viewer),
    ("1,0,a,+7", Flaw.viewer),
    ("1,0,a,", Flaw.viewer),
    ("1,0,a,7\r\r", Flaw.viewer),
  )

  expect parse("{header}\n1,0,a,7\n\n{line}\nbad too\n", 3) fails BadLog.bad_line(4, flaw)
}

expect parse("\n{header}\n1,0,a,7", 1) fails BadLog.bad_line(2, :time)
expect parse("1,0,a,7\r", 1) fails BadLog.bad_line(1, :viewer)
expect parse(concat(["1,0,a,7\n1,0,", [0xff], ",7"]), 1) fails BadLog.bad_line(2, :campaign)

test "a log has to have a view" {
  expect parse(each("", "\n\r\n", header, "{header}\n\n"), 1) fails BadLog.no_views
}

fn with_campaigns(count: Size) -> Text { List.filled_by(count, at => "0,0,c{at},7\n").join("") }

test "a log may have 64 campaigns, and no more" {
  expect parse(with_campaigns(64).repeat(2), 1).campaigns.size == 64
  expect parse(with_campaigns(65), 1) fails BadLog.too_many_campaigns(65)
  expect parse(with_campaigns(65) + "bad", 1) fails BadLog.bad_line(66, :fields)
}

test "a log ends on the first whole second after its latest view" {
  (latest, end) = each((0, 1000), (999, 1000), (1000, 2000), (86_399_999, 86_400_000))
  expect parse("{latest},0,a,7\n0,0,b,7", 1).end() == end
}

type Few = Int where 0 <= it < 3

test "shuffled lines give the same log" (views: List<(Few, Few, Few, Few)>, seed: Int) {
  lines = views.map(((time, node, name, viewer)) => "{time},{node},c{name},{viewer}") + ["1,1,a,1"]
  var shuffled = copy lines, rng = random.new(seed)
  rng.shuffle(edit shuffled)
  expect parse(shuffled.join("\n"), 3) == parse(lines.join("\n"), 3)
}
