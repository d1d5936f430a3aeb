// Viewers who chose their own numbers, and other input that's valid but extreme.
import server/scenarios
import ../main { csv_of, quick, replay, squeezed_lines }

with scenarios

// Each has the rarest pattern of one register, at --precision 4.
const chosen_viewers: List<u64> = [
  7046029254386353131, 14895075338263545709, 10827154917996719752, 5792515581712373231,
  9037649750227442311, 3192346357569502190, 6734523266083726167, 6545298359464512489,
  3453682501520545093, 6459167761014078173, 10163711516763202392, 776742372454956738,
  2007889408429178295, 17196255535816279347, 2524622360061011761, 12626134267561910419,
]

fn chosen_log() -> Text { chosen_viewers.map(viewer => "0,0,a,{viewer}\n").join("") }

test "an estimate above the largest count is given as that, and the run goes on" {
  log = chosen_log() + "1000,1,b,1\n6000,0,a,2\n7000,1,b,3\n"
  arguments = "--nodes 2 --calm --precision 4 --reach a --reach b --reach a+b"
    + " --duration 10s --every 5s --window 6s"
  counts = """
    5000,6000,a,exact,16,
    5000,6000,a,central,9223372036854775807,
    5000,6000,a,0,9223372036854775807,
    5000,6000,a,1,9223372036854775807,
    5000,6000,b,exact,1,
    5000,6000,b,central,1,
    5000,6000,b,0,1,
    5000,6000,b,1,1,
    5000,6000,a+b,exact,17,
    5000,6000,a+b,central,9223372036854775807,
    5000,6000,a+b,0,9223372036854775807,
    5000,6000,a+b,1,9223372036854775807,
    10000,6000,a,exact,1,
    10000,6000,a,central,1,
    10000,6000,a,0,1,
    10000,6000,a,1,1,
    10000,6000,b,exact,1,
    10000,6000,b,central,1,
    10000,6000,b,0,1,
    10000,6000,b,1,1,
    10000,6000,a+b,exact,2,
    10000,6000,a+b,central,2,
    10000,6000,a+b,0,2,
    10000,6000,a+b,1,2,
    """

  expect replay(log, "{arguments} {quick} --csv") == csv_of(counts)
}

// The error is 100 * (2^63 - 1 - 16) / 16, as nearly as an F64 can hold it.
test "the tables give the largest count too, and work out the error from it" {
  result = replay(chosen_log(), "--nodes 1 --calm --precision 4 --window 1m")
  expect result.exit_code == 0
  expect squeezed_lines(result.stdout)[5..12] == [
    "a, last 1m exact 16",
    "central 9,223,372,036,854,775,807 +57646075230342348800.0%",
    "node 0 9,223,372,036,854,775,807 +57646075230342348800.0%",
    "",
    "Estimates count mean error worst error",
    "by a central sketch 1 57646075230342348800.0% 57646075230342348800.0%",
    "that name nobody 1 57646075230342348800.0% 57646075230342348800.0%",
  ]
}

type Crowd = Int where 1 <= it <= 100
type Early = Int where 0 <= it <= 200

// In milliseconds. The command refuses a length of time that's longer.
type AnyDelay = Int where 1 <= it <= 1_152_921_504_606_846

data AnyView { time: Early, node: u8, is_of_a: Bool, viewer: u64 }

// Every node but one retires, at one of the times or else at the last.
test "no log, retirement plan or delay makes the command panic" (
  views: List<AnyView>,
  nodes: Crowd,
  survivor: u8,
  times: List<Early>,
  last: Early,
  delay: AnyDelay,
) {
  set_time_limit(120s)
  var log = chosen_log()
  for view in views {
    campaign = if view.is_of_a { "a" } else { "b" }
    log.add("{view.time},{view.node % nodes},{campaign},{view.viewer}\n")
  }

  var arguments = "--nodes {nodes} --delay {delay}ms --interval 1ms --budget 64 --precision 4"
    + " --duration 400ms --every 100ms --window 150ms"
  for node in 0..nodes {
    if node != survivor % nodes {
      arguments.add(" --retire {node}@{times.get(node) else last}ms")
    }
  }

  result = replay(log, arguments)
  expect result.exit_code == 0 and result.stdout.contains("The packets had")
}
