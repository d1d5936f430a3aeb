// Runs the simulation that the command line describes, and prints each report as it's made.
import cli
import io
import ./options { BadReach, Mistake, Options }
import ./report { Summary }
import ./simulation { Scenario, Simulation }
import ./view_log { BadLog, ViewLog }

fn read_log(chosen: Options) -> ViewLog? {
  file = try chosen.log
  view_log.parse(io.read(file.path()), chosen.nodes)
}

fn print_tables(scenario: Scenario) {
  io.write_stdout(report.introduction(scenario))
  var simulation = Simulation.new(scenario), summary = Summary.new()
  while simulation.next_report() is some(next) {
    io.write_stdout("\n{report.comparisons(next)}")
    for window in next.windows { summary.add(window) }
  }

  io.write_stdout("\n{summary.table()}\n{report.traffic(simulation)}")
}

fn print_csv(scenario: Scenario) {
  io.write_stdout(report.csv_header)
  var simulation = Simulation.new(scenario)
  while simulation.next_report() is some(next) { io.write_stdout(report.csv_lines(next)) }
}

fn main() -> u8 {
  chosen = cli.read<Options>("audience") catch e { return cli.report(e) }
  log = read_log(chosen) catch e {
    return match e {
      io.Error(reason) => io.report(2, "audience: the log can't be read: {reason}")
      BadLog(problem) => io.report(2, "audience: {problem.message()}")
    }
  }

  scenario = chosen.scenario(log) catch e {
    message = match e {
      Mistake(mistake) => mistake.message
      BadReach(problem) => problem.message()
    }

    return cli.report(cli.invalid("audience", message))
  }

  (if chosen.csv { print_csv(scenario) } else { print_tables(scenario) }) catch e {
    // A reader such as `head` has had enough, which needs no message.
    return if e.reason is :closed { 141 } else { io.report(1, "audience: output was lost: {e}") }
  }

  0
}
