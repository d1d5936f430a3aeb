// Helpers that run the real main on a simulated machine. The tests that use them are in command/.
import server/scenarios { CommandResult, run_command, write_file }

// Two nodes and three viewers, with one report.
pub const short = "--nodes 2 --duration 10s --every 10s --window 10s --rate 20 --audience 3"

// News gets around well within the grace.
pub const quick = "--loss 0 --interval 20ms --delay 5ms"

pub fn with_tool(scene: fn()) { scenarios.run(main, autostart: false, scene) }

pub fn run(arguments: Str) -> CommandResult {
  var result = CommandResult {}
  with_tool(() => { result = run_command(arguments) })
  result
}

// Runs the command with `log` in a file, which --log names.
pub fn replay(log: Str, arguments: Str) -> CommandResult {
  var result = CommandResult {}
  with_tool(() => {
    write_file("views.csv", log)
    result = run_command("--log views.csv {arguments}")
  })

  result
}

// A run that succeeds, and prints just these lines.
pub fn output_of(lines: Str) -> CommandResult {
  CommandResult { exit_code: 0, stdout: "{lines}\n" }
}

pub fn csv_of(counts: Str) -> CommandResult {
  output_of("at,window,campaigns,source,viewers,missing\n{counts}")
}

// The lines, with one space between their words.
pub fn squeezed_lines(text: Str) -> List<Text> {
  text.lines().map(line => line.words().list().join(" "))
}
