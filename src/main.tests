// Runs the real main on a simulated machine. The tests of each command are in commands/, and use
// the helpers here.
import server/scenarios { CommandResult, run_command, start_command }
import ./commands/samples { square }
import ./model

// Each command gets a new machine, which has only these files.
pub fn run_tool(command: Str, files: [(Str, [u8])]) -> CommandResult {
  var outcome = CommandResult {}
  scenarios.run(main, autostart: false, files: files, () => outcome = run_command(command))
  outcome
}

pub fn run_count(suburb: Str) -> CommandResult { run_tool("count suburb", [("suburb", suburb)]) }

pub fn run_list(suburb: Str) -> CommandResult { run_tool("list suburb", [("suburb", suburb)]) }

pub fn run_pairs(suburb: Str) -> CommandResult { run_tool("pairs suburb", [("suburb", suburb)]) }

pub fn run_map(suburb: Str, number: Str) -> CommandResult {
  run_tool("map suburb {number}", [("suburb", suburb)])
}

pub fn run_rank(suburb: Str, proposed: Str) -> CommandResult {
  run_tool("rank suburb proposal", [("suburb", suburb), ("proposal", proposed)])
}

pub fn run_better(suburb: Str, proposed: Str) -> CommandResult {
  run_tool("better suburb proposal", [("suburb", suburb), ("proposal", proposed)])
}

pub fn run_changes(suburb: Str, proposed: Str, number: Str) -> CommandResult {
  run_tool("changes suburb proposal {number}", [("suburb", suburb), ("proposal", proposed)])
}

pub fn printed(text: Str) -> CommandResult { CommandResult { stdout: "{text}\n" } }

// `then` is the report that follows the reasons, if there is one.
pub fn refused(reasons: [Str], then: Str? = none) -> CommandResult {
  var stdout = "The proposal isn't a valid map, so it has no ranking.\n"
  for reason in reasons { stdout.add("- {reason}\n") }
  if then is some(report) { stdout.add("\n{report}\n") }
  CommandResult { exit_code: 1, stdout }
}

pub fn problem(message: Str) -> CommandResult {
  CommandResult { exit_code: 2, stderr: "wards: {message}\n" }
}

test "a reader that goes away ends the tool with 141" with scenarios {
  scenarios.run(main, autostart: false, files: [("square", square)], () => {
    process = start_command("list square")
    process.close_output()
    expect process.wait_for_exit(1m) == 141
  })
}

// slow/largest_counts.sh reaches the real limit.
test "a count that's too large is reported" {
  expect find_maps(model.grid(5, 5, 5, 0), max_maps: 4005) fails Problem {
    message: "there are more than 4,005 maps",
  }
}
