// Helpers for the tests that run the real main on a simulated machine, and its usual answers.
import server/scenarios { CommandResult }
import ./main as program

// The machine has the report in a file called in.trf.
pub fn with_report(contents: [u8], scene: fn()) {
  scenarios.run(program.main, autostart: false, files: [("in.trf", contents)], scene)
}

// The command prints one message, and nothing else.
pub fn stopped(exit_code: Int, message: Str) -> CommandResult {
  CommandResult { exit_code, stderr: "trfcheck: {message}\n" }
}

pub const refused = stopped(1, "the report has conflicts, which `trfcheck check` lists")

pub fn unreadable(place: Str, message: Str) -> CommandResult { stopped(2, "{place}: {message}") }

// Returns the numbers in a printed line, such as its round and its start numbers.
pub fn numbers_in(text: Str) -> List<Int> {
  text.split_in(ascii_set(" #:,")).filter_map(word => word.to_int())
}
