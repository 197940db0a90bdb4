// The command line, and all reading and writing. The other modules use no ports.
import cli
import io
import ./findings
import ./reader
import ./report { Report }

// Checks a chess tournament report in FIDE's fixed-column layout (TRF16).
type Command =
  | check(report: cli.FileOrDash)  // list the conflicts and wrong totals

Command is cli.Cli

table Status | exit_code: u8 {
  ok         | 0
  faulty     | 1
  unreadable | 2
  not_saved  | 3
}

// Ends a run early, with these lines on standard error.
type Stop { status: Status, messages: List<Text> }

fn main() -> u8 {
  command = cli.read<Command>("trfcheck") catch e { return cli.report(e) }
  status = run(command) catch stop {
    print_messages(stop.messages)
    stop.status
  }

  status.exit_code
}

fn run(command: Command) -> Status {
  match command {
    :check(file) => check(load(file))
  }
}

fn check(report: Report) -> Status {
  found = findings.check(report.tournament)
  print(found.text)
  if found.is_clean { :ok } else { :faulty }
}

fn load(file: cli.FileOrDash) -> Report {
  contents = io.reader_or_stdin(file.path()).read_all() catch e {
    fail Stop { status: :unreadable, messages: ["{e}"] }
  }

  reader.read_report(contents) catch e { fail Stop { status: :unreadable, messages: e.messages } }
}

fn print(text: Str) {
  io.with_stdout(add => add(text)) catch e {
    fail Stop { status: :not_saved, messages: ["the output is incomplete: {e}"] }
  }
}

fn print_messages(messages: [Text]) {
  for message in messages { io.print_error("trfcheck: {message}") }
}
