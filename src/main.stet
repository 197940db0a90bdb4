// The command line, and all reading and writing. The other modules use no ports.
import cli
import io
import ./agreement { Agreed }
import ./findings
import ./opposition { System }
import ./reader
import ./report { Report }
import ./standings
import ./tiebreaks { Rules, Tiebreak }
import ./tournament { Tournament }

// Checks a chess tournament report in FIDE's fixed-column layout (TRF16).
type Command =
  | check(report: cli.FileOrDash)  // list the conflicts, with repairs, and the wrong totals
  | standings(report: cli.FileOrDash, Ranking)  // print the standings

data Ranking {
  system: System = :swiss,  // how the players were paired
  tiebreaks: Text?,  // in order, with commas: DE, BH, BH-C1, BH-M1, SB, PS, WIN, WON, BPG, or none
}

Command is cli.Cli
Ranking is cli.Cli { system as "--system", tiebreaks as "-t --tiebreaks LIST" }

table Status | exit_code: u8 {
  ok         | 0
  faulty     | 1
  bad_input  | 2
  not_saved  | 3
}

// Ends a run early, with these lines on standard error.
type Stop { status: Status, messages: List<Text> }

fn main() -> u8 {
  command = cli.read<Command>("trfcheck") catch e { return cli.report(e) }
  status = run(command) catch stop {
    print_messages(stop.messages)
    stop.status
  }

  status.exit_code
}

fn run(command: Command) -> Status {
  match command {
    :check(file) => check(load(file))
    :standings(file, ranking) => print_standings(file, ranking.rules())
  }
}

fn check(report: Report) -> Status {
  found = findings.check(report.tournament)
  print(found.text)
  if found.is_clean { :ok } else { :faulty }
}

fn print_standings(file: cli.FileOrDash, rules: Rules) -> Status {
  agreed = accept(load(file).tournament)
  placings = standings.rank(agreed, rules)
  print(standings.format_standings(agreed.tournament, placings, rules.tiebreaks))
  :ok
}

fn Ranking.rules(self) -> Rules {
  list = @tiebreaks else return Rules { system: @system, tiebreaks: tiebreaks.usual_for(@system) }
  chosen = tiebreaks.parse_list(list) else {
    codes = Tiebreak.all.map(tiebreak => tiebreak.code).join(", ")
    fail Stop { status: :bad_input, messages: ["--tiebreaks takes a list of {codes}, or none"] }
  }

  Rules { system: @system, tiebreaks: chosen }
}

// A conflict stops the run. A wrong total is only pointed out, since points are worked out again.
fn accept(take tournament: Tournament) -> Agreed {
  agreed = Agreed.of(tournament) else fail Stop {
    status: :faulty,
    messages: ["the report has conflicts, which `trfcheck check` lists"],
  }

  print_messages(findings.wrong_totals(agreed.tournament))
  agreed
}

fn load(file: cli.FileOrDash) -> Report {
  contents = io.reader_or_stdin(file.path()).read_all() catch e {
    fail Stop { status: :bad_input, messages: ["{e}"] }
  }

  reader.read_report(contents) catch e { fail Stop { status: :bad_input, messages: e.messages } }
}

fn print(text: Str) {
  io.with_stdout(add => add(text)) catch e {
    fail Stop { status: :not_saved, messages: ["the output is incomplete: {e}"] }
  }
}

fn print_messages(messages: [Text]) {
  for message in messages { io.print_error("trfcheck: {message}") }
}
