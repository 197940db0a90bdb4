// The command line, and all reading and writing. The other modules use no ports.
import cli
import io
import ./agreement { Agreed }
import ./copier
import ./correction
import ./cutoff
import ./findings
import ./no_shows
import ./opposition { System }
import ./other_lines
import ./reader
import ./report { Frame, Report }
import ./rulings
import ./standings
import ./tiebreaks { Rules, Tiebreak }
import ./tournament { Tournament }
import ./writer

// Only `save` writes files.
claim never uses files except [files.read, save]

// There's one way to write a file, and it's never used on a report that was read.
claim never uses files except [files.read, io.save_or_print]

claim before io.save_or_print(out, _) {
  read_input returned _ and every read_input(input) returned _ {
    out is some(target) and input is some(source) and io.is_same_file(target, source) returned false
  }
}

const standard_output: Path = "/dev/stdout"

// Apart from that and the help, there's one way to print. It's never used on a report that was
// read by name, unless that's something like a terminal, which keeps nothing.
claim never uses Stdout except [print, io.save_or_print, cli.read, cli.report]

claim before print(_) {
  read_input returned _ and every read_input(input) returned _ {
    if input is some(source) {
      io.is_same_file(source, standard_output) returned false
        or (any io.stat(path) returned found { path == standard_output and found?.kind != :file })
    }
  }
}

// Checks a chess tournament report in FIDE's fixed-column layout (TRF16).
type Command =
  | check(report: cli.FileOrDash)  // list the conflicts, with repairs, and the wrong totals
  | standings(report: cli.FileOrDash, Ranking)  // print the standings
  // write the report again, with its points, ranks and standings
  | clean(report: cli.File, Cleaning)
  | repair(report: cli.File, Repairing)  // write a copy with the conflicts settled

data Ranking {
  system: System = :swiss,  // how the players were paired
  tiebreaks: Text?,  // in order, with commas: DE, BH, BH-C1, BH-M1, SB, PS, WIN, WON, BPG, or none
  // rank as after round N, whatever is paired or entered for later ones
  round: cli.AnyText?,
}

data Cleaning {
  remove_no_shows: Bool,    // remove the players who never came, and renumber the rest
  system: System = :swiss,  // how the players were paired
  tiebreaks: Text?,         // as for standings
  out: cli.File?,           // where to write, in place of standard output
}

data Repairing {
  set: List<Text>,  // rulings, with commas: 3:5-7:1/0 for a game in round 3, or 2:6:H for a bye
  out: cli.File?,   // where to write, in place of standard output
}

Command is cli.Cli

Cleaning is cli.Cli {
  system as "--system", tiebreaks as "-t --tiebreaks LIST", out as "-o --out FILE"
}

Ranking is cli.Cli {
  system as "--system", tiebreaks as "-t --tiebreaks LIST", round as "--round N"
}

Repairing is cli.Cli { set as "--set LIST", out as "-o --out FILE" }

table Status | exit_code: u8 {
  ok         | 0
  faulty     | 1
  bad_input  | 2
  not_saved  | 3
}

// Ends a run early, with these lines on standard error.
type Stop { status: Status, messages: List<Text> }

fn stop(status: Status, message: Str) -> Stop { Stop { status, messages: [message] } }

fn main() -> u8 {
  command = cli.read<Command>("trfcheck") catch e { return cli.report(e) }
  status = run(command) catch stopped {
    print_messages(stopped.messages)
    stopped.status
  }

  status.exit_code
}

fn run(command: Command) -> Status {
  if command.report_at_risk() is some(path) { refuse_printing_to(path) }

  match command {
    :check(file) => check(load(file.path()))
    :standings(file, ranking) => {
      print_standings(file, parse_rules(ranking.system, ranking.tiebreaks), ranking.round?.text())
    }
    :clean(file, cleaning) => clean(file, cleaning)
    :repair(file, repairing) => repair(file, repairing)
  }
}

// Returns the report's path, if it has one and the command prints.
fn Command.report_at_risk(self) -> Path? {
  match self {
    :check(file) | :standings(file, _) => file.path()
    :clean(file, cleaning) => if cleaning.out is none { file.path() } else { none }
    :repair(file, repairing) => if repairing.out is none { file.path() } else { none }
  }
}

// A terminal or a pipe can be both the input and the output, so only a regular file is refused.
fn refuse_printing_to(report: Path) {
  {
    if io.stat(standard_output)?.kind == :file and io.is_same_file(report, standard_output) {
      fail stop(:bad_input, "standard output can't be the report itself")
    }
  } catch io.Error(e) {
    fail stop(:bad_input, "{e}")
  }
}

fn check(report: Report) -> Status {
  found = findings.check(report.tournament)
  print(found.text)
  if found.is_clean { :ok } else { :faulty }
}

fn print_standings(file: cli.FileOrDash, rules: Rules, round: Text?) -> Status {
  // What's ranked is the tournament that was read, or just its rounds up to the one that's given.
  claim before standings.rank(given, used) {
    last load returned report
      and used == rules
      and if round is some(text) {
        text.parse_digits(10) is some(count)
          and 1 <= count <= report.tournament.round_count()
          and cutoff.agrees_but_for_pairings(report.tournament, count)
          and cutoff.is_cut_off(report.tournament, count, given.tournament)
      } else {
        identical(given.tournament, report.tournament)
      }
  }

  report = load(file.path())
  last_round = if round is some(text) { parse_round(text, report.tournament) } else { none }
  agreed = accept(report.tournament, last_round)
  print(standings.rank(agreed, rules).text())
  :ok
}

fn clean(file: cli.File, cleaning: Cleaning) -> Status {
  // What's written is the tournament that was read, or what `no_shows` left of it.
  claim before writer.write_report(_, ranked) {
    last load returned report
      and if cleaning.remove_no_shows {
        last no_shows.remove_no_shows(given) returned removal
          and identical(given.tournament, report.tournament)
          and identical(ranked.tournament, removal.agreed.tournament)
      } else {
        identical(ranked.tournament, report.tournament)
      }
  }

  claim before save(_, contents, _, _) {
    last writer.write_report returned written and contents == written
  }

  claim before print(contents) {
    last writer.write_report returned written and contents == written
  }

  rules = parse_rules(cleaning.system, cleaning.tiebreaks)
  report = load(file.path())
  var frame = report.frame, agreed = accept(report.tournament)
  if cleaning.remove_no_shows { agreed = remove_no_shows(edit frame, agreed) }

  contents = writer.write_report(frame, standings.rank(agreed, rules)) catch e {
    fail stop(:faulty, match e {
      writer.TooManyPoints(score) =>
        "line {score.line_number}: the points column can't hold 100 points or more"
      writer.WontReadBack(_) =>
        "the clean report wouldn't read back the same, perhaps because it mixes encodings"
    })
  }

  deliver(cleaning.out, contents, source: file.path(), title: "the clean report")
  :ok
}

fn repair(file: cli.File, repairing: Repairing) -> Status {
  // What's corrected is the tournament that was read, by the rulings that were given.
  claim before correction.correct(original, used) {
    last parse(bytes) returned loaded
      and last read_input returned input
      and bytes == input
      and identical(original, loaded.tournament)
      and last rulings.parse_lists(lists, _) returned given
      and lists == repairing.set
      and identical(used, given)
  }

  // What's written is a copy of what was read, with just those corrections.
  claim before copier.write_copy(bytes, _, corrected) {
    last read_input returned input
      and bytes == input
      and last correction.correct returned made
      and identical(corrected.tournament, made.tournament)
  }

  claim before save(_, output, _, _) { last copier.write_copy returned copied and output == copied }
  claim before print(output) { last copier.write_copy returned copied and output == copied }

  contents = read_input(file.path())
  report = parse(contents)
  ruled = rulings.parse_lists(repairing.set, report.tournament) catch e {
    fail stop(:bad_input, "the ruling \"{e.text}\" {e.reason}")
  }

  draft = correction.correct(report.tournament, ruled)
  print_messages(draft.describe())
  agreed = Agreed.of(draft.tournament) else {
    io.print_error(findings.check(draft.tournament).text.trim_end())
    return :faulty
  }

  print_messages(findings.wrong_totals(agreed.tournament))
  written = copier.write_copy(contents, report.tournament, agreed)
  deliver(repairing.out, written, source: file.path(), title: "the corrected copy")
  :ok
}

// Returns the tournament that's left, and renumbers the other lines to match.
fn remove_no_shows(edit frame: Frame, agreed: Agreed) -> Agreed {
  before = agreed.tournament
  removal = no_shows.remove_no_shows(agreed)
  numbers = removal.new_numbers
  if numbers.is_empty() {
    fail stop(:faulty, "nobody has played or scored, so nobody would be left")
  }

  frame = Frame {
    ..frame,
    header: other_lines.renumber(frame.header, before, numbers),
    footer: other_lines.renumber(frame.footer, before, numbers),
  } catch e {
    fail stop(:faulty, "line {e.line_number} can't be renumbered: {e.reason}")
  }

  print_messages(before.players.filter_map((number, _) => {
    if numbers.has(number) {
      none
    } else {
      "removing {findings.label(before, number)}, who never came"
    }
  }))

  removal.agreed
}

fn parse_rules(system: System, typed: Text?) -> Rules {
  list = typed else return Rules { system, tiebreaks: tiebreaks.usual_for(system) }
  chosen = tiebreaks.parse_list(list) else {
    codes = Tiebreak.all.map(tiebreak => tiebreak.code).join(", ")
    fail stop(:bad_input, "--tiebreaks takes a list of {codes}, or none")
  }

  Rules { system, tiebreaks: chosen }
}

fn parse_round(text: Str, tournament: Tournament) -> Size {
  round_count = tournament.round_count()
  if text.parse_digits(10) is some(round) and 1 <= round <= round_count { return round }
  rounds = round_count.with_noun("round", "rounds")
  fail stop(:bad_input, "--round \"{text}\" isn't a round of the report, which has {rounds}")
}

// A conflict stops the run, unless it's a pairing after `last_round`. A wrong total is only pointed
// out, since points are worked out again. It's always compared with the whole line.
fn accept(take tournament: Tournament, last_round: Size? = none) -> Agreed {
  wrong_totals = findings.wrong_totals(tournament)
  accepted = if last_round is some(count) {
    cutoff.first_rounds(tournament, count)
  } else {
    Agreed.of(tournament)
  }

  agreed =
    accepted else fail stop(:faulty, "the report has conflicts, which `trfcheck check` lists")
  print_messages(wrong_totals)
  agreed
}

fn load(path: Path?) -> Report { parse(read_input(path)) }

// Reads standard input if there's no path.
fn read_input(path: Path?) -> List<u8> {
  io.reader_or_stdin(path).read_all() catch e { fail stop(:bad_input, "{e}") }
}

fn parse(contents: [u8]) -> Report {
  reader.read_report(contents) catch e { fail Stop { status: :bad_input, messages: e.messages } }
}

fn deliver(out: cli.File?, contents: [u8], source: Path, title: Str) {
  if out is some(file) { save(file.path(), contents, source, title) } else { print(contents) }
}

fn save(path: Path, contents: [u8], source: Path, title: Str) {
  claim before io.save_or_print(_, _) { io.is_same_file(path, source) returned false }

  {
    if io.is_same_file(path, source) { fail stop(:bad_input, "--out can't be the report itself") }
    io.save_or_print(path, add => add(contents))
  } catch io.Error(e) {
    fail stop(:not_saved, "{title} wasn't saved: {e}")
  }
}

fn print(text: [u8]) {
  io.with_stdout(add => add(text)) catch e {
    fail stop(:not_saved, "the output is incomplete: {e}")
  }
}

fn print_messages(messages: [Text]) {
  for message in messages { io.print_error("trfcheck: {message}") }
}
