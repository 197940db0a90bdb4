// Reads a report. It checks each line's layout, but not whether the lines agree.
import ./damage
import ./entries { Number }
import ./fields { BadField }
import ./layout
import ./report { Frame, OtherLine, Report }
import ./scoring
import ./text_file { TextFile }
import ./tournament { Tournament }

// One message for each line that can't be read.
pub data Unreadable { messages: List<Text> }

pub fn read_report(contents: [u8]) -> Report {
  file = TextFile(contents)
  var report = Report {
    frame: Frame {
      encoding: file.encoding,
      line_ending: file.line_ending(),
      header: [],
      footer: [],
    },
    tournament: Tournament { players: Map() },
  }

  lines = file.all_lines()
  numbers = player_numbers(lines)
  var messages = List<Text>()
  for index, line in take lines {
    line_number = index + 1
    {
      if line.starts_with(layout.player_code) {
        add_player(edit report, line, line_number, numbers)
      } else {
        add_other_line(edit report, OtherLine { line_number, text: line }, numbers)
      }
    } catch bad {
      messages.push("line {line_number}, column {bad.column}: {bad.message}")
    }
  }

  if not messages.is_empty() { fail Unreadable { messages } }
  if report.tournament.players.is_empty() {
    fail Unreadable { messages: ["there are no player lines, which begin with 001"] }
  }

  report
}

// Includes the number of a player whose line has a mistake in some other field.
fn player_numbers(lines: [Text]) -> Set<Number> {
  Set.of(lines.filter_map(line => {
    if not line.starts_with(layout.player_code) { return none }
    fields.start_number_in(line.first_chars(layout.number_span.last).char_list())
  }))
}

fn add_player(edit report: Report, line: Str, line_number: Int, numbers: Set<Number>) {
  chars = line.trim_end().char_list()
  (number, player) = fields.read_player(chars, line_number)
  damage.check_player_line(chars, numbers)

  edit players = report.tournament.players
  if players.get(number) is some(earlier) {
    fail BadField {
      column: layout.number_span.first,
      message: "start number {number} is already used on line {earlier.line_number}",
    }
  }

  players[number] = player
}

fn add_other_line(edit report: Report, take line: OtherLine, numbers: Set<Number>) {
  is_below_a_player = not report.tournament.players.is_empty()
  if line.code() == scoring.scoring_code { scoring.refuse_other_scoring(line.text) }
  damage.check_other_line(line, numbers, is_below_a_player)

  edit others = if is_below_a_player { report.frame.footer } else { report.frame.header }
  others.push(line)
}
