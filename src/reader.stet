// Reads a report. It checks each line's layout, but not whether the lines agree.
import unicode
import ./entries { Color, Entry, Number, Outcome }
import ./fields { BadField, entries_in, read_player, start_number_in }
import ./layout { Field, team_code }
import ./report { Frame, OtherLine, Report }
import ./scoring { refuse_other_scoring, scoring_code }
import ./text_file { TextFile }
import ./tournament { Tournament }

// One message for each line that can't be read.
pub data Unreadable { messages: List<Text> }

pub fn read_report(contents: [u8]) -> Report {
  file = TextFile(contents)
  var report = Report {
    frame: Frame {
      encoding: file.encoding,
      line_ending: file.line_ending(),
      header: [],
      footer: [],
    },
    tournament: Tournament { players: Map() },
  }

  lines = file.all_lines()
  numbers = player_numbers(lines)
  var messages = List<Text>()
  for index, line in take lines {
    line_number = index + 1
    add_line(edit report, line, line_number, numbers) catch bad {
      messages.push("line {line_number}, column {bad.column}: {bad.message}")
    }
  }

  if not messages.is_empty() { fail Unreadable { messages } }
  if report.tournament.players.is_empty() {
    fail Unreadable { messages: ["there are no player lines, which begin with 001"] }
  }

  report
}

// Includes the number of a player whose line has a mistake in some other field.
fn player_numbers(lines: [Text]) -> Set<Number> {
  Set.of(lines.filter_map(line => {
    if not line.starts_with(layout.player_code) { return none }
    start_number_in(line.first_chars(layout.number_span.last).char_list())
  }))
}

fn add_line(edit report: Report, take line: Text, line_number: Int, numbers: Set<Number>) {
  edit players = report.tournament.players
  if not line.starts_with(layout.player_code) {
    other = OtherLine { line_number, text: line }
    if other.code() == scoring_code { refuse_other_scoring(other.text) }
    if other.kind() is :unknown { refuse_damaged_player(other.text, numbers) }
    if not other.is_comment() {
      refuse_hidden_player(other.text, numbers)
      if not players.is_empty() and is_wrapped_end(other.text, numbers) { fail stray_rounds() }
    }

    edit others = if players.is_empty() { report.frame.header } else { report.frame.footer }
    others.push(other)
    return
  }

  chars = line.trim_end().char_list()
  (number, player) = read_player(chars, line_number)
  refuse_joined_player(chars, rest => begins_as_new_player(rest, numbers))

  // A line that's broken inside a number such as 1503001 leaves an end that passes for a player's.
  if layout.char_at(chars, layout.name_span.first) == ' '
      and is_wrapped_end(line.first_chars(layout.rank_span.last), numbers) {
    fail BadField { column: layout.name_span.first, message: "expected a name, but found rounds" }
  }

  if players.get(number) is some(earlier) {
    fail BadField {
      column: layout.number_span.first,
      message: "start number {number} is already used on line {earlier.line_number}",
    }
  }

  players[number] = player
}

// Taking a player's line, or a piece of one, for some other kind would leave it out of the
// standings.
fn refuse_damaged_player(line: Str, numbers: Set<Number>) {
  if line.cut_text("{layout.player_code} ") is (before, some(_))
      and not before.bytes.any(byte => byte.is_letter() or byte.is_digit()) {
    fail BadField {
      column: 1,
      message: if before.trim().is_empty() {
        "a player's line can't be indented"
      } else {
        "a player's line can't begin with a byte order mark or another stray character"
      },
    }
  }

  if has_rounds(line.words().list()) { fail stray_rounds() }

  // Other kinds of line have a start number and a name too, but they're about a known player.
  if has_new_number_and_name(line.char_list(), numbers) { fail stray_player() }
}

// A line of any kind may be a player's with the wrong code, or have a player's joined to it.
fn refuse_hidden_player(line: Str, numbers: Set<Number>) {
  // The slip may have made the code longer or shorter.
  code_size = layout.player_code.size
  padded = (" ".repeat(code_size) + line.trim_end()).char_list()
  refuse_joined_player(padded[code_size..], rest => is_laid_out_as_player(rest, numbers))
  for typed_size in 0..=min(code_size + 1, padded.size) {
    if is_laid_out_as_player(padded[typed_size..], numbers) { fail stray_player() }
  }
}

const player_code_chars = layout.player_code.char_list()

fn refuse_joined_player(line: [Char], is_player: fn([Char]) -> Bool) {
  for at in 1..line.size {
    if line[at..].starts_with(player_code_chars) and is_player(line[at..]) {
      fail BadField {
        column: at + 1,
        message: "a player's line begins here, with no line break before it",
      }
    }
  }
}

fn is_laid_out_as_player(line: [Char], numbers: Set<Number>) -> Bool {
  begins_as_new_player(line, numbers)
    or entries_in(line).any(entry => is_unmistakable(entry, numbers))
}

// FIDE's titles, and their older forms.
const titles = "gm im fm cm wgm wim wfm wcm g m f c wg wm wf wc"

// It takes the sex and the title to tell a player's line from "012 2027 Club Championship".
fn begins_as_new_player(line: [Char], numbers: Set<Number>) -> Bool {
  if layout.char_at(line, layout.sex_column).lower_ascii() is not ' ' | 'm' | 'w' | 'f' {
    return false
  }

  title = layout.title_span.of(line).lower_ascii()
  layout.gap_columns.all(gap => gap > layout.name_span.first or layout.char_at(line, gap) == ' ')
    and (title.is_blank() or titles.words().has(title.trim()))
    and layout.char_at(line, layout.name_span.first) != ' '
    and has_new_number_and_name(line, numbers)
}

fn has_new_number_and_name(line: [Char], numbers: Set<Number>) -> Bool {
  start_number_in(line) is some(number)
    and not numbers.has(number)
    and layout.name_span.of(line).char_list().any(unicode.is_letter)
}

fn stray_player() -> BadField {
  BadField { column: 1, message: "this looks like a player's line, but doesn't begin with 001" }
}

fn stray_rounds() -> BadField {
  BadField { column: 1, message: "this line has a player's rounds, but doesn't begin with 001" }
}

// Looks for a round such as "0012 w 1", or for just the end of one that a line break cut in two.
fn has_rounds(words: [Str]) -> Bool {
  for at in 2..words.size {
    if words[at - 2].parse_digits(10) is not none
        and is_color(words[at - 1])
        and is_outcome(words[at]) {
      return true
    }
  }

  words.all(is_symbol)
}

// The end of a wrapped line may begin with anything, even the code of another kind of line. So it's
// known by having nothing but rounds, or by fitting the columns of a player's line.
fn is_wrapped_end(line: Str, numbers: Set<Number>) -> Bool {
  if line.is_blank() { return false }
  if line.words().all(word => is_symbol(word) or is_opponent(word, numbers)) { return true }
  if not line.words().any(is_symbol) { return false }  // This only saves time.

  // A team may be called B or W, which isn't a color against #13.
  var text = line
  for start in ["{team_code} B", "{team_code} W"] {
    if line.strip_prefix(start) is some(rest) and rest.first_chars(1).is_blank() { text = rest }
  }

  // It may have begun in any column up to the first result's, even at the decimal point of a total.
  indent = layout.entry_span(0).last
  padded = (" ".repeat(indent) + text.trim().trim_prefix(".")).char_list()
  for start in 1..=indent {
    if entries_in(padded[start..]).any(entry => is_unmistakable(entry, numbers)) { return true }
  }

  false
}

// Numbers alone prove nothing, since a team's members or a column ruler can fit too.
fn is_unmistakable(entry: Entry, numbers: Set<Number>) -> Bool {
  if entry.color == :neither and entry.outcome is :blank | :win | :loss { return false }
  opponent = entry.opponent else return true

  // The break may have left the opponent's first digits on the line above.
  numbers.has(opponent) or numbers.any(number => "{number}".ends_with("{opponent}"))
}

fn is_opponent(word: Str, numbers: Set<Number>) -> Bool {
  digits = word.parse_digits(10) else return false
  number = Number.of(digits) else return digits == 0
  word.size == Field.opponent.width and numbers.has(number)
}

fn is_symbol(word: Str) -> Bool { is_color(word) or is_outcome(word) }

fn is_color(word: Str) -> Bool {
  word.size == 1 and Color.from_symbol(Char(word[0])) is not none
}

fn is_outcome(word: Str) -> Bool {
  word.size == 1 and Outcome.from_symbol(Char(word[0])) is not none
}
