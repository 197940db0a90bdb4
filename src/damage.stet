// Looks for a player's line that's wrapped, joined to another or mistyped in its code. Taking it
// for a sound line would leave a player or some rounds out of the standings.
//
// README.md's "Damaged lines" has these tests in the same order, and a name in quotes below is the
// one that it uses. Throughout, `numbers` has the start numbers on the report's 001 lines.
import unicode
import ./entries { Color, Entry, Number, Outcome }
import ./fields { BadField, entries_in, start_number_in }
import ./layout { Field, player_code, team_code }
import ./report { OtherLine }

table Damage      | message: Str {
  indented        | "a player's line can't be indented"
  stray_marks     | "a player's line can't begin with a byte order mark or another stray character"
  joined          | "a player's line begins here, with no line break before it"
  mistyped        | "this looks like a player's line, but doesn't begin with 001"
  wrapped         | "this line has a player's rounds, but doesn't begin with 001"
  wrapped_at_code | "expected a name, but found rounds"
}

fn Damage.at(self, column: Int) -> BadField { BadField { column, message: @message } }

pub fn check_other_line(line: OtherLine, numbers: Set<Number>, is_below_a_player: Bool) {
  if line.is_comment() { return }
  text = line.text[..]

  // A title or a team is free text, which these loose tests would often refuse, as they would
  // "012 2027 Club Championship". A mistyped code or a wrapped end seldom makes a known kind of
  // line, and is then left to the exact tests below.
  if line.kind() is :unknown {
    if marks_before_code(text) is some(marks) {
      fail if marks.trim().is_empty() { Damage.indented.at(1) } else { Damage.stray_marks.at(1) }
    }

    if has_loose_round(text) { fail Damage.wrapped.at(1) }
    if names_new_player(text.char_list(), numbers) { fail Damage.mistyped.at(1) }
  }

  chars = text.trim_end().char_list()
  if find_joined(chars, rest => is_known_by_start_or_rounds(rest, numbers)) is some(column) {
    fail Damage.joined.at(column)
  }

  if has_mistyped_code(chars, numbers) { fail Damage.mistyped.at(1) }
  if is_below_a_player and is_wrapped_end(text, numbers) { fail Damage.wrapped.at(1) }
}

// This is for a line whose fields could all be read.
pub fn check_player_line(line: [Char], numbers: Set<Number>) {
  // Rounds don't show that a second player is there, since they may be this one's.
  if find_joined(line, rest => is_known_by_start(rest, numbers)) is some(column) {
    fail Damage.joined.at(column)
  }

  // A line that's broken inside a number such as 1503001 leaves an end that passes for a player's.
  if layout.char_at(line, layout.name_span.first) == ' '
      and is_wrapped_end(Text.from_chars(line.first_items(layout.rank_span.last)), numbers) {
    fail Damage.wrapped_at_code.at(layout.name_span.first)
  }
}

// "Stray marks": returns what comes before a player's code, if that has no letter or digit.
fn marks_before_code(line: Str) -> Str? {
  (before, some(_)) = line.cut_text("{player_code} ") else return none
  if before.bytes.any(byte => byte.is_letter() or byte.is_digit()) { none } else { before }
}

// "A loose round": one such as "0012 w 1" in any columns, or just the end of one that's cut in two.
fn has_loose_round(line: Str) -> Bool {
  words = line.words().list()
  for at in 2..words.size {
    if words[at - 2].parse_digits(10) is not none
        and is_color(words[at - 1])
        and is_outcome(words[at]) {
      return true
    }
  }

  words.all(is_symbol)
}

// "A new player". Other kinds of line have a start number and a name too, but of a known player.
fn names_new_player(line: [Char], numbers: Set<Number>) -> Bool {
  start_number_in(line) is some(number)
    and not numbers.has(number)
    and layout.name_span.of(line).char_list().any(unicode.is_letter)
}

const code_chars = player_code.char_list()

// "Joined": returns the column where a player's line begins in the middle of this one.
fn find_joined(line: [Char], is_player: fn([Char]) -> Bool) -> Int? {
  for at in 1..line.size {
    if line[at..].starts_with(code_chars) and is_player(line[at..]) { return at + 1 }
  }

  none
}

// "Mistyped": the slip may have left out any of the code, or made it a character longer.
fn has_mistyped_code(line: [Char], numbers: Set<Number>) -> Bool {
  padded = indented(line, code_chars.size)
  for typed_size in 0..=min(code_chars.size + 1, padded.size) {
    if is_known_by_start_or_rounds(padded[typed_size..], numbers) { return true }
  }

  false
}

// "Wrapped": the end of a line may begin with anything, even the code of another kind of line.
fn is_wrapped_end(line: Str, numbers: Set<Number>) -> Bool {
  has_nothing_but_rounds(line, numbers) or is_known_by_rounds_once_indented(line, numbers)
}

fn has_nothing_but_rounds(line: Str, numbers: Set<Number>) -> Bool {
  not line.is_blank() and line.words().all(word => is_symbol(word) or is_opponent(word, numbers))
}

fn is_known_by_rounds_once_indented(line: Str, numbers: Set<Number>) -> Bool {
  if not line.words().any(is_symbol) { return false }  // This only saves time.

  // A team may be called B or W, which isn't a color against #13.
  var text = line
  for start in ["{team_code} B", "{team_code} W"] {
    if line.strip_prefix(start) is some(rest) and rest.first_chars(1).is_blank() { text = rest }
  }

  // It may have begun in any column up to the first result's, even at the decimal point of a total.
  indent = layout.entry_span(0).last
  padded = indented(text.trim().trim_prefix(".").char_list(), indent)
  for start in 1..=indent {
    if is_known_by_rounds(padded[start..], numbers) { return true }
  }

  false
}

fn indented(line: [Char], width: Size) -> List<Char> {
  var padded = List.filled(width, Char(' '))
  padded.extend(line)
  padded
}

fn is_known_by_start_or_rounds(line: [Char], numbers: Set<Number>) -> Bool {
  is_known_by_start(line, numbers) or is_known_by_rounds(line, numbers)
}

// FIDE's titles, and their older forms.
const titles = "gm im fm cm wgm wim wfm wcm g m f c wg wm wf wc"

// "Its start": it takes the sex and the title to tell a new player from a tournament's title.
fn is_known_by_start(line: [Char], numbers: Set<Number>) -> Bool {
  if layout.char_at(line, layout.sex_column).lower_ascii() is not ' ' | 'm' | 'w' | 'f' {
    return false
  }

  title = layout.title_span.of(line).lower_ascii()
  layout.gap_columns.all(gap => gap > layout.name_span.first or layout.char_at(line, gap) == ' ')
    and (title.is_blank() or titles.words().has(title.trim()))
    and layout.char_at(line, layout.name_span.first) != ' '
    and names_new_player(line, numbers)
}

// "Its rounds": the line fits a player's columns, and has a round that can be nothing else.
fn is_known_by_rounds(line: [Char], numbers: Set<Number>) -> Bool {
  entries_in(line).any(entry => is_unmistakable(entry, numbers))
}

// Numbers alone prove nothing, since a team's members or a column ruler can fit too.
fn is_unmistakable(entry: Entry, numbers: Set<Number>) -> Bool {
  if entry.color == :neither and entry.outcome is :blank | :win | :loss { return false }
  opponent = entry.opponent else return true

  // The break may have left the opponent's first digits on the line above.
  numbers.has(opponent) or numbers.any(number => "{number}".ends_with("{opponent}"))
}

fn is_opponent(word: Str, numbers: Set<Number>) -> Bool {
  digits = word.parse_digits(10) else return false
  number = Number.of(digits) else return digits == 0
  word.size == Field.opponent.width and numbers.has(number)
}

fn is_symbol(word: Str) -> Bool { is_color(word) or is_outcome(word) }

fn is_color(word: Str) -> Bool {
  word.size == 1 and Color.from_symbol(Char(word[0])) is not none
}

fn is_outcome(word: Str) -> Bool {
  word.size == 1 and Outcome.from_symbol(Char(word[0])) is not none
}
