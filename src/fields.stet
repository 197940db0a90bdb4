// Reads the fields of a player's line.
import ./entries { Color, Entries, Entry, HalfPoints, Number, Outcome, without_end_blanks }
import ./layout { Field, Span }
import ./tournament { Player }

// Why a line can't be read, and where.
pub data BadField { column: Int, message: Text }

pub fn read_player(line: [Char], line_number: Int) -> (Number, Player) {
  check_gaps(line, layout.gap_columns)
  number = read_number(line, layout.number_span, "a start number")
    else fail unexpected(line, layout.number_span, "a start number")
  Values { is_rated, stated_points, entries } = read_values(line)
  player = Player {
    line_number,
    name: layout.name_span.of(line).trim(),
    details: layout.details_span.of(line),
    is_rated,
    stated_points,
    entries,
  }

  (number, player)
}

// Returns what's in a start number's columns, whatever the rest of the line is like.
pub fn start_number_in(line: [Char]) -> Number? {
  read_number(line, layout.number_span, "a start number") catch _ { none }
}

// Reads a line as a player's, whatever is in place of its code and start number. Returns no entries
// if it doesn't fit the columns.
pub fn entries_in(line: [Char]) -> Entries {
  {
    check_gaps(line, layout.gap_columns)
    read_values(line).entries
  } catch _ {
    []
  }
}

// What the fields after the start number hold, apart from those that may be any text.
type Values { is_rated: Bool, stated_points: HalfPoints?, entries: Entries }

fn read_values(line: [Char]) -> Values {
  rating = read_number(line, layout.rating_span, "a rating")
  check_for_slipped_points(line)
  stated_points = read_points(line)
  _ = read_number(line, layout.rank_span, "a rank")

  var entries = List<Entry>()
  round_count = layout.rounds_within(line.size)
  entries.reserve(round_count)
  for round in 0..round_count { entries.push(read_entry(line, round)) }
  Values { is_rated: rating is not none, stated_points, entries: without_end_blanks(entries) }
}

fn read_entry(line: [Char], round: Size) -> Entry {
  check_gaps(line, layout.round_gap_columns(round))
  Entry {
    opponent: read_number(line, Field.opponent.span(round), "an opponent's start number"),
    color: read_color(line, Field.color.span(round)),
    outcome: read_outcome(line, Field.outcome.span(round)),
  }
}

fn check_gaps(line: [Char], columns: [Int]) {
  for column in columns {
    if layout.char_at(line, column) != ' ' {
      fail unexpected(line, Span { first: column, last: column }, "a space between fields")
    }
  }
}

// A line that has slipped left by whole rounds can have spaces in all of its gaps. But its points
// are then among the details that follow the name.
fn check_for_slipped_points(line: [Char]) {
  span = Span { first: layout.rating_span.first, last: layout.details_span.last }
  for word in span.of(line).words() {
    if word.has('.') and parse_points(word) is not none {
      fail BadField {
        column: layout.points_span.first,
        message: "the points, {word}, come before this column, so the line has slipped",
      }
    }
  }
}

// Reads a field of four columns. Returns none if it's blank or zero.
fn read_number(line: [Char], span: Span, wanted: Str) -> Number? {
  text = span.of(line)
  if text.is_blank() { return none }
  Number.of(text.trim().parse_digits(10) else fail unexpected(line, span, wanted))
}

fn read_points(line: [Char]) -> HalfPoints? {
  text = layout.points_span.of(line)
  if text.is_blank() { return none }
  parse_points(text.trim())
    else fail unexpected(line, layout.points_span, "whole or half points, such as 3.5")
}

// Accepts just what the points column can hold.
pub fn parse_points(text: Str) -> HalfPoints? {
  if text.size > layout.points_span.width() { return none }
  (whole, fraction) = text.cut('.')
  halves = match fraction else "0" {
    "0" | "00" => 0
    "5" | "50" => 1
    else => return none
  }

  2 * Int(try whole.parse_digits(10)) + halves
}

fn read_color(line: [Char], span: Span) -> Color {
  symbol = layout.char_at(line, span.first)
  if symbol == ' ' { return :neither }
  Color.from_symbol(symbol) else fail unexpected(line, span, "a color (w, b or -)")
}

fn read_outcome(line: [Char], span: Span) -> Outcome {
  Outcome.from_symbol(layout.char_at(line, span.first))
    else fail unexpected(line, span, "a result (1, =, 0, W, D, L, +, -, F, U, H or Z)")
}

fn unexpected(line: [Char], span: Span, wanted: Str) -> BadField {
  BadField { column: span.first, message: "expected {wanted}, but found \"{span.of(line)}\"" }
}

expect ["3", "3.0", "3.5", "0.50", "99.5"].filter_map(parse_points) == [6, 6, 7, 1, 199]
expect ["3.25", "3.", ".5", "-1", "3,5", "3.05"].filter_map(parse_points) == []
