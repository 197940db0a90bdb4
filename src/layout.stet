// Where each field is on a player's line, and on a team's. Columns count from 1, as an editor shows
// them.

pub const player_code = "001"
pub const team_code = "013"

pub data Span { first: Int, last: Int } where 1 <= first <= last

pub fn Span.width(self) -> Int { @last - @first + 1 }

// A column that's past the end of the line is a space.
pub fn char_at(line: [Char], column: Int) -> Char { line.get(column - 1) else ' ' }

pub fn Span.of(self, line: [Char]) -> Text {
  var text = ""
  for column in @first..=@last { text.push_char(char_at(line, column)) }
  text
}

pub const number_span = Span { first: 5, last: 8 }
pub const details_span = Span { first: 10, last: 79 }
pub const sex_column = 10
pub const title_span = Span { first: 11, last: 13 }
pub const name_span = Span { first: 15, last: 47 }
pub const rating_span = Span { first: 49, last: 52 }
pub const points_span = Span { first: 81, last: 84 }
pub const rank_span = Span { first: 86, last: 89 }

// The blank columns between those fields. Text in one of them means that the line has slipped.
pub const gap_columns = [4, 9, 14, 48, 53, 57, 69, 80, 85]

// Each round has a group of columns after the rank, as in "  0012 w 1".
const round_width = 10

pub table Field | offset: Int | width: Int | title: Str {
  opponent      | 3           | 4          | "opponent"
  color         | 8           | 1          | "color"
  outcome       | 10          | 1          | "result"
}

fn round_column(round: Size, offset: Int) -> Int { rank_span.last + round * round_width + offset }

pub fn Field.span(self, round: Size) -> Span {
  first = round_column(round, @offset)
  Span { first, last: first + @width - 1 }
}

// The columns of a round's three fields.
pub fn entry_span(round: Size) -> Span {
  Span { first: Field.opponent.span(round).first, last: Field.outcome.span(round).last }
}

pub fn round_gap_columns(round: Size) -> [Int; 4] {
  start = round_column(round, 0)
  [start + 1, start + 2, start + 7, start + 9]
}

// Returns how many rounds a line of this many columns reaches into.
pub fn rounds_within(columns: Size) -> Size {
  max(columns - rank_span.last, 0).ceil_div(round_width)
}

// A team's members follow its name, each as a start number and a space: 37-40, 42-45 and so on.
pub const team_name_span = Span { first: 5, last: 36 }
pub const member_width = 4

expect Field.all.map(field => field.span(0).first) == [92, 97, 99]
expect Field.opponent.span(1) == Span { first: 102, last: 105 }
expect entry_span(1) == Span { first: 102, last: 109 }
expect [0, 89, 90, 99, 100].map(columns => rounds_within(columns)) == [0, 0, 1, 1, 2]
