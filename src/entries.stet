// What a player's line says about one round.

// A player's start number. The report gives it four columns, and uses 0000 for nobody.
pub type Number = Int where 1 <= it <= highest_number

pub const highest_number = 9999

// Every score is a whole number of half points, so none is ever rounded.
pub type HalfPoints = Int

pub table Color | symbol: Char {
  white         | 'w'
  black         | 'b'
  neither       | '-'
}

// The letter may be in either case.
pub fn Color.from_symbol(symbol: Char) -> Color? {
  wanted = symbol.lower_ascii()
  Color.all.first_where(color => color.symbol == wanted)
}

// A round is `undecided` if its result is blank.
pub type Kind = game | forfeit | bye | undecided

type RoundScore = HalfPoints where 0 <= it <= 2

pub table Outcome | symbol: Char | kind: Kind | half_points: RoundScore {
  win             | '1'          | :game      | 2
  draw            | '='          | :game      | 1
  loss            | '0'          | :game      | 0
  unrated_win     | 'W'          | :game      | 2
  unrated_draw    | 'D'          | :game      | 1
  unrated_loss    | 'L'          | :game      | 0
  forfeit_win     | '+'          | :forfeit   | 2
  forfeit_loss    | '-'          | :forfeit   | 0
  full_bye        | 'F'          | :bye       | 2
  pairing_bye     | 'U'          | :bye       | 2
  half_bye        | 'H'          | :bye       | 1
  zero_bye        | 'Z'          | :bye       | 0
  blank           | ' '          | :undecided | 0
}

// The letter may be in either case.
pub fn Outcome.from_symbol(symbol: Char) -> Outcome? {
  wanted = symbol.upper_ascii()
  Outcome.all.first_where(outcome => outcome.symbol == wanted)
}

pub data Entry { opponent: Number?, color: Color, outcome: Outcome }

// What a line says about a round that it leaves blank, or doesn't reach.
pub const blank_entry = Entry { opponent: none, color: :neither, outcome: :blank }

// A line's entries, up to the last that isn't blank. So their number is how far the line reaches,
// and a round that's blank on every line doesn't count as one of the report's.
pub type Entries = List<Entry> where it.last() != blank_entry

pub fn without_end_blanks(take entries: List<Entry>) -> Entries {
  while entries.last() == blank_entry { _ = entries.pop() }
  entries
}

pub fn Entry.is_played(self) -> Bool {
  // Byes and forfeits aren't played games.
  claim result == (@outcome is :win | :draw | :loss | :unrated_win | :unrated_draw | :unrated_loss)

  @outcome.kind is :game
}

// Writes an entry as a report does, as in "0012 w 1".
pub fn Entry.text(self) -> Text {
  "{opponent_text(@opponent)} {@color.symbol} {@outcome.symbol}"
}

pub fn opponent_text(opponent: Number?) -> Text {
  if opponent is some(number) { number.zero_pad(4) } else { "0000" }
}

pub fn total_points(entries: [Entry]) -> HalfPoints {
  // A win or a full bye is two half points, a draw or a half bye is one, and the rest are none.
  claim result == entries.sum(entry => match entry.outcome {
    :win | :unrated_win | :forfeit_win | :full_bye | :pairing_bye => 2
    :draw | :unrated_draw | :half_bye => 1
    else => 0
  })

  entries.sum(entry => entry.outcome.half_points)
}

// Writes a score in points, as in 3.5.
pub fn points_text(score: HalfPoints) -> Text {
  require score >= 0

  "{score / 2}.{score % 2 * 5}"
}

expect [0, 1, 7, 20].map(score => points_text(score)) == ["0.0", "0.5", "3.5", "10.0"]

test "each result is worth what the report's layout says" {
  for outcome in Outcome.all {
    symbol = "{outcome.symbol}"
    expected = if "1W+FU".contains(symbol) { 2 } else if "=DH".contains(symbol) { 1 } else { 0 }
    expect total_points([Entry { ..blank_entry, outcome }]) == expected
  }
}
