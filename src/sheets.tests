// Draws random tournaments whose lines agree, and writes them as reports. It calls none of the
// program's code.
import random
import ./samples { names, player_line }

// `opponent` is an index into the sheet.
pub data Cell { opponent: Int?, color: Char, result: Char }

pub const blank_cell = Cell { opponent: none, color: '-', result: ' ' }

pub table worth(result: Char) -> F64 {
  '1' or 'W' or '+' or 'F' or 'U' => 1.0
  '=' or 'D' or 'H'               => 0.5
  else                            => 0.0
}

// Each player's cell for each round.
pub type Rows = List<List<Cell>>

const results = "10 01 == 10 01 == WL DD +- -+ --"

// A player is there from the round `first` until the round `end`, if at all.
type Stay { first: Int, end: Int }

fn Stay.has(self, round: Int) -> Bool { @first <= round < @end }

// Some players enter late, some leave early, and some never come.
pub fn random_rows(edit rng: random.Rng) -> Rows {
  player_count = 1 + rng.below(names.size)
  round_count = 1 + rng.below(5)
  stays = List.filled_by(player_count, _ => Stay {
    first: if rng.below(4) == 0 { rng.below(round_count) } else { 0 },
    end: rng.below(2 * round_count + 1),
  })

  var rows = List.filled(player_count, List.filled(round_count, blank_cell))
  for round in 0..round_count {
    // A player who's away is only sometimes paired, or given a result.
    var waiting = List
      .filled_by(player_count, index => Int(index))
      .filter(player => stays[player].has(round) or rng.below(2) == 0)
    rng.shuffle(edit waiting)
    while waiting.pop() is some(white) {
      if rng.below(5) > 0 and waiting.pop() is some(black) {
        pair = random_results(edit rng, stays[white].has(round), stays[black].has(round))
        colors = if pair.has('-') and rng.below(2) == 0 { ['-', '-'] } else { ['w', 'b'] }
        rows[white][round] = Cell { opponent: black, color: colors[0], result: pair[0] }
        rows[black][round] = Cell { opponent: white, color: colors[1], result: pair[1] }
      } else {
        choices = if stays[white].has(round) { "FUHZ+ " } else { "Z-" }
        rows[white][round].result = choices.char_list()[rng.below(choices.size)]
      }
    }
  }

  rows
}

fn random_results(edit rng: random.Rng, has_white: Bool, has_black: Bool) -> List<Char> {
  match (has_white, has_black) {
    (true, true) => results.words().list()[rng.below(11)].char_list()
    (true, false) => ['+', '-']
    (false, true) => ['-', '+']
    (false, false) => ['-', '-']
  }
}

// The usual start numbers. There's one more than there can be players, which is nobody's.
const in_order = [1, 2, 3, 4, 5, 6, 7, 8, 9]
const spaces = "        "

// `numbers` has each player's start number. A blank round is written as `blank`. With the usual
// spaces, a line stops early if its last rounds are blank.
pub fn rounds_text(cells: [Cell], numbers: [Int] = in_order, blank: Str = spaces) -> Text {
  cells
    .map(cell => {
      number = if cell.opponent is some(index) { numbers[index] } else { 0 }
      if cell == blank_cell { "{blank}" } else { "{number.zero_pad(4)} {cell.color} {cell.result}" }
    })
    .join("  ")
}

pub fn total_text(cells: [Cell]) -> Text { cells.sum(cell => worth(cell.result)).to_fixed(1) }

// Returns a line for each player, with its line ending.
pub fn lines_of(
  rows: Rows,
  numbers: [Int] = in_order,
  has_points: Bool = false,
  blank: Str = spaces,
) -> List<Text> {
  List.filled_by(rows.size, index => {
    points = if has_points { total_text(rows[index]) } else { "" }
    player_line(numbers[index], names[index], rounds_text(rows[index], numbers, blank), points)
  })
}

test "a few draws have every way to write a round that wasn't played" {
  var rng = random.new(1)
  rows = List.filled_by(20, _ => random_rows(edit rng)).flat_map(drawn => copy drawn)
  lines = rows.map(cells => rounds_text(cells, [9; 8]))
  shape = each(
    "0009 w +",
    "0009 b -",
    "0009 - +",
    "0009 - -",
    "0000 - +",
    "0000 - -",
    "0000 - F",
    "0000 - U",
    "0000 - H",
    "0000 - Z",
  )
  expect lines.any(line => line.contains(shape))

  // These are a late entry, a withdrawal, a round that's missed, and a line with no rounds.
  expect lines.any(line => line.starts_with(" ") and not line.is_blank())
  expect lines.any(line => line.ends_with(" ") and not line.is_blank())
  expect lines.any(line => line.trim().contains("     "))
  expect lines.any(line => line.is_blank())
}
