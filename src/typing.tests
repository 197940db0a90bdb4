// Does what a director would. It runs `check` on a random report with some slips, types each repair
// at the line and column that were printed, and runs `check` again.
import random
import server/scenarios { run_command }
import ./agreement { find_conflicts }
import ./main as program
import ./reader
import ./runs { numbers_in }
import ./samples { names, player_line }
import ./sheets { Cell, random_rows, rounds_text, total_text, worth }

// A report in an editor, where a column is a character.
type Page { lines: List<List<Char>>, ending: Text }

fn Page.text(self) -> Text { @lines.map(line => Text.from_chars(line) + @ending).join("") }

fn Page.read(self, line: Int, column: Int, width: Int) -> Text {
  Text.from_chars(List.filled_by(width, at => @lines[line - 1].get(column - 1 + at) else ' '))
}

fn Page.overtyped(self, line: Int, column: Int, text: Str) -> Page {
  var page = copy self
  edit chars = page.lines[line - 1]
  chars.grow_to(column - 1 + text.size, ' ')
  for at, char in text.char_list() { chars[column - 1 + at] = char }
  page
}

// Whom each player names in a round, which counts from 1. Nobody is 0.
fn Page.opponents(self, round: Int) -> Map<Int, Int> {
  players =
    List.filled_by(@lines.size, index => index + 1).filter(line => @read(line, 1, 3) == "001")
  Map.of(
    players,
    line => (number_in(@read(line, 5, 4)), number_in(@read(line, 82 + 10 * round, 4))),
  )
}

// Returns 0 for a blank field.
fn number_in(text: Str) -> Int { numbers_in(text).first() else 0 }

fn points_of(results: Str) -> Text { results.char_list().sum(worth).to_fixed(1) }

// The start numbers have gaps and aren't the line numbers, and some names have wide characters.
fn random_page(edit rng: random.Rng, slip_count: Int) -> Page {
  var rows = random_rows(edit rng)
  var numbers = List.filled_by(rows.size + 1, index => 7 * index + 2)  // The last is nobody's.
  rng.shuffle(edit numbers)
  points = rows.map(cells => total_text(cells))
  round = rng.below(rows[0].size)
  for _ in 0..slip_count {
    edit cell = rows[rng.below(numbers.size - 1)][round]
    cell = slipped(cell, edit rng, numbers.size)
  }

  var lines = List<List<Char>>()
  for index, cells in rows {
    if rng.below(3) == 0 { lines.push(["012 Open", ""][rng.below(2)].char_list()) }
    name = names[index] + ["", "é", "Ж"][rng.below(3)]
    stated = if rng.below(3) == 0 { "" } else { points[index] }
    lines.push(
      player_line(numbers[index], name, rounds_text(cells, numbers), stated).trim_end().char_list()
    )
  }

  Page { lines, ending: ["\n", "\r\n", "\r"][rng.below(3)] }
}

fn slipped(cell: Cell, edit rng: random.Rng, number_count: Int) -> Cell {
  match rng.below(5) {
    0 => Cell { ..cell, opponent: none }
    1 | 2 => Cell { ..cell, opponent: rng.below(number_count) }
    3 => Cell { ..cell, color: "wb-".char_list()[rng.below(3)] }
    else => Cell { ..cell, result: "1=0WDL+-FUHZ ".char_list()[rng.below(13)] }
  }
}

fn run_check(page: Page) -> Text { run_command("check -", input: page.text()).stdout }

// The round and start number of each entry that the headlines blame.
fn blamed_in(printed: Str) -> Set<(Int, Int)> {
  var blamed = Set<(Int, Int)>()
  for line in printed.lines().filter(line => line.starts_with("Round ")) {
    numbers = numbers_in(line)
    blamed.add((numbers[0], numbers[1]))
    if line.contains(" and #") { blamed.add((numbers[0], numbers[2])) }
  }

  blamed
}

const hint = " (fits the points column)"

// Types in a line such as "Repair: line 7, column 117: change the color of #5 to w", which is
// listed under these faulty entries.
fn typed_in(page: Page, repair: Str, faulty: Set<(Int, Int)>) -> Page {
  [_, "line", line_text, "column", column_text, "change", "the", field, "of", player, "to", value] =
    repair.trim_suffix(hint).words().list() else panic("can't follow {repair}")
  (line, column, round) = (number_in(line_text), number_in(column_text), faulty.keys()[0].0)

  // The place is the start of that field, on that player's line, and the value fills it.
  expect page.read(line, 1, 8) == "001 {player.trim_prefix("#").pad_start(4)}"
  expect (field, column - 10 * round, value.size) is ("opponent", 82, 4)
    | ("color", 87, 1)
    | ("result", 89, 1)

  after = page.overtyped(line, column, value)
  results = List.filled_by(5, index => after.read(line, 99 + 10 * index, 1)).join("")
  expect repair.ends_with(hint)
    == (field == "result" and page.read(line, 81, 4).trim() == points_of(results))

  // Those who named each other still do, and whoever is now without an opponent isn't named.
  (had, has) = (page.opponents(round), after.opponents(round))
  expect had.all((a, b) => a == b or had.get(b) != a or has[a] == b)
  for number in faulty.keys().map(entry => entry.1) + [number_in(player)] {
    expect has[number] != 0 or not has.values().has(number)
  }

  after
}

type SlipCount = Int where 1 <= it <= 4

fn expect_repairs_to_work(page: Page, slip_count: SlipCount) {
  printed = run_check(page)
  blamed = blamed_in(printed)
  conflicts = find_conflicts(reader.read_report(page.text()).tournament)
  expect blamed == Set.of(conflicts.map(conflict => (conflict.round + 1, Int(conflict.number))))

  var can_be_settled = blamed.is_empty()
  for paragraph in printed.split_text("\n\n") {
    faulty = blamed_in(paragraph)
    repairs = paragraph.lines().filter(line => line.contains(": change "))
    expect repairs.map(repair => not repair.ends_with(hint)).is_sorted()
    for repair in repairs {
      again = run_check(typed_in(page, repair, faulty))
      expect again.contains(" wrong total")  // The report can still be read.
      left = blamed_in(again)
      expect not left.has_any(faulty) and blamed.has_all(left)
      if left.is_empty() { can_be_settled = true }
    }
  }

  expect can_be_settled or slip_count > 1
}

test "each repair works when it's typed in as printed" (seed: u64, slip_count: SlipCount)
    with scenarios {
  var rng = random.new(seed)
  pages = List.filled_by(10, _ => random_page(edit rng, slip_count))
  scenarios.run(program.main, autostart: false, () => {
    for page in pages { expect_repairs_to_work(page, slip_count) }
  })
}
