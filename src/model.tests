// Runs the real command on random tournaments, and compares what it writes with a plain model. The
// model follows README.md, counts in floating-point points, and calls none of the program's code.
import random
import server/scenarios { run_command }
import ./main as program
import ./samples { names, player_line }
import ./sheets { Cell, Rows, blank_cell, lines_of, random_rows, rounds_text, worth }

// `held` has just the rounds that have been paired, and leaves out the byes for later ones.
type Sheet { rows: Rows, held: Rows, is_swiss: Bool }

fn Sheet.new(take rows: Rows, is_swiss: Bool) -> Sheet {
  var round_count = 0
  for cells in rows {
    if cells.find_last_where(cell => cell.opponent is not none or cell.result is 'U' | '+')
        is some(last) {
      round_count = max(round_count, last + 1)
    }
  }

  Sheet { held: rows.map(cells => copy cells[..round_count]), rows, is_swiss }
}

fn is_game(cell: Cell) -> Bool { cell.result is '1' | '=' | '0' | 'W' | 'D' | 'L' }

fn is_absence(cell: Cell) -> Bool { cell.result is 'H' | 'Z' | '-' | ' ' }

fn came(cells: [Cell]) -> Bool { not cells.all(cell => cell.result is '-' | 'Z' | ' ') }

fn Sheet.points(self, player: Int) -> F64 { @rows[player].sum(cell => worth(cell.result)) }

fn Sheet.met(self, cell: Cell) -> Int? {
  if is_game(cell) or not @is_swiss { cell.opponent } else { none }
}

// The score that a round is counted against.
fn Sheet.strength(self, player: Int, cell: Cell) -> F64 {
  opponent = @met(cell) else return @points(player)
  var total = 0.0
  for round, theirs in @held[opponent] {
    is_gone = @held[opponent][round..].all(is_absence)
    total += if @is_swiss and is_gone and theirs.result != '-' { 0.5 } else { worth(theirs.result) }
  }

  total
}

fn Sheet.tiebreak(self, code: Str, player: Int, tied: [Int]) -> F64 {
  // Like points, WIN counts every round on the line.
  if code == "WIN" {
    return F64(@rows[player].count(cell => worth(cell.result) == 1.0))
  }

  rounds = @held[player]
  if code == "PS" {
    return List
      .filled_by(rounds.size, round => rounds[..round + 1].sum(cell => worth(cell.result)))
      .sum()
  }

  // A round robin has no stand-ins.
  cells = rounds.filter(cell => @is_swiss or cell.opponent is not none)
  if cells.is_empty() { return 0.0 }

  strengths = cells.map(cell => @strength(player, cell)).sorted_by(strength => strength)
  absence = cells.first_where(cell => @is_swiss and is_absence(cell))
  lowest = if absence is some(cell) { @strength(player, cell) } else { strengths[0] }
  var after_cut = copy strengths
  _ = after_cut.remove(strengths.find(lowest) else panic("the lowest is one of them"))
  have_all_met = tied.all(a => tied.all(b => a == b or @rows[a].any(cell => @met(cell) == b)))
  match code {
    "DE" => cells
      .filter(cell => have_all_met and tied.any(other => @met(cell) == other))
      .sum(cell => worth(cell.result))
    "BH" => strengths.sum()
    "BH-C1" => after_cut.sum()
    "BH-M1" => after_cut.sum() - (after_cut.last() else 0.0)
    "SB" => cells.sum(cell => @strength(player, cell) * worth(cell.result))
    "WON" => F64(cells.count(cell => cell.result is '1' | 'W'))
    "BPG" => F64(cells.count(cell => is_game(cell) and cell.color == 'b'))
    else => panic("unknown tiebreak")
  }
}

// Each player's points, followed by their tiebreak scores.
fn Sheet.keys(self, codes: [Str]) -> List<List<F64>> {
  players = List.filled_by(@rows.size, index => Int(index))
  var keys: List<List<F64>> = players.map(player => List.filled(1, @points(player)))
  for code in codes {
    keys = players.map(player => {
      keys[player] + [@tiebreak(code, player, players.filter(other => keys[other] == keys[player]))]
    })
  }

  keys
}

// Keeps the players at these indexes.
fn Sheet.only(self, kept: [Int]) -> Sheet {
  rows = kept.map(player => @rows[player].map(cell => {
    if cell.opponent is some(other) and kept.find(other) is some(index) {
      Cell { ..cell, opponent: index }
    } else {
      Cell { ..cell, opponent: none, color: '-' }
    }
  }))

  Sheet(rows, @is_swiss)
}

test "a clean report is the model's" (seed: u64, is_swiss: Bool, removes: Bool) with scenarios {
  var rng = random.new(seed)
  rows = random_rows(edit rng)
  var sheet = Sheet(rows, is_swiss)
  var kept = List.filled_by(rows.size, index => Int(index))
  var numbers = kept.map(index => 3 * index + 2)
  spellings = [lines_of(rows, numbers, blank: "0000 -  "), lines_of(rows, numbers)]
  input =
    kept.reversed().map(index => spellings[if rng.below(3) == 0 { 0 } else { 1 }][index]).join("")

  if removes {
    kept.retain(player => came(sheet.rows[player]))
    sheet = sheet.only(kept)
    numbers = List.filled_by(kept.size, index => index + 1)
  }

  var codes = "DE BH BH-C1 BH-M1 SB PS WIN WON BPG".words().list()
  rng.shuffle(edit codes)
  keys = sheet.keys(codes)
  rules = "--system {if is_swiss { "swiss" } else { "round-robin" }} -t {codes.join(",")}"

  scenarios.run(program.main, autostart: false, files: [("in.trf", input)], () => {
    run = run_command("clean in.trf {rules}{if removes { " --remove-no-shows" } else { "" }}")
    if kept.is_empty() {
      expect run.exit_code == 1 and run.stdout == ""
      return
    }

    lines = run.stdout.lines()
    expect run.exit_code == 0 and lines.size == 2 * kept.size + 1
    standings = lines[kept.size + 1..].map(line => line.words().list()[2..].map(word => copy word))
    for index, key in keys {
      rank = "{1 + keys.count(other => other > key)}"
      name = names[kept[index]]
      rounds = rounds_text(sheet.rows[index], numbers)
      unranked =
        player_line(numbers[index], name, rounds, points: key[0].to_fixed(1)).trim_end().pad_end(89)
      expect lines[index] == "{unranked[..85]}{rank.pad_start(4)}{unranked[89..]}".trim_end()

      row = standings.first_where(words => words[2] == name) else panic("{name} is missing")
      expect row[0] == rank and row[1] == "{numbers[index]}"
      expect row[3..].filter_map(word => word.to_float()) == key
    }

    expect standings.filter_map(words => words[0].to_int()).is_sorted()
    expect run_command("check -", input: run.stdout).exit_code == 0

    // The standings command prints the same table.
    expect run_command(
      "standings - {rules}",
      input: if removes { run.stdout } else { input },
    ).stdout.lines() == lines[kept.size..].map(line => line.trim_prefix("### | "))
  })
}

// Whether someone is in a tie where each has met another, but not all have met.
fn Sheet.has_partly_met_tie(self) -> Bool {
  players = List.filled_by(@rows.size, index => Int(index))
  players.any(player => {
    tied = players.filter(other => @points(other) == @points(player))
    counts = tied.map(a => tied.count(b => @rows[a].any(cell => @met(cell) == b)))
    not counts.has(0) and counts.any(count => count < tied.size - 1)
  })
}

// Few draws have such a tie, and an earlier tiebreak would usually split it.
test "DE is the model's when it comes first, in a tie that has only partly met" (
  seed: u64,
  is_swiss: Bool,
) with scenarios {
  var rng = random.new(seed)
  var sheet = Sheet(random_rows(edit rng), is_swiss)
  while not sheet.has_partly_met_tie() { sheet = Sheet(random_rows(edit rng), is_swiss) }

  input = lines_of(sheet.rows).join("")
  keys = sheet.keys(["DE"])

  scenarios.run(program.main, autostart: false, () => {
    system = if is_swiss { "swiss" } else { "round-robin" }
    expect_table(run_command("standings - --system {system} -t DE", input).stdout, keys)
  })
}

// Expects a row for each player, with the scores in `keys` and the rank that follows from them.
fn expect_table(text: Str, keys: [List<F64>]) {
  standings = text.lines().map(line => line.words().list())
  expect standings.size == keys.size + 1
  for index, key in keys {
    row = standings.first_where(words => words[2] == names[index]) else panic("a row is missing")
    expect row[0] == "{1 + keys.count(other => other > key)}"
    expect row[3..].filter_map(word => word.to_float()) == key
  }
}

test "a team keeps the same people, in board order" (seed: u64, is_first: Bool) with scenarios {
  var rng = random.new(seed)
  rows = random_rows(edit rng)
  var numbers = List.filled_by(rows.size, index => 1400 * index + 2)
  rng.shuffle(edit numbers)
  players = lines_of(rows, numbers).join("")
  var boards = List.filled_by(rows.size, index => Int(index))
  rng.shuffle(edit boards)
  team = "{"013 Tårnet".pad_end(36)}{boards.map(index => numbers[index].zero_pad(4)).join(" ")}\n"
  expected = boards.filter(index => came(rows[index])).map(index => names[index])

  input = if is_first { team + players } else { players + team }
  scenarios.run(program.main, autostart: false, files: [("in.trf", input)], () => {
    run = run_command("clean in.trf --remove-no-shows")
    expect run.exit_code == if expected.is_empty() { 1 } else { 0 }
    lines = run.stdout.lines().map(line => line.words().list())
    members = lines.filter(words => words[0] == "013").flat_map(words => copy words[2..])
    name_of =
      Map.of(lines.filter(words => words[0] == "001"), words => (copy words[1], copy words[2]))
    expect members.map(number => name_of[number]) == expected
  })
}

test "a damaged report is refused, or cleaned into one that passes" (seed: u64, byte: u8?)
    with scenarios {
  var rng = random.new(seed)
  var input = concat(["013 {"Team".pad_end(32)}   1\n", lines_of(random_rows(edit rng)).join("")])
  position = rng.below(input.size)
  if byte is some(typed) { input[position] = typed } else { _ = input.remove(position) }

  scenarios.run(program.main, autostart: false, () => {
    scenarios.write_file("in.trf", input)
    verdict = run_command("check in.trf").exit_code
    cleaning = run_command("clean in.trf --remove-no-shows -o out.trf").exit_code
    expect verdict <= 2 and cleaning <= 2 and (verdict == 2) == (cleaning == 2)
    if cleaning == 0 {
      expect run_command("check out.trf").exit_code == 0
    } else {
      expect scenarios.read_file_bytes("out.trf") is none
    }
  })
}

// Takes the results off some games that have colors, from the round `first` on.
fn with_pairings(edit rng: random.Rng, take rows: Rows, first: Int) -> Rows {
  for round in first..rows[0].size {
    for white in 0..rows.size {
      cell = rows[white][round]
      if cell.color == 'w' and cell.opponent is some(black) and rng.below(2) == 0 {
        rows[white][round].result = ' '
        rows[black][round].result = ' '
      }
    }
  }

  rows
}

test "the standings after each round are the model's for an event that ended there" (
  seed: u64,
  is_swiss: Bool,
) with scenarios {
  var rng = random.new(seed)
  played = random_rows(edit rng)
  rows = with_pairings(edit rng, played, first: 1 + rng.below(played[0].size))
  numbers = List.filled_by(rows.size, index => 3 * index + 2)
  input = lines_of(rows, numbers, has_points: true).join("")

  var codes = "DE BH BH-C1 BH-M1 SB PS WIN WON BPG".words().list()
  rng.shuffle(edit codes)
  rules = "--system {if is_swiss { "swiss" } else { "round-robin" }} -t {codes.join(",")}"

  scenarios.run(program.main, autostart: false, () => {
    for round in 1..=rows[0].size {
      run = run_command("standings - --round {round} {rules}", input)
      so_far: Rows = rows.map(cells => copy cells[..round])
      if rows.all(cells => cells[round - 1..].all(cell => cell == blank_cell)) {
        expect run.exit_code == 2 and run.stdout == ""
      } else if so_far.any(cells => cells.any(is_pending)) {
        expect run.exit_code == 1 and run.stdout == ""
      } else {
        expect run.exit_code == 0 and run.stderr == ""
        expect_table(run.stdout, Sheet(so_far, is_swiss).keys(codes))
      }
    }
  })
}

fn is_pending(cell: Cell) -> Bool { cell.opponent is not none and cell.result == ' ' }
