// Runs `repair` on random faulty reports, and compares it with a plain model of README.md's steps.
// The model starts from the top after each change. Of the program, it only asks what `check`
// prints.
import random
import server/scenarios { run_command }
import ./correction
import ./findings
import ./main as program
import ./reader
import ./runs { numbers_in }
import ./samples { names }
import ./sheets { Cell, Rows, blank_cell, lines_of, random_rows, rounds_text }

// A player is an index into `rows`, and their start number is one more. The last number is
// nobody's.
type Model { rows: Rows, ruled: List<(Int, Int)> = [], listed: Text = "" }

const result_pairs = "10 01 == WL LW DD +- -+ --"

// The lines are in reverse order.
fn Model.text(self) -> Text { lines_of(@rows).reversed().join("") }

fn Model.check(self) -> Text { findings.check(reader.read_report(@text()).tournament).text }

fn Model.cell(self, player: Int, round: Int) -> Cell {
  @rows.get(player)?.get(round) else blank_cell
}

fn Model.names(self, player: Int, other: Int, round: Int) -> Bool {
  player != other and @cell(player, round).opponent == other
}

fn Model.named_count(self, player: Int, round: Int) -> Int {
  @rows.count(cells => cells[round].opponent == player)
}

fn Model.is_agreed(self, player: Int, round: Int) -> Bool {
  mine = @cell(player, round)
  other = mine.opponent else return false
  theirs = @cell(other, round)
  colors = "{mine.color}{theirs.color}"
  @names(other, player, round)
    and result_pairs.words().has("{mine.result}{theirs.result}")
    and (colors is "wb" | "bw" or (colors == "--" and mine.result is '+' | '-'))
}

fn Model.set(edit self, player: Int, round: Int, cell: Cell, step: Str) {
  [was, now] = [@rows[player][round], cell].map(shown => {
    if shown == blank_cell { "blank" } else { copy rounds_text([shown]).trim_end() }
  }) else panic("there are two")

  if was == now { return }
  @rows[player][round] = cell
  @listed.add("trfcheck: round {round + 1}, #{player + 1} {names[player]}: ")
  @listed.add("{was} becomes {now} ({step})\n")
}

fn length_of(cells: [Cell]) -> Int {
  (cells.find_last_where(cell => cell != blank_cell) else -1) + 1
}

fn Model.round_count(self) -> Int { @rows.map(cells => length_of(cells)).max() else 0 }

fn Model.move_line(edit self, player: Int, round_count: Int) {
  cells = copy @rows[player]
  taken = List.filled_by(length_of(cells), round => Int(round))
  first = taken.find_where(round => {
    cells[round].opponent is some(other) and not @names(other, player, round)
  }) else return

  moving = taken[first..]
  if Set.of(moving.filter_map(round => cells[round].opponent)).size < 2 { return }
  if moving.any(round => @is_agreed(player, round)) { return }

  var staying = copy cells
  for round in moving { staying[round] = blank_cell }
  distances = List.filled_by(2 * round_count, at => at - round_count).filter(distance => {
    moving.all(round => {
      (cells[round].opponent.map(other => @names(other, player, round + distance)) else true)
        and if 0 <= round + distance < round_count {
          staying[round + distance] == blank_cell
        } else {
          cells[round] == blank_cell
        }
    })
  })

  [distance] = distances else return
  for round in moving { staying[round + distance] = cells[round] }
  for round, cell in staying { @set(player, round, cell, "slipped") }
}

fn Model.fill_in(edit self, a: Int, round: Int) -> Bool {
  cell = @cell(a, round)
  b = cell.opponent else return false
  result = "1=0WDL+".char_list().find(cell.result) else return false
  if b >= @rows.size or @cell(b, round) != blank_cell { return false }
  if cell.result != '+' and cell.color == '-' { return false }
  if @rows[..a].all(cells => length_of(cells) <= round)
      and @rows[a + 1..].all(cells => length_of(cells) <= round) {
    return false
  }

  if @named_count(a, round) > 0 or @named_count(b, round) > 1 { return false }
  for other in 0..@rows[b].size {
    if @names(b, a, other) and not @is_agreed(b, other) { return false }
  }

  color = match cell.color {
    'w' => 'b'
    'b' => 'w'
    else => '-'
  }

  @set(b, round, Cell { opponent: a, color, result: "0=1LDW-".char_list()[result] }, "left off")
  true
}

// `repair` is a line such as "Repair: line 7, column 117: change the color of #5 to w".
fn Model.make(edit self, repair: Str, round: Int) -> Bool {
  words = repair.words().list()
  (field, player, value) = (words[7], numbers_in(words[9])[0] - 1, words[11])
  var cell = copy @rows[player][round]
  if @ruled.has((player, round)) or value == "0000" { return false }
  match field {
    "opponent" => cell.opponent = numbers_in(value)[0] - 1
    "color" => cell.color = value.char_list()[0]
    else => {
      if cell.result != ' ' { return false }
      cell.result = value.char_list()[0]
    }
  }

  @set(player, round, cell, "only repair")
  true
}

fn Model.settle_first(edit self) -> Bool {
  for paragraph in @check().split_text("\n\n") {
    blamed = paragraph.lines().filter(line => line.starts_with("Round ")).map(numbers_in)
    for found in blamed {
      if @fill_in(found[1] - 1, found[0] - 1) { return true }
    }

    if paragraph.lines().filter(line => line.contains(": change ")) is [repair]
        and @make(repair, blamed[0][0] - 1) {
      return true
    }
  }

  false
}

// Follows a random ruling, and returns it as it's typed.
fn Model.rule(edit self, edit rng: random.Rng, round: Int) -> Text? {
  (a, b) = (rng.below(@rows.size), rng.below(@rows.size))
  if @ruled.has((a, round)) or @ruled.has((b, round)) { return none }
  @ruled.extend([(a, round), (b, round)])
  if a == b {
    result = "FUHZ+-".char_list()[rng.below(6)]
    @set(a, round, Cell { ..blank_cell, result }, "ruling")
    return "{round + 1}:{a + 1}:{result}"
  }

  pair = result_pairs.words().list()[rng.below(9)].char_list()
  @set(a, round, Cell { opponent: b, color: 'w', result: pair[0] }, "ruling")
  @set(b, round, Cell { opponent: a, color: 'b', result: pair[1] }, "ruling")
  "{round + 1}:{a + 1}-{b + 1}:{pair[0]}/{pair[1]}"
}

// Most faults are in two rounds, so that they bear on each other.
fn faulty_rows(edit rng: random.Rng) -> Rows {
  var rows = random_rows(edit rng)
  (player_count, round_count) = (rows.size, rows[0].size)
  rounds = [rng.below(round_count), rng.below(round_count)]
  for _ in 0..1 + rng.below(1 + rng.below(12)) {
    edit cells = rows[rng.below(player_count)]
    round = rounds[rng.below(2)]
    match rng.below(12) {
      0 => cells.insert(round, blank_cell)
      1 => {
        _ = cells.remove(round)
        cells.push(blank_cell)
      }
      2 | 3 | 4 => cells[round] = blank_cell
      5 => cells[round].opponent = none
      6 | 7 | 8 => cells[round].opponent = rng.below(player_count + 1)
      9 => cells[round].color = "wb-".char_list()[rng.below(3)]
      10 => cells[round].result = ' '
      else => cells[round].result = "1=0WDL+-FUHZ".char_list()[rng.below(12)]
    }
  }

  width = rows.map(cells => cells.size).max() else 0
  for edit cells in rows { cells.grow_to(width, blank_cell) }
  rows
}

// Anyone may name anyone, and there are few kinds of entry, so many conflicts have rival repairs.
fn tangled_rows(edit rng: random.Rng) -> Rows {
  round_count = 1 + rng.below(2)
  List.filled_by(names.size, _ => List.filled_by(round_count, _ => {
    (color, result) = [('w', '1'), ('b', '0')][rng.below(2)]
    cell = Cell { opponent: rng.below(names.size + 1), color, result }
    match rng.below(12) {
      0 => blank_cell
      1 => Cell { ..cell, result: ' ' }
      else => cell
    }
  }))
}

fn expect_model_repair(take rows: Rows, edit rng: random.Rng) {
  var model = Model { rows }
  scenarios.write_file("in.trf", model.text())
  round_count = model.round_count()
  for player in 0..model.rows.size { model.move_line(player, round_count) }

  var typed = List<Text>()
  while round_count > 0 and rng.below(4) == 0 {
    round = rng.below(round_count)
    if model.rule(edit rng, round) is some(ruling) { typed.push(ruling) }
  }

  while model.settle_first() {}

  run = run_command("repair in.trf{if typed.is_empty() { "" } else { " --set {typed.join(",")}" }}")
  left = model.check()
  expect run
    == if left.starts_with("0 conflicts") {
      scenarios.CommandResult { stdout: model.text(), stderr: model.listed }
    } else {
      scenarios.CommandResult { exit_code: 1, stderr: model.listed + left }
    }
}

test "the changes, the copy and the conflicts that remain are the model's" (seed: u64)
    with scenarios {
  var rng = random.new(seed)
  scenarios.run(program.main, autostart: false, () => {
    for _ in 0..25 {
      expect_model_repair(faulty_rows(edit rng), edit rng)
      expect_model_repair(tangled_rows(edit rng), edit rng)
    }
  })
}

test "entries that stray past the event's end never give another player a round" (seed: u64) {
  var rng = random.new(seed)
  var model = Model { rows: random_rows(edit rng) }
  (player_count, round_count) = (model.rows.size, model.round_count())
  stray = rng.below(player_count)
  edit cells = model.rows[stray]
  cells.truncate(round_count)
  for _ in 0..1 + rng.below(3) {
    cells.push(Cell {
      opponent: rng.below(player_count),
      color: "wb-".char_list()[rng.below(3)],
      result: "1=0WDL+- ".char_list()[rng.below(9)],
    })
  }

  corrected = correction.correct(reader.read_report(model.text()).tournament, Map()).tournament
  for number, player in corrected.players {
    expect number == stray + 1 or player.entries.size <= round_count
  }
}
