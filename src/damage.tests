// Damages the layout of a random report, as an editor or a mail program might. The reader may
// refuse it, but if it doesn't, everyone's rounds have to be what they were.
import random
import ./entries { Entry, Number }
import ./reader
import ./samples { messages_for, names, player_line }
import ./sheets { random_rows, rounds_text, worth }

fn random_lines(edit rng: random.Rng) -> List<Text> {
  rows = random_rows(edit rng)
  numbers = List.filled_by(rows.size, index => index + 1)
  List.filled_by(rows.size, index => {
    points = rows[index].sum(cell => worth(cell.result)).to_fixed(1)
    player_line(numbers[index], names[index], rounds_text(rows[index], numbers), points)
  })
}

fn rounds_in(contents: [u8]) -> List<(Int, List<Entry>)> {
  reader.read_report(contents).tournament.players
    .map((number, player) => (Int(number), copy player.entries))
    .filter(((_, rounds)) => not rounds.is_empty())
}

// Tries the damage on each line in turn, in a UTF-8 file and in one that isn't.
fn expect_refused_or_unharmed(lines: [Text], damage: fn(Str) -> Text) {
  expected = rounds_in(lines.join(""))
  titles: List<List<u8>> = [copy "012 Open\n".bytes, concat(["012 Caf", [0xe9], "\n"])]
  for index, line in lines {
    damaged = lines[..index].join("") + damage(line) + lines[index + 1..].join("")
    for title in titles {
      found = rounds_in(concat([title, damaged])) catch _ { continue }
      expect found == expected
    }
  }
}

const strays = " \t>*.-x7O\u{1a}\u{a0}\u{200b}\u{feff}"

test "no round is lost to a slip at the start of a line" (seed: u64) {
  var rng = random.new(seed)
  lines = random_lines(edit rng)
  for stray in strays.char_list() {
    at = rng.below(3)
    expect_refused_or_unharmed(lines, line => "{line[..at]}{stray}{line[at..]}")
    expect_refused_or_unharmed(lines, line => "{line[..at]}{stray}{line[at + 1..]}")
    expect_refused_or_unharmed(lines, line => "{line[..at]}{line[at + 1..]}")
  }
}

test "no player is lost to a mistyped code, even one with no rounds yet" (
  seed: u64,
  number: Number,
) {
  var rng = random.new(seed)
  var lines = random_lines(edit rng)
  late_number = max(number, lines.size + 1)
  name = each("Egan", "Иванов", "李", "{"É".pad_start(33)}")
  line = player_line(late_number, name, "")
  position = rng.below(lines.size + 1)
  lines.insert(position, line)
  expect reader.read_report(lines.join("")).tournament.players.has(late_number)

  for at in 0..3 {
    for typed in strays.char_list() {
      lines[position] = "{line[..at]}{typed}{line[at + 1..]}"
      text = lines.join("")

      // A byte order mark that begins the file takes no column, so it moves the whole line.
      if text.starts_with("\u{feff}") { continue }
      messages = messages_for(text)
      expect messages.size == 1 and messages[0].starts_with("line {position + 1}, column 1: ")
    }
  }
}

// Breaks a line at its last space within `width`.
fn wrapped(line: Str, width: Int) -> Text {
  if line.size <= width { return line }
  (kept, _) = line[..width].cut_last(' ')
  "{kept}\n{line[kept.size..].trim_start()}"
}

test "no round is lost when a line is wrapped" (seed: u64) {
  var rng = random.new(seed)
  lines = random_lines(edit rng)
  for width in 70..140 by 3 {
    expect_refused_or_unharmed(lines, line => wrapped(line, width))
  }
}

// A name that's padded by bytes is short by one or two columns for each letter outside ASCII.
test "no round is moved when a name is padded too short or too long" (seed: u64) {
  var rng = random.new(seed)
  lines = random_lines(edit rng)
  for slip in 1..=28 {
    expect_refused_or_unharmed(lines, line => "{line[..19]}{line[19 + slip..]}")
    expect_refused_or_unharmed(lines, line => "{line[..19]}{" ".repeat(slip)}{line[19..]}")
  }
}
