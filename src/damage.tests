// Damages the layout of a random report, as an editor or a mail program might. Either the reader
// lists the damaged line, or everyone's rounds have to be what they were.
import random
import ./entries { Entries }
import ./reader
import ./samples { messages_for, player_line }
import ./sheets { Cell, lines_of, random_rows, total_text }

// In one spelling or another, most of these begin as some kind of line does.
const awkward_numbers = [1, 5, 12, 13, 62, 102, 112, 119, 120, 122, 132, 139, 627, 1001, 1220, 1329]

// Columns 10-79, with an identity number that ends as a player's code does.
const all_details = [
  "     Ann                                                              ",
  "m    Иванов, Иван                      1655                           ",
  "wWGM Hale, Ingrid W                    2001 NOR     1503001 1990      ",
  "F FM 李                                 2311 CHN     8603677 1990/11/30",
]

fn one_of(edit rng: random.Rng, choices: [Text]) -> Text { choices[rng.below(choices.size)] }

// Writes an entry in any of the ways that the reader accepts.
fn spelled(edit rng: random.Rng, cell: Cell, numbers: [Int]) -> Text {
  number = if cell.opponent is some(index) { numbers[index] } else { 0 }
  digits = one_of(edit rng, [number.zero_pad(4), number.zero_pad(3), "{number}"])
  opponent = one_of(edit rng, [digits.pad_start(4), digits.pad_end(4)])
  text = [
    if number == 0 { one_of(edit rng, [opponent, "    "]) } else { opponent },
    one_of(edit rng, ["{cell.color}", "{cell.color}".replace("-", " ")]),
    "{cell.result}",
  ].join(" ")
  one_of(edit rng, [text, text.lower_ascii(), text.upper_ascii()])
}

// Some lines are tidy, and the rest are spelled in any way. They have no line endings.
fn random_lines(edit rng: random.Rng, needs_points: Bool = false) -> List<Text> {
  rows = random_rows(edit rng)
  var numbers: List<Int> = copy awkward_numbers[..]
  rng.shuffle(edit numbers)
  tidy = lines_of(rows, numbers, has_points: true)
  List.filled_by(rows.size, index => {
    number = "{numbers[index]}".pad_start(4)
    details = all_details[rng.below(all_details.size)]
    points = if needs_points or rng.below(2) == 0 { total_text(rows[index]) } else { "" }
    rank = one_of(edit rng, ["", "{numbers[rng.below(numbers.size)]}"])
    rounds = rows[index].map(cell => "  {spelled(edit rng, cell, numbers)}").join("")
    line = "001 {number} {details} {points.pad_start(4)} {rank.pad_start(4)}{rounds}"
    copy one_of(edit rng, [tidy[index], line, line]).trim_end()
  })
}

fn rounds_in(contents: [u8]) -> List<(Int, Entries)> {
  reader.read_report(contents).tournament.players
    .map((number, player) => (Int(number), copy player.entries))
    .filter(((_, rounds)) => not rounds.is_empty())
}

// `damage` returns the ways to damage a line. Each is tried on every line in turn, in a UTF-8 file
// and in one that isn't, where a letter has to be a single byte.
fn expect_listed_or_unharmed(lines: [Text], damage: fn(Str) -> List<Text>) {
  expect_in_file("012 Open\n", lines, damage)
  narrow =
    lines.map(line => Text.from_chars(line.chars.map(c => if Int(c) < 128 { c } else { 'x' })))
  expect_in_file(concat(["012 Caf", [0xe9], "\n"]), narrow, damage)
}

fn expect_in_file(title: [u8], lines: [Text], damage: fn(Str) -> List<Text>) {
  expected = rounds_in(lines.join("\n"))
  for at, line in lines {
    for damaged in damage(line) {
      contents = concat([title, (lines[..at] + [damaged] + lines[at + 1..]).join("\n")])
      messages = messages_for(contents)
      if messages.is_empty() {
        expect rounds_in(contents) == expected
      } else {
        expect messages.all(
          message => blames(message, first: at + 2, last: at + 2 + damaged.count("\n"))
        )
      }
    }
  }
}

// A start number that's cut short may be a later player's, whose message then names this line.
fn blames(message: Str, first: Int, last: Int) -> Bool {
  [first, last].any(number => message.starts_with("line {number},"))
    or message.ends_with("is already used on line {first}")
}

const strays = " \t>*.-x7O\u{1a}\u{a0}\u{200b}\u{feff}"

test "no round is lost to a slip at the start of a line" (seed: u64) {
  var rng = random.new(seed)
  lines = random_lines(edit rng)

  // Outside UTF-8, a stray of several bytes can make the code longer than README.md's limit of four
  // characters. Then only tidy rounds give the line away, and another player keeps the report from
  // being empty if it has none.
  tidy = (lines_of(random_rows(edit rng), has_points: true) + [player_line(9, "Ivy", "")]).map(
    line => copy line.trim_end()
  )
  for stray in strays.char_list() {
    at = rng.below(3)
    expect_listed_or_unharmed(if stray.utf8_size() == 1 { lines } else { tidy }, line => [
      "{line[..at]}{stray}{line[at..]}",
      "{line[..at]}{stray}{line[at + 1..]}",
      "{line[..at]}{line[at + 1..]}",
    ])
  }
}

// A name that's padded by bytes is short by one or two columns for each letter outside ASCII. A
// line that slips by a whole round is only noticed by its points.
test "no round is moved when a name is padded too short or too long" (seed: u64) {
  var rng = random.new(seed)
  lines = random_lines(edit rng, needs_points: true)
  for slip in 1..=28 {
    expect_listed_or_unharmed(lines, line => {
      start = line.first_chars(19)
      [
        start + line[line.first_chars(19 + slip).size..],
        start + " ".repeat(slip) + line[start.size..],
      ]
    })
  }
}

// Breaks the line at every column, with and without the spaces that follow the break.
fn wrappings(line: Str) -> List<Text> {
  var wrapped = List<Text>()
  for width in 1..line.char_count() {
    head = line.first_chars(width)
    tail = line[head.size..]
    for piece in [tail, tail.trim_start()] {
      // This is how a team called B or W begins, and README.md gives it as a limit.
      if piece.starts_with("013 B") or piece.starts_with("013 W") { continue }
      wrapped.push_unique("{head}\n{piece}")
    }
  }

  wrapped
}

test "no round is lost when a line is wrapped, at any column" (seed: u64) {
  var rng = random.new(seed)
  expect_listed_or_unharmed(random_lines(edit rng), wrappings)
}

fn expect_kept_anywhere(lines: [Text], other: Str) {
  expected = rounds_in(lines.join("\n"))
  for at in 0..=lines.size {
    var with_other: List<Text> = copy lines
    with_other.insert(at, other)
    expect rounds_in(with_other.join("\n")) == expected
  }
}

const lookalikes = [
  "012 Junior Open 2027 - U12",
  "012 Open 2024 B 1",
  "012 2027 Club Championship",
  "012 2027 Fall Open 2001 2002 Main Group  B",
  "012Open",
  "022 1200 W 1st Street",
  "042 2001 12 31",
  "052 2027 - 1",
  "062    1",
  "072   0",
  "092 Swiss - 0",
  "112 -",
  "122",
  "122 5 + 0",
  "122 90 + 30",
  "122 40/90 +  30 -",
  "132{" ".repeat(88)}27/01/02  27/01/03",
  "132{" ".repeat(88)}27 01 01  27 01 02",
  "152 W",
  "XXC white1",
  "XXR 1",
  "XXZ 1001    2",
  "### 0000 - U",
  "### 001    8      Late, Lee",
  "         1         2         3         4         5         6         7         8         9         0",
]

test "a sound line is kept anywhere, though it looks a little like rounds" (seed: u64) {
  var rng = random.new(seed)
  lines = random_lines(edit rng)
  for other in lookalikes { expect_kept_anywhere(lines, other) }
}

test "a team is kept anywhere, whatever its name and members" (seed: u64) {
  var rng = random.new(seed)
  lines = random_lines(edit rng)
  for name in ["B", "W 1", "Rooks 2 B 1", "1860 Club Munich", "Agents 001", "U - H"] {
    zeros = 4 * rng.below(2)
    members = List.filled_by(rng.below(1 + rng.below(16)), _ => {
      [0, 1, 1, 2, 1001][rng.below(5)].zero_pad(zeros).pad_start(4)
    })

    expect_kept_anywhere(lines, "013 {name.pad_end(32)}{members.join(" ")}")
  }
}

// A late entry with no rounds is known by its name, and one with no name by its rounds.
fn late_lines(edit rng: random.Rng) -> List<Text> {
  start = "001 {one_of(edit rng, ["   8", "0008", "  88", "8001"])}"
  details = all_details[rng.below(all_details.size)]
  bye = spelled(edit rng, Cell { opponent: none, color: '-', result: 'H' }, [])
  [
    copy "{start} {details}".trim_end(),
    "{start} {details}{" ".repeat(12 + 10 * rng.below(3))}{bye}",
    "{start.pad_end(91)}{bye}",
  ]
}

fn expect_listed(lines: [Text], at: Int, damaged: Str) {
  var with_damaged: List<Text> = copy lines
  with_damaged.insert(at, damaged)
  messages = messages_for(with_damaged.join("\n"))
  expect messages.size == 1 and messages[0].starts_with("line {at + 1},")
}

test "a player's line is listed, whatever other line it's joined to" (seed: u64) {
  var rng = random.new(seed)
  lines = random_lines(edit rng)
  team = "013 Rooks".pad_end(36) + "0001 1001"
  for late in late_lines(edit rng) {
    for other in lookalikes.filter(line => not line.starts_with("###")) + [team] {
      expect_listed(lines, rng.below(lines.size + 1), other + " ".repeat(rng.below(3)) + late)
    }
  }
}

test "a player's line is listed if it's joined to another player's, of any length" (seed: u64) {
  var rng = random.new(seed)
  var lines = random_lines(edit rng)
  first = lines.swap_remove(0).pad_end(120)
  late = late_lines(edit rng)[rng.below(2)]
  for width in 8..120 {
    expect_listed(lines, rng.below(lines.size + 1), first.first_chars(width) + late)
  }
}

const wrong_codes =
  "012 013 022 032 042 052 062 072 082 092 102 112 122 132 XXR XXC XXS 002 01 1 0012"

test "a player's line is listed if any other code is typed for its own" (seed: u64) {
  var rng = random.new(seed)
  lines = random_lines(edit rng)
  for late in late_lines(edit rng) {
    for code in wrong_codes.words() {
      expect_listed(lines, rng.below(lines.size + 1), code + late[3..])
    }
  }
}

test "no player is lost to a mistyped code, even one with no rounds yet" (
  seed: u64,
  number: Number,
) {
  var rng = random.new(seed)
  var lines = lines_of(random_rows(edit rng), has_points: true)
  late_number = max(number, lines.size + 1)
  name = each("Egan", "Иванов", "李", "{"É".pad_start(33)}")
  line = player_line(late_number, name, "")
  position = rng.below(lines.size + 1)
  lines.insert(position, line)
  expect reader.read_report(lines.join("")).tournament.players.has(late_number)

  for at in 0..3 {
    for typed in strays.char_list() {
      lines[position] = "{line[..at]}{typed}{line[at + 1..]}"
      text = lines.join("")

      // A byte order mark that begins the file takes no column, so it moves the whole line.
      if text.starts_with("\u{feff}") { continue }
      messages = messages_for(text)
      expect messages.size == 1 and messages[0].starts_with("line {position + 1}, column 1: ")
    }
  }
}
