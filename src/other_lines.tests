import ./samples { tournament_of }

const team = "013 Rook & Pawn 64                  "

// Player 2 of 3 is removed.
fn renumbered(text: Str) -> Text {
  lines = [OtherLine { line_number: 7, text }]
  renumber(lines, tournament_of(["", "", ""]), Map.of_pairs([(1, 1), (3, 2)]))[0].text
}

expect renumbered("{team}0003 0002    1 0000") == "{team}   2    1"
expect renumbered("013 {"x".repeat(32)}0003         1  ") == "013 {"x".repeat(32)}   2    1"
expect renumbered("013 {"x".repeat(30)}  3 1") == "013 {"x".repeat(30)}     2    1"
expect renumbered("013 Empty") == "013 Empty"
expect renumbered("{"013".pad_end(36)}3 1") == "{"013".pad_end(36)}   2    1"
expect renumbered("012 Open 3") == "012 Open 3"
expect renumbered("") == ""
expect renumbered("{team}   4") fails CantRenumber { line_number: 7, .. }
expect renumbered("{team}   x") fails CantRenumber { line_number: 7, .. }
expect renumbered("XXP 1 3") fails CantRenumber { line_number: 7, .. }

test "any line may stay if no number changes" {
  lines: List<OtherLine> = [OtherLine { line_number: 1, text: "XXP 1 2" }]
  expect renumber(lines, tournament_of(["", ""]), Map.of_pairs([(1, 1), (2, 2)])) == lines
}

test "a member who has slipped into the team's name doesn't keep their old number" {
  line = each(
    "013 Rooks    1    3",
    "013 Спартак{" ".repeat(32 - "Спартак".size)}   3    1",  // This was padded by bytes.
    "{team[..35]}0003 0001",
    "{team[..31]}   3    1",
  )
  expect renumbered(line) fails CantRenumber { line_number: 7, .. }
}

type TeamSize = Int where 1 <= it <= 4
type Member = Int where 2 <= it <= 9999

test "however a team is padded, it's refused or all of its members are renumbered" (
  members: [Member; 4],
  size: TeamSize,
) {
  name = each("013 Rooks", "013 Rooks 2", "013 Спартак 1935")
  (width, zeros) = each((4, 0), (4, 4), (0, 0))
  boards = members[..size]
  listed = boards.map(number => number.zero_pad(zeros).pad_start(width)).join(" ")
  player = copy tournament_of([""]).player(1)
  before = Tournament { players: Map.of(boards, number => (Number(number), copy player)) }
  numbers: NewNumbers = Map.of(boards, number => (Number(number), Number(number - 1)))
  for padding in 1..=40 {
    heading = name + " ".repeat(padding)
    line = OtherLine { line_number: 7, text: heading + listed }
    lines = renumber([line], before, numbers) catch _ {
      expect heading.char_count() != 36 or width != 4  // One that's laid out right is accepted.
      continue
    }

    expect lines[0].text.trim_prefix(name).words().map(word => copy word)
      == boards.map(number => "{number - 1}")
  }
}

test "however long its name, a team is refused or keeps its name and its members" (
  members: [Member; 4],
  in_name: Member,
) {
  ending = each("", "{in_name}", " {in_name}", " {in_name % 8 + 2}", " 0", " 2 {in_name}")
  boards = members[..each(0, 1, 4)]
  (space, zeros) = each(("", 0), ("", 4), (" ", 0), (" ", 4))
  listed = boards.map(number => number.zero_pad(zeros).pad_start(4)).join(" ")
  renumbered_boards = boards.map(number => "{number - 1}")

  // Any number in the name is also a player's.
  known: List<Int> = [2, in_name, in_name % 8 + 2] + boards.map(number => Int(number))
  player = copy tournament_of([""]).player(1)
  before = Tournament { players: Map.of(known, number => (Number(number), copy player)) }
  numbers: NewNumbers = Map.of(known, number => (Number(number), Number(number - 1)))
  for letters in 20..=40 {
    heading = "013 {"É".repeat(letters)}{ending}"
    text = heading + " ".repeat(max(36 - heading.char_count(), 0)) + space + listed

    // Such a line is also a sound team's, with a shorter name. README.md gives that limit.
    if heading.char_count() > 36 and ending != "" and has_members_in_columns(text) { continue }
    lines = renumber([OtherLine { line_number: 7, text }], before, numbers) catch _ {
      expect ending != "" or letters > 32 or space != ""  // One that's laid out right is accepted.
      continue
    }

    expect lines[0].text.strip_prefix(heading)?.words().map(word => copy word) == renumbered_boards
  }
}

fn has_members_in_columns(line: Str) -> Bool {
  line.char_list()[36..].chunks(5).all(place => {
    text = copy Text.from_chars(place).trim_suffix(" ")
    text.size == 4 and text.trim_start().parse_digits(10) is not none
  })
}
