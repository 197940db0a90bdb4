import ./samples { tournament_of }

const team = "013 Rook & Pawn 64                  "

// Player 2 of 3 is removed.
fn renumbered(text: Str) -> Text {
  lines = [OtherLine { line_number: 7, text }]
  renumber(lines, tournament_of(["", "", ""]), Map.of_pairs([(1, 1), (3, 2)]))[0].text
}

expect renumbered("{team}0003 0002    1 0000") == "{team}   2    1"
expect renumbered("013 Empty") == "013 Empty"
expect renumbered("{"013".pad_end(36)}3 1") == "{"013".pad_end(36)}   2    1"
expect renumbered("012 Open 3") == "012 Open 3"
expect renumbered("") == ""
expect renumbered("{team}   4") fails CantRenumber { line_number: 7, .. }
expect renumbered("{team}   x") fails CantRenumber { line_number: 7, .. }
expect renumbered("XXP 1 3") fails CantRenumber { line_number: 7, .. }

test "any line may stay if no number changes" {
  lines: List<OtherLine> = [OtherLine { line_number: 1, text: "XXP 1 2" }]
  expect renumber(lines, tournament_of(["", ""]), Map.of_pairs([(1, 1), (2, 2)])) == lines
}

test "a member who has slipped into the team's name doesn't keep their old number" {
  line = each(
    "013 Rooks    1    3",
    "013 Спартак{" ".repeat(32 - "Спартак".size)}   3    1",  // This was padded by bytes.
    "{team[..35]}0003 0001",
    "{team[..31]}   3    1",
  )
  expect renumbered(line) fails CantRenumber { line_number: 7, .. }
}

type TeamSize = Int where 1 <= it <= 4
type Member = Int where 2 <= it <= 9999

test "however a team is padded, it's refused or all of its members are renumbered" (
  members: [Member; 4],
  size: TeamSize,
) {
  name = each("013 Rooks", "013 Rooks 2", "013 Спартак 1935")
  (width, zeros) = each((4, 0), (4, 4), (0, 0))
  boards = members[..size]
  listed = boards.map(number => number.zero_pad(zeros).pad_start(width)).join(" ")
  player = copy tournament_of([""]).player(1)
  before = Tournament { players: Map.of(boards, number => (Number(number), copy player)) }
  numbers: NewNumbers = Map.of(boards, number => (Number(number), Number(number - 1)))
  for padding in 1..=40 {
    heading = name + " ".repeat(padding)
    line = OtherLine { line_number: 7, text: heading + listed }
    lines = renumber([line], before, numbers) catch _ {
      expect heading.char_count() != 36 or width != 4  // One that's laid out right is accepted.
      continue
    }

    expect lines[0].text.trim_prefix(name).words().map(word => copy word)
      == boards.map(number => "{number - 1}")
  }
}
