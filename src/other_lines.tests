import ./samples { tournament_of }

const team = "013 Rook & Pawn 64                  "

// Player 2 of 3 is removed.
fn renumbered(text: Str) -> Text {
  lines = [OtherLine { line_number: 7, text }]
  renumber(lines, tournament_of(["", "", ""]), Map.of_pairs([(1, 1), (3, 2)]))[0].text
}

expect renumbered("{team}0003 0002    1 0000") == "{team}   2    1"
expect renumbered("013 Empty") == "013 Empty"
expect renumbered("012 Open 3") == "012 Open 3"
expect renumbered("") == ""
expect renumbered("{team}   4") fails CantRenumber { line_number: 7, .. }
expect renumbered("{team}   x") fails CantRenumber { line_number: 7, .. }
expect renumbered("XXP 1 3") fails CantRenumber { line_number: 7, .. }

test "any line may stay if no number changes" {
  lines: List<OtherLine> = [OtherLine { line_number: 1, text: "XXP 1 2" }]
  expect renumber(lines, tournament_of(["", ""]), Map.of_pairs([(1, 1), (2, 2)])) == lines
}

test "a member who has slipped into the team's name doesn't keep their old number" {
  line = each(
    "013 Rooks    1    3",
    "013 Спартак{" ".repeat(32 - "Спартак".size)}   3    1",  // This was padded by bytes.
    "{team[..35]}0003 0001",
    "{team[..31]}   3    1",
  )
  expect renumbered(line) fails CantRenumber { line_number: 7, .. }
}
