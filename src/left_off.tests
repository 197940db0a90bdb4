import ./agreement { find_conflicts }
import ./samples { tournament_of }

// What #2 gets for #1's game in round 1. A `last` line follows the others.
fn other_side(lines: [Str], last: Str = "0000 - Z") -> Text? {
  tournament = tournament_of(lines + [last])
  mentions = Mentions.among(tournament, find_conflicts(tournament))
  (number, entry) = try find_other_side(tournament, 1, 0, mentions, longest_lines_first(tournament))
  expect number == 2
  entry.text()
}

test "a game or a forfeit win gets its other side" {
  (mine, theirs) = each(
    ("w 1", "b 0"),
    ("b =", "w ="),
    ("w 0", "b 1"),
    ("b W", "w L"),
    ("w D", "b D"),
    ("b L", "w W"),
    ("w +", "b -"),
    ("- +", "- -"),
  )
  expect other_side(["0002 {mine}", each("", "0000 -    0000 - H")]) == "0001 {theirs}"
}

test "only a game with a color, or a forfeit win, says enough to fill in its other side" {
  mine = each("- 1", "- D", "w -", "- -", "w H", "w U", "w F", "w Z", "w  ")
  expect other_side(["0002 {mine}", ""]) is none
  expect other_side(["0009 w 1", ""]) is none
}

test "only a blank is filled" {
  expect other_side(["0002 w 1", each("0000 - Z", "0000 b", "0000 - 0", "0001")]) is none
}

test "a game isn't filled in if a third line names either player" {
  expect other_side(["0002 w 1", "", "{each("0001", "0002")} b 0"]) is none
}

test "a game isn't filled in if the blank's line names the player in another round's conflict" {
  expect other_side(["0002 w 1  {each("", "0001 b 1", "0002 b 1")}", "          0001 w 1"]) is none

  // These are an agreed game, a conflict that's only on the player's line, and one with another.
  expect other_side(["0002 w 1  0002 b 1", "          0001 w 0"]) == "0001 b 0"
  expect other_side(["0002 w 1  0002 b 1", ""]) == "0001 b 0"
  expect other_side(["0002 w 1", "          0003 w 0", ""]) == "0001 b 0"
}

test "a game is only filled in if another line has an entry in that round or a later one" {
  game = each("0002 w 1", "0002 w 1  0000 - H")
  expect other_side([game, ""], last: each("", "0000 -")) is none
  expect other_side([game, ""], last: each("0000 - Z", "          0000 - H", "0009")) == "0001 b 0"
  expect other_side([game, "          0000 - Z"], last: "") == "0001 b 0"
}
