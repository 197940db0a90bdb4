import ./correction
import ./samples { tournament_of }

fn changes(lines: [Str], lists: [Text] = []) -> List<Text> {
  var draft = Draft(tournament_of(lines))
  settle_conflicts(edit draft, rulings.parse_lists(lists, draft.tournament))
  draft.amendments.map(change => "{change.round + 1} #{change.number} {change.now.text()}")
}

test "a conflict's only repair is made" {
  expect changes(["{each("0000", "0001", "0020")} w 1", "0001 b 0"]) == ["1 #1 0002 w 1"]
  expect changes(["0002 w 1", "0001 - 0"]) == ["1 #2 0001 b 0"]
  expect changes(["0002 w 1", "0001 b"]) == ["1 #2 0001 b 0"]
  expect changes(["0000 w H"]) == ["1 #1 0000 - H"]
}

test "a choice of repairs is left to the director, even if the steps allow just one" {
  expect changes(["0002 w 1", "0001 w 0"]) == []
  expect changes(["0002 w -", "0001 b"]) == []
  expect changes(["0002 - +", "0000 - -"]) == []
}

test "an opponent is never dropped, and a result is never replaced" {
  expect changes(["0009 - +"]) == []
  expect changes(["0002 w 1", "0001 b {each("HZUF".char_list())}"]) == []
}

test "an entry that was ruled is left alone" {
  lines: List<Str> = ["0002 - +", "0000 - -", "0001 b 0"]
  expect changes(lines) == ["1 #2 0001 - -"]
  expect changes(lines, ["1:2:-"]) == []
}

test "the first conflict is settled first, though that takes a later one's repair away" {
  expect changes(["0003 w 1", "0003 w 1", "0000 b 0"]) == ["1 #3 0001 b 0"]
}

test "of two lines that fit, the lower start number gets the game, unless a ruling says otherwise" {
  var tournament = tournament_of(["0003 w 1", "0003 w 1", "0000 b 0"])
  tournament.players = Map.of(tournament.players.keys().reversed(), n => (n, tournament.players[n]))
  expect correction.correct(tournament, Map()).tournament.opponent(3, 0) == 1

  ruled = rulings.parse_lists(["1:2-3:1/0"], tournament)
  expect correction.correct(tournament, ruled).tournament.opponent(3, 0) == 2
}

test "a game is filled in once a third line no longer names either player" {
  expect changes(["0002 w 1", "", "{each("0001", "0002")} w =", "0003 b ="])
    == ["1 #3 0004 w =", "1 #2 0001 b 0"]
}

test "a game is filled in once a later round's conflict is settled, ahead of the rest" {
  (first, second, third, repair) = each(
    ("0002 b 1", "0001 w  ", "0000 - Z", "2 #2 0001 w 0"),
    ("0002 b  ", "0001 w 0", "0000 - Z", "2 #1 0002 b 1"),
    ("0000 b 1", "0001 w 0", "0000 - Z", "2 #1 0002 b 1"),
    ("0000 - Z", "0001 w 0", "0002 b 1", "2 #2 0003 w 0"),
  )
  expect changes(["0002 w 1  {first}", "          {second}", "          {third}  0000 w H"])
    == [repair, "1 #2 0001 b 0", "3 #3 0000 - H"]
}

test "a conflict is tried again once one of its two repairs is gone" {
  // #1 could have played #3 or #4. It can't have been #3, whom #2 names.
  expect changes(["0000 w 1", "0003 w 1", "0001 b 0", "0001 b 0"])
    == ["1 #3 0002 b 0", "1 #1 0004 w 1"]

  // This time it names #3, and #5 names it. Its repair is made before #4's conflict is reached.
  expect changes(["0003 w 1", "0003 w 1", "0000 b 0", "0000 w H", "0001 b 0"])
    == ["1 #3 0002 b 0", "1 #1 0005 w 1", "1 #4 0000 - H"]
}

test "whether another line reaches a round goes by the changes so far" {
  expect changes(["0000 w", "0003 w 1", ""]) == ["1 #1 0000 -  "]

  tournament = tournament_of(["0002 w 1", "", ""])
  ruled = rulings.parse_lists(["1:3:H"], tournament)
  expect correction.correct(tournament, ruled).tournament.opponent(2, 0) == 1
}
