import ./reader
import ./samples { player_line, tournament_of }

fn first_line(lines: [Str]) -> Text { check(tournament_of(lines)).text.lines()[0] }

expect first_line(["0000 - 1"])
  == "Round 1: #1 Ann has the result of a played game, but no opponent"

expect first_line(["0000 b U"]) == "Round 1: #1 Ann has a color, but no opponent"
expect first_line(["0001 w ="]) == "Round 1: #1 Ann is their own opponent"
expect first_line(["0009 w ="]) == "Round 1: #1 Ann names #9, who isn't in the report"
expect first_line(["0002 w =", ""]) == "Round 1: #1 Ann names #2 Bob, who doesn't name them back"

expect first_line(["0002 w 1", "0001 w 0"])
  == "Round 1: #1 Ann and #2 Bob don't have opposite colors"

expect first_line(["0002 w 1", "0001 b -"])
  == "Round 1: #1 Ann and #2 Bob don't have compatible results"

test "a game that two players disagree about is one conflict" {
  expect check(tournament_of(["0002 w 1", "0001 w 1"])).text == """
    Round 1: #1 Ann and #2 Bob have neither opposite colors nor compatible results
      line 1  #1 Ann  0002 w 1
      line 2  #2 Bob  0001 w 1
      No change to a single field settles this.

    1 conflict and 0 wrong totals in 2 players and 1 round.

    """
}

test "a mistyped opponent is one conflict, with one repair" {
  expect check(tournament_of(["0002 w 1", "0003 b 0", "0000 - U"])).text == """
    Round 1: #1 Ann names #2 Bob, who doesn't name them back
    Round 1: #2 Bob names #3 Cy, who doesn't name them back
      line 1  #1 Ann  0002 w 1
      line 2  #2 Bob  0003 b 0
      line 3  #3 Cy   0000 - U
      Repair: line 2, column 92: change the opponent of #2 to 0001

    1 conflict and 0 wrong totals in 3 players and 1 round.

    """
}

test "conflicts with no repair stay apart" {
  text = check(tournament_of(["0008 w 1", "0009 b 0"])).text
  expect text.ends_with("\n2 conflicts and 0 wrong totals in 2 players and 1 round.\n")
}

test "the repair that fits the points column comes first" {
  text = player_line(1, "Ann", "0000 - H  0002 w 1", points: "1.5")
    + player_line(2, "Bob", "0000 - H  0001 b =", points: "0.5")
  expect check(reader.read_report(text).tournament).text.lines()[3..5] == [
    "  Repair: line 2, column 109: change the result of #2 to 0 (fits the points column)",
    "      or: line 1, column 109: change the result of #1 to =",
  ]
}

test "a wrong total is found, and a name can't control the terminal" {
  text = player_line(1, "Ann\u{1b}[2J", "0000 - H", points: "1.0")
  found = check(reader.read_report(text).tournament)
  expect not found.is_clean
  expect found.text == """
    line 1, column 81: #1 Ann\u{fffd}[2J has 1.0 points, but the results add up to 0.5

    0 conflicts and 1 wrong total in 1 player and 1 round.

    """
}
