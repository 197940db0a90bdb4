import ./samples { tournament_of }

// Expects that the first line ends up with these rounds, and that the others stay as they are.
fn expect_first_line(lines: [Str], rounds: Str) {
  var draft = Draft(tournament_of(lines)), expected = copy lines
  move_slipped_lines(edit draft)
  expected[0] = rounds
  expect draft.tournament == tournament_of(expected)
}

fn expect_no_move(lines: [Str]) { expect_first_line(lines, lines[0]) }

// These two met #1 in rounds 2 and 3 of 5.
const second = "0000 - Z  0001 b 0"
const third = "0000 - Z  0000 - Z  0001 w =  0000 - Z  0000 - Z"

test "a line is moved earlier or later, by any number of rounds" {
  slipped = " ".repeat(each(0, 20, 30, 50)) + "0002 w 1  0003 b ="
  expect_first_line([slipped, second, third], "          0002 w 1  0003 b =")
}

test "byes before the first stray game stay, and later ones move with it" {
  expect_first_line(
    ["0000 - H            0002 w 1  0003 b =            0000 - U", second, third],
    "0000 - H  0002 w 1  0003 b =            0000 - U",
  )
}

test "only the opponents have to fit for a line to move" {
  expect_first_line(["0002 b H  0003 - 1", second, third], "          0002 b H  0003 - 1")
}

test "one opponent isn't enough to move a line, even if they met twice" {
  expect_no_move(["0002 w 1  0000 - H", second, third])
  expect_no_move(["0002 w 1  0002 b 1", "{second}  0001 w 0", third.replace("0001", "0002")])
}

test "a line only moves if every opponent is another player, who names it back" {
  expect_no_move(["0002 w 1  0003 b =  {each("0001", "0002", "0009")} w 1", second, third])
}

test "an agreed game holds the line in place, but one that clashes doesn't" {
  line = "0002 w 1  0003 b =  0004 w +"
  expect_no_move([line, second, third, "{" ".repeat(20)}0001 b -  0001 b -"])
  expect_first_line([line, second, third, "{" ".repeat(20)}0001 b +  0001 b -"], "          {line}")
}

test "a move overwrites only blanks, though it may pass an entry" {
  stays = each("0000 - Z", "0000 w  ", "0000 - -")
  expect_no_move(["          {stays}  0002 w 1  0003 b =", second, third])
  expect_first_line(
    ["{" ".repeat(30)}{stays}  0002 w 1  0003 b =", second, third],
    "          0002 w 1  0003 b =  {stays}",
  )
}

test "only blanks may leave the report's rounds" {
  expect_no_move(["0002 w 1  0003 b =                      0000 - Z", second, third])
  expect_first_line(
    ["0002 w 1  0003 b =                      0000 -", second, third],
    "          0002 w 1  0003 b =",
  )
}

// In a double round robin, #1 meets these two in rounds 1 and 2, and again in 3 and 4.
const twice: [Str; 2] = ["0001 b 0  0000 - Z  0001 w 0", "0000 - Z  0001 w =  0000 - Z  0001 b ="]

test "a line that could move to two places stays" {
  expect_no_move(["          0002 w 1  0003 b =", twice[0], twice[1]])
}

test "a line moves if one of the two places where it would fit is taken" {
  expect_first_line(
    ["0002 w 1  0003 b =            0002 b 1  0003 w =", twice[0], twice[1]],
    "0002 w 1  0003 b =  0002 b 1  0003 w =",
  )
}

test "lines move by start number, and each sees the moves before it" {
  // #1 moves to meet #2 and #3. Then #2 has an agreed game, and stays, though it could have moved.
  var tournament = tournament_of([
    "0002 w 1  0003 b =",
    "          0001 b 0  0004 w 1",
    third,
    "          0002 b 0",
  ])
  tournament.players = Map.of(tournament.players.keys().reversed(), n => (n, tournament.players[n]))
  var draft = Draft(tournament)
  move_slipped_lines(edit draft)
  expect draft.describe() == [
    "round 1, #1 Ann: 0002 w 1 becomes blank (slipped)",
    "round 2, #1 Ann: 0003 b = becomes 0002 w 1 (slipped)",
    "round 3, #1 Ann: blank becomes 0003 b = (slipped)",
  ]
}
