import ./entries { Color, Outcome }
import ./samples { tournament_of }

fn cut(lines: [Str], round_count: Size) -> Tournament? {
  first_rounds(tournament_of(lines), round_count)?.tournament
}

test "later games and byes are cut off, and a player who joined later stays" {
  lines: List<Str> = ["0002 w 1  0003 b =  0000 - H", "0001 b 0  0000 - U", "          0001 w ="]
  expect cut(lines, 1) == tournament_of(["0002 w 1", "0001 b 0", ""])
  expect cut(lines, 2) == tournament_of(["0002 w 1  0003 b =", lines[1], lines[2]])
  expect cut(lines, 3) == tournament_of(lines)
}

test "a pairing is only a conflict up to the last round that's kept" {
  lines: List<Str> = ["0000 - H  0002 w    0000 - Z", "          0001 b", "          0000 - U"]
  expect cut(lines, 1) == tournament_of(["0000 - H", "", ""])
  expect cut(lines, each(2, 3)) is none
}

test "a later round's two entries have to agree, or be a pairing" {
  colors = [each(Color.all).symbol, each(Color.all).symbol]
  results = [each(Outcome.all).symbol, each(Outcome.all).symbol]
  lines: List<Text> = [
    "0000 - H  0002 {colors[0]} {results[0]}",
    "0000 - H  0001 {colors[1]} {results[1]}",
  ]
  is_paired = "{colors[0]}{colors[1]}{results[0]}{results[1]}" is "wb  " | "bw  "
  tournament = tournament_of([lines[0], lines[1]])
  expect (first_rounds(tournament, 1) is not none)
    == (is_paired or Agreed.of(tournament) is not none)
}

test "a later entry isn't a pairing unless its opponent names it back" {
  stray = each("0000 w", "0001 w", "0002 w", "0004 w", "0009 w", "0002 w 1")
  expect cut(["0000 - H  {stray}", "          0003 b", "          0002 w", ""], 1) is none
}
