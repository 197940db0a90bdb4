import random
import ./opposition { System }
import ./samples { tournament_of }
import ./sheets { Cell, Rows, blank_cell, random_rows, rounds_text }
import ./tiebreaks

fn standings_of(lines: [Str], codes: Str, system: System = :swiss) -> Text {
  agreed = Agreed.of(tournament_of(lines)) else panic("the sample has no conflicts")
  chosen = tiebreaks.parse_list(codes) else panic("the codes are tiebreaks")
  rank(agreed, Rules { system, tiebreaks: chosen }).text()
}

// Ann wins a game, Bob wins by forfeit, and Cy has a bye. Di loses as black, and leaves.
const with_unplayed_rounds: List<Str> = [
  "0004 w 1  0002 b -",
  "0000 - Z  0001 w +",
  "0000 - U",
  "0001 b 0",
]

test "players who are still tied share a rank, in start number order" {
  expect standings_of(with_unplayed_rounds, "none") == """
    Rank  No.  Name  Points
       1    1  Ann      1.0
       1    2  Bob      1.0
       1    3  Cy       1.0
       4    4  Di       0.0

    """
}

test "tiebreaks apply in order, and byes and forfeits aren't played games" {
  expect standings_of(with_unplayed_rounds, "bpg, WIN,PS,WON") == """
    Rank  No.  Name  Points  BPG  WIN   PS  WON
       1    1  Ann      1.0    0    1  2.0    1
       2    3  Cy       1.0    0    1  2.0    0
       3    2  Bob      1.0    0    1  1.0    0
       4    4  Di       0.0    1    0  0.0    0

    """
}

// As opponents, Ann counts 2.5, Bob 2, Cy 1.5 and Ed 1.5. Di has left, so her last two rounds count
// as draws, and she counts 1.
const swiss: List<Str> = [
  "0004 w 1  0002 b =  0003 w 1",
  "0005 b 1  0001 w =  0000 - H",
  "0000 - U  0005 w =  0001 b 0",
  "0001 b 0",
  "0002 w 0  0003 b =  0000 - U",
]

test "Buchholz and Sonneborn-Berger, worked out by hand" {
  expect standings_of(swiss, "BH,BH-C1,BH-M1,SB") == """
    Rank  No.  Name  Points   BH  BH-C1  BH-M1    SB
       1    1  Ann      2.5  4.5    3.5    1.5  3.50
       2    2  Bob      2.0  6.0    4.0    1.5  3.75
       3    3  Cy       1.5  5.5    4.0    1.5  2.25
       4    5  Ed       1.5  5.0    3.5    1.5  2.25
       5    4  Di       0.0  2.5    2.5    0.0  0.00

    """
}

test "in a round robin, a free round counts for nothing and a forfeit counts as a pairing" {
  lines: List<Str> = [
    "0000 - Z  0002 w -  0003 b =",
    "0003 w 0  0001 b +  0000 - Z",
    "0002 b 1  0000 - Z  0001 w =",
  ]
  expect standings_of(lines, "SB", :round_robin) == """
    Rank  No.  Name  Points    SB
       1    3  Cy       1.5  1.25
       2    2  Bob      1.0  0.50
       3    1  Ann      0.5  0.75

    """
}

test "direct encounter separates players only if all of them have met" {
  lines: List<Str> = [
    "0002 w 0  0003 b 1",
    "0001 b 1  0004 w 0",
    "0004 w 0  0001 w 0",
    "0003 b 1  0002 b 1",
  ]
  expect standings_of(lines, "DE").lines()[2..4]
    == ["   2    2  Bob      1.0  1.0", "   3    1  Ann      1.0  0.0"]
  expect standings_of(with_unplayed_rounds, "DE").lines()[1..4].all(line => line.ends_with("0.0"))
}

// Bob has met Ann and Cy, but those two haven't met.
test "for direct encounter, it isn't enough that each tied player has met one of the others" {
  lines: List<Str> = [
    "0002 w 1  0004 b 0",
    "0001 b 0  0003 w 1",
    "0005 w 1  0002 b 0",
    "0006 w 1  0001 w 1",
    "0003 b 0  0006 w =",
    "0004 b 0  0005 b =",
  ]
  expect standings_of(lines, "DE") == """
    Rank  No.  Name  Points   DE
       1    4  Di       2.0  0.0
       2    1  Ann      1.0  0.0
       2    2  Bob      1.0  0.0
       2    3  Cy       1.0  0.0
       5    5  Ed       0.5  0.5
       5    6  Flo      0.5  0.5

    """
}

test "a report with no rounds yet has standings" {
  expect standings_of([""], "BH-M1,DE").lines()[1] == "   1    1  Ann      0.0    0.0  0.0"
}

expect tiebreaks.parse_list("") is none
expect tiebreaks.parse_list("PS,luck") is none

test "Bob's bye for a round that hasn't been paired doesn't cost Flo the lead" {
  lines: List<Str> = [
    "0002 b =  0005 b =  0003 b 0",
    "0001 w =  0004 w 0  0006 b 0  0000 - Z",
    "0004 w =  0006 b =  0001 w 1",
    "0003 b =  0002 b 1  0005 w 0",
    "0006 w =  0001 w =  0004 b 1",
    "0005 b =  0003 w =  0002 w 1",
  ]
  expect standings_of(lines, "BH-C1,BH,SB").lines()[1..4] == [
    "   1    6  Flo      2.0    4.0  4.5  2.50",
    "   2    5  Ed       2.0    3.5  4.5  3.00",
    "   3    3  Cy       2.0    3.5  4.5  2.75",
  ]
}

// Each player's scores, by start number.
fn scores_of(rows: Rows, codes: Str, system: System) -> Map<Number, List<Int>> {
  lines = rows.map(cells => rounds_text(cells))
  chosen = tiebreaks.parse_list(codes) else panic("the codes are tiebreaks")
  tiebreaks.score_all(tournament_of(lines.map(line => line[..])), Rules {
    system,
    tiebreaks: chosen,
  })
}

// DE is left out, since a bye's points can change who's tied.
test "a bye for a later round changes nobody else's tiebreaks" (seed: u64, system: System) {
  var rng = random.new(seed)
  var rows = random_rows(edit rng)
  codes = "BH,BH-C1,BH-M1,SB,PS,WIN,WON,BPG"
  before = scores_of(rows, codes, system)

  away = rng.below(rows.size)
  rows[away].grow_by(rng.below(2), blank_cell)
  rows[away].push(Cell { ..blank_cell, result: each('Z', 'H', 'F', '-') })
  for number, scores in scores_of(rows, codes, system) {
    expect scores == before[number] or number == away + 1
  }
}

test "in a round robin with a free round, the cut still takes the weakest opponent" {
  lines: List<Str> = [
    "0000 - Z  0002 w 1  0003 b =",
    "0003 w =  0001 b 0  0000 - Z",
    "0002 b =  0000 - Z  0001 w =",
  ]
  expect standings_of(lines, "BH,BH-C1,BH-M1", :round_robin) == """
    Rank  No.  Name  Points   BH  BH-C1  BH-M1
       1    1  Ann      1.5  1.5    1.0    0.0
       2    3  Cy       1.0  2.0    1.5    0.0
       3    2  Bob      0.5  2.5    1.5    0.0

    """
}

// PS is left out, since it depends on when the points were scored.
test "a free round changes no round robin's tiebreaks" (seed: u64) {
  var rng = random.new(seed)
  rows = random_rows(edit rng)
  at = rng.below(rows[0].size)
  free = Cell { ..blank_cell, result: each(' ', 'Z', '-') }
  longer: Rows = rows.map(cells => copy cells[..at] + [free] + cells[at..])

  codes = "DE,BH,BH-C1,BH-M1,SB,WIN,WON,BPG"
  expect scores_of(longer, codes, :round_robin) == scores_of(rows, codes, :round_robin)
}
