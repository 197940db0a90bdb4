import ./samples { tournament_of }
import ./tiebreaks

fn standings_of(lines: [Str], codes: Str) -> Text {
  agreed = Agreed.of(tournament_of(lines)) else panic("the sample has no conflicts")
  chosen = tiebreaks.parse_list(codes) else panic("the codes are tiebreaks")
  format_standings(agreed.tournament, rank(agreed, chosen), chosen)
}

// Ann wins a game, Bob wins by forfeit, and Cy has a bye. Di loses as black, and leaves.
const with_unplayed_rounds: List<Str> = [
  "0004 w 1  0002 b -",
  "0000 - Z  0001 w +",
  "0000 - U",
  "0001 b 0",
]

test "players who are still tied share a rank, in start number order" {
  expect standings_of(with_unplayed_rounds, "none") == """
    Rank  No.  Name  Points
       1    1  Ann      1.0
       1    2  Bob      1.0
       1    3  Cy       1.0
       4    4  Di       0.0

    """
}

test "tiebreaks apply in order, and byes and forfeits aren't played games" {
  expect standings_of(with_unplayed_rounds, "bpg, WIN,PS,WON") == """
    Rank  No.  Name  Points  BPG  WIN   PS  WON
       1    1  Ann      1.0    0    1  2.0    1
       2    3  Cy       1.0    0    1  2.0    0
       3    2  Bob      1.0    0    1  1.0    0
       4    4  Di       0.0    1    0  0.0    0

    """
}

expect tiebreaks.parse_list("") is none
expect tiebreaks.parse_list("PS,luck") is none
