import ./samples { tournament_of }

fn faults(lines: [Str]) -> List<(Int, Fault)> {
  find_conflicts(tournament_of(lines)).map(conflict => (Int(conflict.number), conflict.fault))
}

test "only these pairs of results are compatible" {
  mine = each(Outcome.all).symbol
  theirs = each(Outcome.all).symbol
  is_compatible = "10 == 01 WL DD LW +- -+ --".words().has("{mine}{theirs}")
  expected: List<(Int, Fault)> = if is_compatible {
    []
  } else {
    [(1, :results_clash), (2, :results_clash)]
  }

  expect faults(["0002 w {mine}", "0001 b {theirs}"]) == expected
}

test "a game needs opposite colors, and a forfeit may have none" {
  mine = each(Color.all).symbol
  theirs = each(Color.all).symbol
  colors = "{mine}{theirs}"
  expect faults(["0002 {mine} =", "0001 {theirs} ="]).is_empty() == (colors is "wb" | "bw")
  expect faults(["0002 {mine} +", "0001 {theirs} -"]).is_empty() == (colors is "wb" | "bw" | "--")
}

test "a bye or a forfeit needs no opponent, but a game does" {
  expect faults(["0000 - {each("FUHZ+- ".char_list())}"]) == []
  expect faults(["0000 - {each("1=0WDL".char_list())}"]) == [(1, :game_without_opponent)]
  expect faults(["0000 w H"]) == [(1, :color_without_opponent)]
}

test "an opponent has to be another player, who names this one back" {
  expect faults(["0001 w ="]) == [(1, :own_opponent)]
  expect faults(["0009 w 1"]) == [(1, :unknown_opponent)]
  expect faults(["0002 w 1", ""]) == [(1, :not_named_back)]
  expect faults(["0002 w 1", "0003 b 0", "0002 w 1"]) == [(1, :not_named_back)]
}

test "a late entry's game that's in the wrong round is a conflict in both rounds" {
  tournament = tournament_of(["0000 - H  0002 w 1", "0001 b 0"])
  expect find_conflicts(tournament) == [
    Conflict { round: 0, number: 2, fault: :not_named_back },
    Conflict { round: 1, number: 1, fault: :not_named_back },
  ]
  expect Agreed.of(tournament) is none
}
