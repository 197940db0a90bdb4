// Ranks the players by their points, and then by each chosen tiebreak in turn.
import unicode { Align }
import ./agreement { Agreed, agrees }
import ./entries { HalfPoints, Number, points_text }
import ./tiebreaks { Rules, are_scores_of }
import ./tournament { Tournament }

// `scores` has one for each tiebreak.
pub data Row { number: Number, points: HalfPoints, scores: List<Int> }

pub data Placing { rank: Int, row: Row }

// The rule, as the claims state it: points decide, and then the first tiebreak that differs.
spec fn beats(a: Row, b: Row) -> Bool {
  a.points > b.points
    or (a.points == b.points and any i in 0..min(a.scores.size, b.scores.size) {
      a.scores[i] > b.scores[i] and every earlier in 0..i { a.scores[earlier] == b.scores[earlier] }
    })
}

spec fn are_level(a: Row, b: Row) -> Bool { a.points == b.points and a.scores == b.scores }

fn Row.is_ahead_of(self, other: Row) -> Bool {
  claim if @scores.size == other.scores.size { result == beats(self, other) }

  @points > other.points or (@points == other.points and @scores > other.scores)
}

// The players of a tournament that agrees, from first to last. Those who are still tied share a
// rank. Only one of these can be printed, or written as a clean report.
pub type Standings {
  pub readonly tournament: Tournament,
  pub readonly rules: Rules,
  pub readonly placings: List<Placing>,
}
  claim agrees(@tournament)

  // Everyone is listed once, with their own line's scores.
  claim @placings.size == @tournament.players.size
  claim every number, _ in @tournament.players {
    any placing in @placings { placing.row.number == number }
  }

  claim every placing in @placings { is_own_row(@tournament, @rules, placing.row) }

  claim ranks_follow_points(@placings)
  claim ranks_follow_tiebreaks(@placings)
  claim ranks_are_positions(@placings)

pub fn rank(take agreed: Agreed, rules: Rules) -> Standings {
  claim identical(result.tournament, old agreed.tournament) and result.rules == rules

  var rows = score_rows(agreed.tournament, rules)
  sort_rows(edit rows)
  Standings { tournament: agreed.tournament, rules, placings: assign_ranks(rows) }
}

fn score_rows(tournament: Tournament, rules: Rules) -> List<Row> {
  claim result.size == tournament.players.size
  claim every number, _ in tournament.players {
    any row in result { row.number == number }
  }

  claim every row in result { is_own_row(tournament, rules, row) }

  scores = tiebreaks.score_all(tournament, rules)
  tournament.players.map((number, player) => Row {
    number,
    points: player.points(),
    scores: scores[number],
  })
}

spec fn is_own_row(tournament: Tournament, rules: Rules, row: Row) -> Bool {
  tournament.players.get(row.number) is some(player)
    and row.points == player.points()
    and are_scores_of(player, rules.tiebreaks, row.scores)
}

spec fn are_comparable(rows: [Row]) -> Bool {
  every a in rows, b in rows { a.scores.size == b.scores.size }
}

spec fn are_in_order(rows: [Row]) -> Bool {
  every i in 0..rows.size, j in i..rows.size { not beats(rows[j], rows[i]) }
}

fn sort_rows(edit rows: List<Row>) {
  proved require are_comparable(rows)
  claim is_permutation(rows, old rows)
  claim are_in_order(rows)

  // Sorts are stable, so those who are level stay in start number order.
  rows.sort_by(row => row.number)
  prove every a in rows, b in rows, c in rows {
    not (beats(a, b) and beats(b, a)) and if beats(a, c) { beats(a, b) or beats(b, c) }
  } by {
    beating_is_an_order(a, b, c)
  }

  rows.sort_with((a, b) => a.is_ahead_of(b))
}

proof fn beating_is_an_order(a: Row, b: Row, c: Row) {
  require a.scores.size == b.scores.size == c.scores.size
  claim not (beats(a, b) and beats(b, a))
  claim if beats(a, c) { beats(a, b) or beats(b, c) }
}

fn assign_ranks(rows: [Row]) -> List<Placing> {
  proved require are_comparable(rows) and are_in_order(rows)
  claim result.size == rows.size
  claim every i in 0..rows.size { result[i].row == rows[i] }
  claim ranks_follow_points(result)
  claim ranks_follow_tiebreaks(result)
  claim ranks_are_positions(result)

  var placings = List<Placing>(), rank = 1
  for index, row in rows {
    invariant placings.size == index and 1 <= rank <= max(index, 1)
    invariant every i in 0..index { placings[i].row == rows[i] and placings[i].rank <= rank }
    invariant if index > 0 { placings[index - 1].rank == rank }
    invariant every i in 0..index, j in i..index {
      if are_level(rows[i], rows[j]) {
        placings[i].rank == placings[j].rank
      } else {
        placings[i].rank < placings[j].rank
      }
    }

    if index > 0 and rows[index - 1].is_ahead_of(row) { rank = index + 1 }
    placings.push(Placing { rank, row })
  }

  placings
}

// Only those who are level on points and on every tiebreak share a rank.
spec fn ranks_follow_tiebreaks(placings: [Placing]) -> Bool {
  every a in placings, b in placings {
    (a.rank < b.rank) == beats(a.row, b.row) and (a.rank == b.rank) == are_level(a.row, b.row)
  }
}

// A rank is the player's position in the list, unless it's shared with the player above.
spec fn ranks_are_positions(placings: [Placing]) -> Bool {
  every i, placing in placings {
    placing.rank == i + 1 or (i > 0 and placing.rank == placings[i - 1].rank)
  }
}

spec fn ranks_follow_points(placings: [Placing]) -> Bool {
  every a in placings, b in placings {
    if a.row.points > b.row.points { a.rank < b.rank }
  }
}

pub fn Standings.text(self) -> Text {
  chosen = @rules.tiebreaks
  var titles: List<Text> = ["Rank", "No.", "Name", "Points"]
  for tiebreak in chosen { titles.push(tiebreak.code) }

  var lines: List<List<Text>> = [titles]
  for placing in @placings {
    row = placing.row
    var cells: List<Text> = [
      "{placing.rank}",
      "{row.number}",
      @tournament.player(row.number).name,
      points_text(row.points),
    ]
    for index, tiebreak in chosen { cells.push(tiebreak.unit.text(row.scores[index])) }
    lines.push(cells)
  }

  unicode.format_table(lines, titles.map(title => if title == "Name" {
    Align.left
  } else {
    :right
  }))
}
