// Ranks the players by their points, and then by each chosen tiebreak in turn.
import unicode { Align }
import ./agreement { Agreed }
import ./entries { HalfPoints, Number, points_text }
import ./tiebreaks { Rules, Tiebreak, are_scores_of }
import ./tournament { Tournament }

// `scores` has one for each tiebreak.
pub data Row { number: Number, points: HalfPoints, scores: List<Int> }

pub data Placing { rank: Int, row: Row }

fn Row.is_ahead_of(self, other: Row) -> Bool {
  @points > other.points or (@points == other.points and @scores > other.scores)
}

// Lists the players from first to last. Those who are still tied share a rank.
pub fn rank(agreed: Agreed, rules: Rules) -> List<Placing> {
  // Everyone is listed, with their own line's scores, and more points means a better rank.
  claim result.size == agreed.tournament.players.size
  claim every number, _ in agreed.tournament.players {
    any placing in result { placing.row.number == number }
  }

  claim every placing in result { is_own_row(agreed.tournament, rules, placing.row) }
  claim ranks_follow_points(result)

  var rows = score_rows(agreed.tournament, rules)
  sort_rows(edit rows)
  assign_ranks(rows)
}

fn score_rows(tournament: Tournament, rules: Rules) -> List<Row> {
  claim result.size == tournament.players.size
  claim every number, _ in tournament.players {
    any row in result { row.number == number }
  }

  claim every row in result { is_own_row(tournament, rules, row) }

  scores = tiebreaks.score_all(tournament, rules)
  tournament.players.map((number, player) => Row {
    number,
    points: player.points(),
    scores: scores[number],
  })
}

spec fn is_own_row(tournament: Tournament, rules: Rules, row: Row) -> Bool {
  tournament.players.get(row.number) is some(player)
    and row.points == player.points()
    and are_scores_of(player, rules.tiebreaks, row.scores)
}

fn sort_rows(edit rows: List<Row>) {
  claim is_permutation(rows, old rows)
  claim every i in 0..rows.size, j in i..rows.size { rows[i].points >= rows[j].points }

  // Sorts are stable, so the last one decides first.
  rows.sort_by(row => row.number)
  rows.sort_with((a, b) => a.scores > b.scores)
  rows.sort_with((a, b) => a.points > b.points)
}

// `rows` are in order, from first to last.
fn assign_ranks(rows: [Row]) -> List<Placing> {
  proved require every i in 0..rows.size, j in i..rows.size { rows[i].points >= rows[j].points }
  claim result.size == rows.size
  claim every i in 0..rows.size { result[i].row == rows[i] }
  claim ranks_follow_points(result)

  var placings = List<Placing>(), rank = 1
  for index, row in rows {
    invariant placings.size == index and rank <= max(index, 1)
    invariant every i in 0..index { placings[i].row == rows[i] and placings[i].rank <= rank }

    if index > 0 and rows[index - 1].is_ahead_of(row) { rank = index + 1 }
    placings.push(Placing { rank, row })
  }

  placings
}

spec fn ranks_follow_points(placings: [Placing]) -> Bool {
  every a in placings, b in placings {
    if a.row.points > b.row.points { a.rank < b.rank }
  }
}

pub fn format_standings(tournament: Tournament, placings: [Placing], chosen: [Tiebreak]) -> Text {
  var titles: List<Text> = ["Rank", "No.", "Name", "Points"]
  for tiebreak in chosen { titles.push(tiebreak.code) }

  var lines: List<List<Text>> = [titles]
  for placing in placings {
    row = placing.row
    var cells: List<Text> = [
      "{placing.rank}",
      "{row.number}",
      tournament.player(row.number).name,
      points_text(row.points),
    ]
    for index, tiebreak in chosen { cells.push(tiebreak.unit.text(row.scores[index])) }
    lines.push(cells)
  }

  unicode.format_table(lines, titles.map(title => if title == "Name" {
    Align.left
  } else {
    :right
  }))
}
