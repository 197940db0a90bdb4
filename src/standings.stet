// Ranks the players by their points, and then by each chosen tiebreak in turn.
import unicode { Align }
import ./agreement { Agreed }
import ./entries { HalfPoints, Number, points_text }
import ./tiebreaks { Rules, Tiebreak }
import ./tournament { Tournament }

// `scores` has one for each tiebreak.
pub data Row { number: Number, points: HalfPoints, scores: List<Int> }

pub data Placing { rank: Int, row: Row }

fn Row.is_ahead_of(self, other: Row) -> Bool {
  @points > other.points or (@points == other.points and @scores > other.scores)
}

// Lists the players from first to last. Those who are still tied share a rank.
pub fn rank(agreed: Agreed, rules: Rules) -> List<Placing> {
  // Everyone is listed, with the points of their own line, and more points means a better rank.
  claim result.size == agreed.tournament.players.size
  claim every number, _ in agreed.tournament.players {
    any placing in result { placing.row.number == number }
  }

  claim every placing in result {
    placing.row.points == agreed.tournament.player(placing.row.number).points()
  }

  claim every a in result, b in result {
    if a.row.points > b.row.points { a.rank < b.rank }
  }

  scores = tiebreaks.score_all(agreed.tournament, rules)
  var rows = agreed.tournament.players.map((number, player) => {
    Row { number, points: player.points(), scores: scores[number] }
  })

  rows.sort_by(row => row.number)
  rows.sort_with((a, b) => a.is_ahead_of(b))
  assign_ranks(rows)
}

fn assign_ranks(rows: [Row]) -> List<Placing> {
  var placings = List<Placing>(), rank = 1
  for index, row in rows {
    if index > 0 and rows[index - 1].is_ahead_of(row) { rank = index + 1 }
    placings.push(Placing { rank, row })
  }

  placings
}

pub fn format_standings(tournament: Tournament, placings: [Placing], chosen: [Tiebreak]) -> Text {
  var titles: List<Text> = ["Rank", "No.", "Name", "Points"]
  for tiebreak in chosen { titles.push(tiebreak.code) }

  var lines: List<List<Text>> = [titles]
  for placing in placings {
    row = placing.row
    var cells: List<Text> = [
      "{placing.rank}",
      "{row.number}",
      tournament.player(row.number).name,
      points_text(row.points),
    ]
    for index, tiebreak in chosen { cells.push(tiebreak.unit.text(row.scores[index])) }
    lines.push(cells)
  }

  unicode.format_table(lines, titles.map(title => if title == "Name" {
    Align.left
  } else {
    :right
  }))
}
