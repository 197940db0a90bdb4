// The tiebreaks, under FIDE's abbreviations. For each, a higher score is better.
import ./entries { HalfPoints, Number, points_text }
import ./tournament { Player, Tournament }

// What a score counts, so that it's always a whole number.
pub type Unit = rounds | half_points

pub fn Unit.text(self, score: Int) -> Text {
  match self {
    :rounds => "{score}"
    :half_points => points_text(score)
  }
}

pub table Tiebreak | code: Str | unit: Unit {
  progressive      | "PS"      | :half_points
  wins             | "WIN"     | :rounds
  games_won        | "WON"     | :rounds
  games_as_black   | "BPG"     | :rounds
}

// Reads a list such as "BH-C1,SB", or "none".
pub fn parse_list(text: Str) -> List<Tiebreak>? {
  var chosen = List<Tiebreak>()
  if text.equals_no_case_ascii("none") { return chosen }
  for word in text.split(',') {
    chosen.push(try Tiebreak.all.first_where(each => each.code.equals_no_case_ascii(word.trim())))
  }

  chosen
}

pub fn Tiebreak.score(self, tournament: Tournament, number: Number) -> Int {
  player = tournament.player(number)
  match self {
    :progressive => progressive_score(player, tournament.round_count())
    :wins => player.entries.count(entry => entry.outcome.half_points == 2)
    :games_won =>
      player.entries.count(entry => entry.is_played() and entry.outcome.half_points == 2)
    :games_as_black => player.entries.count(entry => entry.is_played() and entry.color == :black)
  }
}

// The sum of the player's running scores after each round.
fn progressive_score(player: Player, round_count: Size) -> HalfPoints {
  var running = 0, total = 0
  for round in 0..round_count {
    running += player.entry(round).outcome.half_points
    total += running
  }

  total
}
