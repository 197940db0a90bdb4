// The tiebreaks, under FIDE's abbreviations. For each, a higher score is better.
import ./entries { HalfPoints, Number, points_text }
import ./opposition { Opposition, System }
import ./tournament { Player, Tournament }

// What a score counts, so that it's always a whole number.
pub type Unit = rounds | half_points | quarter_points

pub fn Unit.text(self, score: Int) -> Text {
  match self {
    :rounds => "{score}"
    :half_points => points_text(score)
    :quarter_points => "{score / 4}.{(score % 4 * 25).zero_pad(2)}"
  }
}

pub table Tiebreak | code: Str | unit: Unit {
  direct_encounter | "DE"      | :half_points
  buchholz         | "BH"      | :half_points
  buchholz_cut_1   | "BH-C1"   | :half_points
  buchholz_median  | "BH-M1"   | :half_points
  sonneborn_berger | "SB"      | :quarter_points
  progressive      | "PS"      | :half_points
  wins             | "WIN"     | :rounds
  games_won        | "WON"     | :rounds
  games_as_black   | "BPG"     | :rounds
}

// Reads a list such as "BH-C1,SB", or "none".
pub fn parse_list(text: Str) -> List<Tiebreak>? {
  var chosen = List<Tiebreak>()
  if text.equals_no_case_ascii("none") { return chosen }
  for word in text.split(',') {
    chosen.push(try Tiebreak.all.first_where(each => each.code.equals_no_case_ascii(word.trim())))
  }

  chosen
}

pub fn usual_for(system: System) -> List<Tiebreak> {
  match system {
    :swiss => [:buchholz_cut_1, :buchholz, :sonneborn_berger]
    :round_robin => [:direct_encounter, :wins, :sonneborn_berger]
  }
}

pub data Rules { system: System, tiebreaks: List<Tiebreak> }

// Returns each player's score on each tiebreak.
pub fn score_all(tournament: Tournament, rules: Rules) -> Map<Number, List<Int>> {
  opposition = Opposition.of(tournament, rules.system)
  numbers = tournament.players.keys()
  var scores = Map.of(numbers, number => (number, List<Int>()))
  for tiebreak in rules.tiebreaks {
    ties = numbers.group_by(number => (tournament.player(number).points(), copy scores[number]))
    for _, tied in ties {
      for index, score in tiebreak.scores(tournament, opposition, tied) {
        scores[tied[index]].push(score)
      }
    }
  }

  scores
}

// Scores the players who are level on points and on every earlier tiebreak.
fn Tiebreak.scores(
  self,
  tournament: Tournament,
  opposition: Opposition,
  tied: [Number],
) -> List<Int> {
  players = tied.map(number => tournament.player(number))
  match self {
    :direct_encounter => opposition.direct_encounters(tied)
    :buchholz => players.map(player => opposition.buchholz(player, :nothing))
    :buchholz_cut_1 => players.map(player => opposition.buchholz(player, :lowest))
    :buchholz_median => players.map(player => opposition.buchholz(player, :lowest_and_highest))
    :sonneborn_berger => players.map(player => opposition.sonneborn_berger(player))
    :progressive => players.map(player => progressive_score(player, opposition.round_count))
    :wins => players.map(player => player.entries.count(entry => entry.outcome.half_points == 2))
    :games_won => players.map(games_won)
    :games_as_black => players.map(games_as_black)
  }
}

fn games_won(player: Player) -> Int {
  claim result == player.entries.count(entry => entry.outcome is :win | :unrated_win)

  player.entries.count(entry => entry.is_played() and entry.outcome.half_points == 2)
}

fn games_as_black(player: Player) -> Int {
  // A forfeit may have a color, but it doesn't count.
  claim result == player.entries.count(
    entry => entry.color == :black
      and entry.outcome is :win | :draw | :loss | :unrated_win | :unrated_draw | :unrated_loss
  )

  player.entries.count(entry => entry.is_played() and entry.color == :black)
}

// The sum of the player's running scores after each round.
fn progressive_score(player: Player, round_count: Size) -> HalfPoints {
  var running = 0, total = 0
  for round in 0..round_count {
    running += player.entry(round).outcome.half_points
    total += running
  }

  total
}
