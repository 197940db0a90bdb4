// The tiebreaks, under FIDE's abbreviations. For each, a higher score is better.
import ./entries { HalfPoints, Number, points_text }
import ./opposition { Opposition, System }
import ./tournament { Player, Tournament }

// What a score counts, so that it's always a whole number.
pub type Unit = rounds | half_points | quarter_points

pub fn Unit.text(self, score: Int) -> Text {
  match self {
    :rounds => "{score}"
    :half_points => points_text(score)
    :quarter_points => "{score / 4}.{(score % 4 * 25).zero_pad(2)}"
  }
}

pub table Tiebreak | code: Str | unit: Unit {
  direct_encounter | "DE"      | :half_points
  buchholz         | "BH"      | :half_points
  buchholz_cut_1   | "BH-C1"   | :half_points
  buchholz_median  | "BH-M1"   | :half_points
  sonneborn_berger | "SB"      | :quarter_points
  progressive      | "PS"      | :half_points
  wins             | "WIN"     | :rounds
  games_won        | "WON"     | :rounds
  games_as_black   | "BPG"     | :rounds
}

// Reads a list such as "BH-C1,SB", or "none".
pub fn parse_list(text: Str) -> List<Tiebreak>? {
  var chosen = List<Tiebreak>()
  if text.equals_no_case_ascii("none") { return chosen }
  for word in text.split(',') {
    chosen.push(try Tiebreak.all.first_where(each => each.code.equals_no_case_ascii(word.trim())))
  }

  chosen
}

pub fn usual_for(system: System) -> List<Tiebreak> {
  match system {
    :swiss => [:buchholz_cut_1, :buchholz, :sonneborn_berger]
    :round_robin => [:direct_encounter, :wins, :sonneborn_berger]
  }
}

pub data Rules { system: System, tiebreaks: List<Tiebreak> }

// `scores` has one for each chosen tiebreak, in order. Of those, the counts of rounds are right.
pub spec fn are_scores_of(player: Player, chosen: [Tiebreak], scores: [Int]) -> Bool {
  scores.size == chosen.size
    and every i in 0..chosen.size { is_right_count(player, chosen[i], scores[i]) }
}

// Byes and forfeits can add to WIN, but not to WON or BPG, though a forfeit may have a color.
spec fn is_right_count(player: Player, tiebreak: Tiebreak, score: Int) -> Bool {
  match tiebreak {
    :wins => score == player.entries.count(
      entry => entry.outcome is :win | :unrated_win | :forfeit_win | :full_bye | :pairing_bye
    )
    :games_won => score == player.entries.count(entry => entry.outcome is :win | :unrated_win)
    :games_as_black => score == player.entries.count(
      entry => entry.color == :black
        and entry.outcome is :win | :draw | :loss | :unrated_win | :unrated_draw | :unrated_loss
    )
    else => true
  }
}

// Returns each player's score on each tiebreak.
pub fn score_all(tournament: Tournament, rules: Rules) -> Map<Number, List<Int>> {
  claim every number, player in tournament.players {
    result.get(number) is some(scores) and are_scores_of(player, rules.tiebreaks, scores)
  }

  opposition = Opposition.of(tournament, rules.system)
  numbers = tournament.players.keys()
  var scores = Map.of(numbers, number => (number, List<Int>()))
  for index, tiebreak in rules.tiebreaks {
    invariant every number, player in tournament.players {
      scores.get(number) is some(so_far) and are_scores_of(player, rules.tiebreaks[..index], so_far)
    }

    direct = if tiebreak is :direct_encounter {
      direct_scores(tournament, opposition, scores)
    } else {
      Map()
    }

    scores = Map.of(numbers, number => {
      (
        number,
        scores[number]
          + [tiebreak.score(tournament.player(number), opposition, direct.get(number))],
      )
    })
  }

  scores
}

// Direct encounter is among the players who are level on points and on every earlier tiebreak.
fn direct_scores(
  tournament: Tournament,
  opposition: Opposition,
  earlier: Map<Number, List<Int>>,
) -> Map<Number, HalfPoints> {
  ties =
    earlier.keys().group_by(number => (tournament.player(number).points(), copy earlier[number]))
  var scores = Map<Number, HalfPoints>()
  for _, tied in ties {
    for index, score in opposition.direct_encounters(tied) { scores[tied[index]] = score }
  }

  scores
}

fn Tiebreak.score(self, player: Player, opposition: Opposition, direct: HalfPoints?) -> Int {
  claim is_right_count(player, self, result)

  match self {
    :direct_encounter => direct else panic("every player is in one tie")
    :buchholz => opposition.buchholz(player, :nothing)
    :buchholz_cut_1 => opposition.buchholz(player, :lowest)
    :buchholz_median => opposition.buchholz(player, :lowest_and_highest)
    :sonneborn_berger => opposition.sonneborn_berger(player)
    :progressive => progressive_score(player, opposition.round_count)
    :wins => player.entries.count(entry => entry.outcome.half_points == 2)
    :games_won =>
      player.entries.count(entry => entry.is_played() and entry.outcome.half_points == 2)
    :games_as_black => player.entries.count(entry => entry.is_played() and entry.color == :black)
  }
}

// The sum of the player's running scores after each round.
fn progressive_score(player: Player, round_count: Size) -> HalfPoints {
  var running = 0, total = 0
  for round in 0..round_count {
    running += player.entry(round).outcome.half_points
    total += running
  }

  total
}
