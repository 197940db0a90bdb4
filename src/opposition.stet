// The tiebreaks that depend on whom a player met, and how they treat rounds that weren't played.
import ./entries { Entry, HalfPoints, Number, total_points }
import ./tournament { Player, Tournament }

pub type System = swiss | round_robin

// Whether an entry counts as meeting its opponent. A round robin's pairings are fixed beforehand,
// so there a forfeit does.
fn System.is_meeting(self, entry: Entry) -> Bool {
  claim if self == :swiss and result { entry.is_played() }

  entry.opponent is not none and (entry.is_played() or self == :round_robin)
}

fn is_requested_bye(entry: Entry) -> Bool { entry.outcome is :half_bye | :zero_bye | :blank }

// A round that the player chose not to play.
fn is_absence(entry: Entry) -> Bool { is_requested_bye(entry) or entry.outcome == :forfeit_loss }

// Whether an entry comes from its round's pairings. Any other can be entered ahead of time.
fn is_from_pairings(entry: Entry) -> Bool {
  entry.opponent is not none or entry.outcome is :pairing_bye | :forfeit_win
}

// Counting a round that hasn't been paired yet would make it an absence for everyone.
fn paired_round_count(tournament: Tournament) -> Size {
  var count: Size = 0
  for _, player in tournament.players {
    if player.entries.find_last_where(is_from_pairings) is some(round) {
      count = max(count, round + 1)
    }
  }

  count
}

// In a Swiss, a player who leaves early would drag down the tiebreaks of those who met them. So
// each bye that they asked for after they were last present is worth a draw to their opponents.
fn swiss_strength(player: Player, round_count: Size) -> HalfPoints {
  var total = 0, has_left = true
  for round in reverse 0..round_count {
    entry = player.entry(round)
    if not is_absence(entry) { has_left = false }
    total += if has_left and is_requested_bye(entry) { 1 } else { entry.outcome.half_points }
  }

  total
}

pub type Opposition {
  tournament: read Tournament,
  system: System,
  // The rounds that have been paired.
  pub readonly round_count: Size,
  // The score that each player is worth to their opponents.
  strengths: Map<Number, HalfPoints>,
}

pub fn Opposition.of(tournament: Tournament, system: System) -> Opposition {
  round_count = paired_round_count(tournament)
  var strengths = Map<Number, HalfPoints>()
  for number, player in tournament.players {
    strengths[number] = match system {
      :swiss => swiss_strength(player, round_count)
      :round_robin => total_points(player.entries.first_items(round_count))
    }
  }

  Opposition { tournament, system, round_count, strengths }
}

// One round of one player, with the strength of the opponent that it's counted against.
type Encounter { strength: HalfPoints, scored: HalfPoints, is_absence: Bool }

// In a Swiss, an unplayed round counts against a stand-in who has the player's own final score. A
// round robin has no stand-ins, so a round with no opponent is left out, and can't be cut.
fn Opposition.encounters(self, player: Player) -> List<Encounter> {
  is_swiss = @system == :swiss
  stand_in = if is_swiss { player.points() } else { none }
  var encounters = List<Encounter>()
  encounters.reserve(@round_count)
  for round in 0..@round_count {
    entry = player.entry(round)
    strength = @met(entry).map(opponent => @strengths[opponent]) else stand_in else continue
    encounters.push(Encounter {
      strength,
      scored: entry.outcome.half_points,
      is_absence: is_swiss and is_absence(entry),
    })
  }

  encounters
}

fn Opposition.met(self, entry: Entry) -> Number? {
  if @system.is_meeting(entry) { entry.opponent } else { none }
}

pub type Cut = nothing | lowest | lowest_and_highest

pub fn Opposition.buchholz(self, player: Player, cut: Cut) -> HalfPoints {
  var kept = @encounters(player)

  // The lowest cut takes an absence if there is one, even when a real opponent scored less.
  if cut != :nothing
      and kept.find_min_by(each => (not each.is_absence, each.strength)) is some(at) {
    _ = kept.remove(at)
  }

  if cut == :lowest_and_highest and kept.find_max_by(each => each.strength) is some(at) {
    _ = kept.remove(at)
  }

  kept.sum(each => each.strength)
}

// Half points times half points, so the result is in quarter points.
pub fn Opposition.sonneborn_berger(self, player: Player) -> Int {
  @encounters(player).sum(each => each.strength * each.scored)
}

// Returns what each player scored against the others, or all zeros unless they've all met.
pub fn Opposition.direct_encounters(self, tied: [Number]) -> List<HalfPoints> {
  group = Set.of(tied)
  var scores = List<HalfPoints>()
  for number in tied {
    var met = Set<Number>(), score = 0
    for entry in @tournament.player(number).entries {
      if @met(entry) is some(opponent) and group.has(opponent) {
        met.add(opponent)
        score += entry.outcome.half_points
      }
    }

    if met.size < tied.size - 1 { return List.filled(tied.size, 0) }
    scores.push(score)
  }

  scores
}
