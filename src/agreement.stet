// When the two sides of a game agree, and where in a tournament they don't.
import ./entries { Color, Entry, Number, Outcome }
import ./tournament { Tournament }

// The rule, as the claims state it. `reply` is the entry of the opponent that `entry` names.
pub spec fn is_consistent(number: Number, entry: Entry, reply: Entry?) -> Bool {
  opponent = entry.opponent else return not entry.is_played() and entry.color == :neither
  theirs = reply else return false
  colors = (entry.color, theirs.color)
  outcomes = (entry.outcome, theirs.outcome)
  are_opposite = colors is (:white, :black) | (:black, :white)
  is_game = outcomes is (:win, :loss) | (:draw, :draw) | (:loss, :win)
    or outcomes is (:unrated_win, :unrated_loss) | (:unrated_loss, :unrated_win)
    or outcomes is (:unrated_draw, :unrated_draw)
  is_forfeit = outcomes is (:forfeit_win, :forfeit_loss) | (:forfeit_loss, :forfeit_win)
    or outcomes is (:forfeit_loss, :forfeit_loss)

  opponent != number
    and theirs.opponent == number
    and ((is_game and are_opposite)
      or (is_forfeit and (are_opposite or colors is (:neither, :neither))))
}

pub spec fn agrees_at(tournament: Tournament, number: Number, round: Size) -> Bool {
  entry = tournament.entry(number, round) else return true
  opponent = entry.opponent else return is_consistent(number, entry, none)
  is_consistent(number, entry, tournament.entry(opponent, round))
}

// A game or a forfeit on which both lines agree.
pub spec fn is_agreed_game(tournament: Tournament, number: Number, round: Size) -> Bool {
  tournament.opponent(number, round) is not none and agrees_at(tournament, number, round)
}

// Every agreed game is still agreed, and just as it was.
pub spec fn keeps_agreed_games(before: Tournament, after: Tournament) -> Bool {
  every number: Number, round: Size {
    if is_agreed_game(before, number, round) {
      after.entry(number, round) == before.entry(number, round)
    }
  }
}

pub proof fn games_stay_kept(first: Tournament, second: Tournament, third: Tournament) {
  require keeps_agreed_games(first, second), keeps_agreed_games(second, third)
  claim keeps_agreed_games(first, third)
}

pub spec fn agrees(tournament: Tournament) -> Bool {
  every number, player in tournament.players {
    every round in 0..player.entries.size { agrees_at(tournament, number, round) }
  }
}

// In a tournament that agrees, nobody scores off a game that the other side doesn't have, and no
// game hands out more or less than one point.
pub proof fn games_are_on_both_lines(tournament: Tournament, number: Number, round: Size) {
  require agrees(tournament)

  claim if tournament.entry(number, round) is some(entry) and entry.is_played() {
    entry.opponent is some(opponent)
      and opponent != number
      and tournament.entry(opponent, round) is some(reply)
      and reply.opponent == number
      and reply.is_played()
      and (entry.color == :white) == (reply.color == :black)
      and (entry.color == :white) != (reply.color == :white)
      and entry.outcome.half_points + reply.outcome.half_points == 2
  }
}

pub type Fault =
  | game_without_opponent
  | color_without_opponent
  | own_opponent
  | unknown_opponent
  | not_named_back
  | colors_clash
  | results_clash
  | colors_and_results_clash

// Whether the two players name each other, so that both of their entries have this fault.
pub fn Fault.is_mutual(self) -> Bool {
  self is :colors_clash | :results_clash | :colors_and_results_clash
}

pub table results_match(mine: Outcome, theirs: Outcome) -> Bool {
  :win                          | :loss         => true
  :draw                         | :draw         => true
  :loss                         | :win          => true
  :unrated_win                  | :unrated_loss => true
  :unrated_draw                 | :unrated_draw => true
  :unrated_loss                 | :unrated_win  => true
  :forfeit_loss                 | :forfeit_win  => true
  :forfeit_win or :forfeit_loss | :forfeit_loss => true
  _                             | _             => false
}

table colors_match(mine: Color, theirs: Color, is_played: Bool) -> Bool {
  :white   | :black   | _     => true
  :black   | :white   | _     => true
  :neither | :neither | false => true
  _        | _        | _     => false
}

// Says what's wrong with one player's entry. `entry_of` looks up another in the same round.
pub inline fn fault_in(number: Number, entry: Entry, entry_of: fn(Number) -> Entry?) -> Fault? {
  opponent = entry.opponent else return unpaired_fault(entry)
  paired_fault(number, entry, entry_of(opponent))
}

fn unpaired_fault(entry: Entry) -> Fault? {
  if entry.is_played() { return :game_without_opponent }
  if entry.color != :neither { return :color_without_opponent }
  none
}

fn paired_fault(number: Number, entry: Entry, reply: Entry?) -> Fault? {
  if entry.opponent == number { return :own_opponent }
  theirs = reply else return :unknown_opponent
  if theirs.opponent != number { return :not_named_back }

  is_played = entry.is_played() or theirs.is_played()
  has_colors = colors_match(entry.color, theirs.color, is_played)
  match (has_colors, results_match(entry.outcome, theirs.outcome)) {
    (true, true) => none
    (false, true) => :colors_clash
    (true, false) => :results_clash
    (false, false) => :colors_and_results_clash
  }
}

pub fn fault_at(tournament: Tournament, number: Number, round: Size) -> Fault? {
  claim (result is none) == agrees_at(tournament, number, round)

  entry = try tournament.entry(number, round)
  fault_in(number, entry, opponent => tournament.entry(opponent, round))
}

pub data Conflict { round: Size, number: Number, fault: Fault }

pub spec fn lists_every_fault(conflicts: [Conflict], tournament: Tournament) -> Bool {
  every number, player in tournament.players {
    lists_faults_before(conflicts, tournament, number, player.entries.size)
  }
}

spec fn lists_faults_before(
  conflicts: [Conflict],
  tournament: Tournament,
  number: Number,
  end: Size,
) -> Bool {
  every round in 0..end {
    agrees_at(tournament, number, round)
      or any conflict in conflicts { conflict.number == number and conflict.round == round }
  }
}

// Lists each entry that has a fault, by round and then by start number.
pub fn find_conflicts(tournament: Tournament) -> List<Conflict> {
  claim result.is_empty() == agrees(tournament)
  claim every conflict in result { not agrees_at(tournament, conflict.number, conflict.round) }
  claim lists_every_fault(result, tournament)

  var conflicts = List<Conflict>()
  for number, player in tournament.players {
    // Without these invariants, only a long search finds the proof.
    invariant every done, theirs in tournament.players {
      _rest.has(done) or lists_faults_before(conflicts, tournament, done, theirs.entries.size)
    }

    spec earlier = conflicts
    for round in 0..player.entries.size {
      // What's listed stays listed, and this player's faults are added in order.
      invariant every conflict in earlier { conflicts.has(conflict) }
      invariant lists_faults_before(conflicts, tournament, number, round)

      if fault_at(tournament, number, round) is some(fault) {
        conflicts.push(Conflict { round, number, fault })
      }
    }
  }

  conflicts.sort_by(conflict => (conflict.round, conflict.number))
  conflicts
}

// Standings and clean reports are only made from one of these.
pub type Agreed { pub readonly tournament: Tournament }
  claim agrees(@tournament)

pub fn Agreed.of(take tournament: Tournament) -> Agreed? {
  claim (result is not none) == agrees(old tournament)
  claim if result is some(agreed) { identical(agreed.tournament, old tournament) }

  if find_conflicts(tournament).is_empty() { Agreed { tournament } } else { none }
}

// For a tournament that's made from one that agrees.
pub fn Agreed.proved(take tournament: Tournament) -> Agreed {
  proved require agrees(tournament)

  Agreed { tournament }
}
