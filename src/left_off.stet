// Works out the other side of a game that only one line has.
import ./agreement { fault_at, is_consistent }
import ./entries { Color, Entry, Number, Outcome, blank_entry }
import ./repairs { Mentions }
import ./tournament { Tournament }

// Returns the opponent who has left off this player's game, and the entry that they should have.
pub fn find_other_side(
  tournament: Tournament,
  number: Number,
  round: Size,
  mentions: Mentions,
  longest_first: [Number],
) -> (Number, Entry)? {
  // It fills a blank, and the two lines then agree.
  claim if result is some((blank, reply)) {
    tournament.entry(blank, round) == blank_entry
      and tournament.entry(number, round) is some(mine)
      and mine.opponent == blank
      and reply.opponent == number
      and is_consistent(blank, reply, mine)
  }

  // It's never in a round that no other line reaches.
  claim if result is not none { is_reached_by_another(tournament, number, round) }

  entry = try tournament.entry(number, round)
  opponent = try entry.opponent
  outcome = try opposite_result(entry.outcome)
  if entry.is_played() and entry.color == :neither { return none }
  if tournament.entry(opponent, round) != blank_entry { return none }
  if not mentions.of(number, round).is_empty() or mentions.of(opponent, round).size > 1 {
    return none
  }

  // Then the opponent's line may well have the game already, but in the wrong round.
  if names_in_a_conflict(tournament, opponent, number) { return none }

  // A stray entry may be in a round that was never played.
  if not longest_first.any(other => other != number and reaches(tournament, other, round)) {
    return none
  }

  (opponent, Entry { opponent: number, color: opposite_color(entry.color), outcome })
}

spec fn is_reached_by_another(tournament: Tournament, number: Number, round: Size) -> Bool {
  any other: Number, later: Size {
    other != number
      and later >= round
      and tournament.entry(other, later) is some(entry)
      and entry != blank_entry
  }
}

// Every start number, in the order that's quickest to search for a line that reaches a round.
pub fn longest_lines_first(tournament: Tournament) -> List<Number> {
  tournament.players.keys().sorted_by(number => -tournament.player(number).entries.size)
}

fn reaches(tournament: Tournament, number: Number, round: Size) -> Bool {
  round < tournament.player(number).entries.size
}

pub fn names_in_a_conflict(tournament: Tournament, number: Number, named: Number) -> Bool {
  for round, entry in tournament.player(number).entries {
    if entry.opponent == named and fault_at(tournament, number, round) is not none { return true }
  }

  false
}

// A forfeit loss doesn't say whether the opponent came.
table opposite_result(outcome: Outcome) -> Outcome? {
  :win          => :loss
  :draw         => :draw
  :loss         => :win
  :unrated_win  => :unrated_loss
  :unrated_draw => :unrated_draw
  :unrated_loss => :unrated_win
  :forfeit_win  => :forfeit_loss
  else          => none
}

table opposite_color(color: Color) -> Color {
  :white   => :black
  :black   => :white
  :neither => :neither
}
