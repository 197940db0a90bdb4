// Moves a line's rounds back to where its opponents have them.
import ./agreement { fault_at, games_stay_kept, is_agreed_game, keeps_agreed_games }
import ./draft { Draft }
import ./entries { Entry, Number, blank_entry, highest_number }
import ./tournament { Player, Tournament }

// A line's entries from `first` to its end go this many rounds later, or earlier if it's negative.
pub data Move { first: Size, distance: Int }

spec fn Move.target(self, round: Size) -> Int {
  if round < @first { round } else { round + @distance }
}

// Each result on the line is now where the move takes it, and no two of them went to one round.
pub spec fn Move.carries_results(
  self,
  before: Tournament,
  after: Tournament,
  number: Number,
) -> Bool {
  every round: Size {
    if before.entry(number, round) is some(was) and was.outcome != :blank {
      Size.of(@target(round)) is some(target)
        and after.entry(number, target) is some(now)
        and now.outcome == was.outcome
        and if target < @first <= round { before.entry(number, target) == blank_entry }
    }
  }
}

pub spec fn has_every_result(before: Tournament, after: Tournament, number: Number) -> Bool {
  any move: Move { move.carries_results(before, after, number) }
}

spec fn is_same_line(before: Tournament, after: Tournament, number: Number) -> Bool {
  every round: Size { after.entry(number, round) == before.entry(number, round) }
}

pub fn move_slipped_lines(edit draft: Draft) {
  claim keeps_agreed_games(old draft.tournament, draft.tournament)
  claim every number: Number {
    has_every_result(old draft.tournament, draft.tournament, number)
  }

  round_count = draft.tournament.round_count()
  for number in 1..highest_number + 1 {
    invariant every other: Number {
      if other < number {
        has_every_result(old draft.tournament, draft.tournament, other)
      } else {
        is_same_line(old draft.tournament, draft.tournament, other)
      }
    }

    spec before = draft.tournament
    move_line(edit draft, number, round_count)
    proof games_stay_kept(old draft.tournament, before, draft.tournament)
  }
}

fn move_line(edit draft: Draft, number: Number, round_count: Size) {
  claim keeps_agreed_games(old draft.tournament, draft.tournament)
  claim has_every_result(old draft.tournament, draft.tournament, number)
  claim every other: Number {
    other == number or is_same_line(old draft.tournament, draft.tournament, other)
  }

  prove Move { first: 0, distance: 0 }.carries_results(draft.tournament, draft.tournament, number)
  move = find_move(draft.tournament, number, round_count) else return
  was = copy draft.tournament.player(number)
  for round in 0..round_count {
    invariant every other: Number, at: Size {
      if other == number and at < round {
        draft.tournament.entry(other, at) == move.entry_after(was, at)
      } else {
        draft.tournament.entry(other, at) == (old draft.tournament).entry(other, at)
      }
    }

    draft.set(number, round, move.entry_after(was, round), :slipped)
  }

  prove move.carries_results(old draft.tournament, draft.tournament, number)
}

fn Move.entry_after(self, player: Player, round: Size) -> Entry {
  source = round - @distance
  if @first <= source < player.entries.size {
    player.entries[source]
  } else if round < @first {
    player.entry(round)
  } else {
    blank_entry
  }
}

spec fn Move.fits(self, line: [Entry], round_count: Size) -> Bool {
  @first < line.size
    and 0 <= @first + @distance
    and line.size + @distance <= round_count
    and every round in @first + @distance..min(@first, line.size + @distance) {
      line[round] == blank_entry
    }
}

fn find_move(tournament: Tournament, number: Number, round_count: Size) -> Move? {
  claim if result is some(move) {
    tournament.players.get(number) is some(player)
      and move.fits(player.entries, round_count)
      and every round: Size {
        round < move.first or not is_agreed_game(tournament, number, round)
      }
  }

  line = (try tournament.players.get(number)).entries[..]
  first = try first_not_named_back(tournament, number, line)
  if line[first..].all(entry => entry.opponent is none or entry.opponent == line[first].opponent) {
    return none
  }

  for round in first..line.size {
    invariant every done in first..round { not is_agreed_game(tournament, number, done) }

    if line[round].opponent is not none and fault_at(tournament, number, round) is none {
      return none
    }
  }

  // Neither the first of the entries nor the last is blank, so both have to stay within the rounds.
  var found: Move? = none
  for distance in -first..round_count - line.size + 1 {
    move = Move { first, distance }
    if move.overwrites_only_blanks(line) and move.is_named_back(tournament, number, line) {
      if found is not none { return none }
      found = move
    }
  }

  found
}

fn first_not_named_back(tournament: Tournament, number: Number, line: [Entry]) -> Size? {
  for round, entry in line {
    if not is_named_back(tournament, number, entry, round) { return round }
  }

  none
}

// An entry with no opponent needs nobody to name it back.
fn is_named_back(tournament: Tournament, number: Number, entry: Entry, round: Size) -> Bool {
  opponent = entry.opponent else return true
  opponent != number and tournament.opponent(opponent, round) == number
}

fn Move.is_named_back(self, tournament: Tournament, number: Number, line: [Entry]) -> Bool {
  for round in @first..line.size {
    if not is_named_back(tournament, number, line[round], round + @distance) { return false }
  }

  true
}

fn Move.overwrites_only_blanks(self, line: [Entry]) -> Bool {
  start = @first + @distance
  start >= @first
    or line[start..min(@first, line.size + @distance)].all(entry => entry == blank_entry)
}
