// Moves a line's rounds back to where its opponents have them.
import ./agreement { fault_at }
import ./draft { Draft }
import ./entries { Entry, Number, blank_entry }
import ./tournament { Player, Tournament }

// A line's entries from `first` to its end go this many rounds later, or earlier if it's negative.
data Move { first: Size, distance: Int }

pub fn move_slipped_lines(edit draft: Draft) {
  round_count = draft.tournament.round_count()
  for number in draft.tournament.players.keys().sorted() {
    move = find_move(draft.tournament, number, round_count) else continue
    was = copy draft.tournament.player(number)
    for round in 0..round_count {
      draft.set(number, round, move.entry_after(was, round), :slipped)
    }
  }
}

fn Move.entry_after(self, player: Player, round: Size) -> Entry {
  source = round - @distance
  if @first <= source < player.entries.size {
    player.entries[source]
  } else if round < @first {
    player.entry(round)
  } else {
    blank_entry
  }
}

fn find_move(tournament: Tournament, number: Number, round_count: Size) -> Move? {
  line = tournament.player(number).entries[..]
  first = try first_not_named_back(tournament, number, line)
  if line[first..].all(entry => entry.opponent is none or entry.opponent == line[first].opponent) {
    return none
  }

  for round in first..line.size {
    if line[round].opponent is not none and fault_at(tournament, number, round) is none {
      return none
    }
  }

  // Neither the first of the entries nor the last is blank, so both have to stay within the rounds.
  var found: Move? = none
  for distance in -first..round_count - line.size + 1 {
    move = Move { first, distance }
    if move.overwrites_only_blanks(line) and move.is_named_back(tournament, number, line) {
      if found is not none { return none }
      found = move
    }
  }

  found
}

fn first_not_named_back(tournament: Tournament, number: Number, line: [Entry]) -> Size? {
  for round, entry in line {
    if not is_named_back(tournament, number, entry, round) { return round }
  }

  none
}

// An entry with no opponent needs nobody to name it back.
fn is_named_back(tournament: Tournament, number: Number, entry: Entry, round: Size) -> Bool {
  opponent = entry.opponent else return true
  opponent != number and tournament.opponent(opponent, round) == number
}

fn Move.is_named_back(self, tournament: Tournament, number: Number, line: [Entry]) -> Bool {
  for round in @first..line.size {
    if not is_named_back(tournament, number, line[round], round + @distance) { return false }
  }

  true
}

fn Move.overwrites_only_blanks(self, line: [Entry]) -> Bool {
  for round in @first + @distance..min(@first, line.size + @distance) {
    if line[round] != blank_entry { return false }
  }

  true
}
