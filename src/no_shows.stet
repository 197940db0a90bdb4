// Removes the players who never came, and closes the gaps in the start numbers.
import ./agreement { Agreed, agrees, agrees_at }
import ./entries { Color, Entry, Number, highest_number }
import ./tournament { Player, Tournament }

// The new start number of each player who stays, by their old one.
pub type NewNumbers = Map<Number, Number>

pub data Removal { agreed: Agreed, new_numbers: NewNumbers }

fn came(player: Player) -> Bool {
  // Only a line of nothing but forfeit losses, zero byes and blanks is a no-show's.
  claim result
    == any entry in player.entries { entry.outcome is not :forfeit_loss | :zero_bye | :blank }

  player.entries.any(entry => entry.is_played() or entry.outcome.half_points > 0)
}

pub fn remove_no_shows(agreed: Agreed) -> Removal {
  spec before = agreed.tournament
  spec after = result.agreed.tournament
  spec numbers = result.new_numbers

  // Exactly those who came are kept. They stay in order, and are numbered from 1 with no gaps.
  claim every number: Number { numbers.has(number) == attended(before, number) }

  claim is_compact(numbers)
  claim after.players.size == numbers.size

  // Each new number belongs to the same person as the old one.
  claim every number, new in numbers {
    before.players.get(number) is some(was)
      and after.players.get(new) is some(now)
      and now.name == was.name
      and now.details == was.details
  }

  // Every result stays as it was, and so does the opponent and color of every played game.
  claim every number, new in numbers {
    every round: Size {
      before.entry(number, round) is some(was)
        and after.entry(new, round) is some(now)
        and now.outcome == was.outcome
        and now.opponent == (if was.opponent is some(other) { numbers.get(other) } else { none })
        and if was.is_played() { now.opponent is not none and now.color == was.color }
    }
  }

  // A forfeit keeps its color too, unless its opponent was removed.
  claim every number, new in numbers {
    every round: Size {
      if before.entry(number, round) is some(was) and after.entry(new, round) is some(now) {
        now.color == if now.opponent is none { Color.neither } else { was.color }
      }
    }
  }

  // Nobody gains or loses a point.
  claim every number, new in numbers {
    after.players[new].points() == before.players[number].points()
  }

  new_numbers = number_those_who_came(agreed.tournament)
  tournament = renumbered(agreed.tournament, new_numbers)
  proof renumbering_keeps_agreement(agreed.tournament, new_numbers, tournament)
  Removal { agreed: Agreed.proved(tournament), new_numbers }
}

spec fn attended(tournament: Tournament, number: Number) -> Bool {
  tournament.players.get(number) is some(player) and came(player)
}

spec fn is_compact(numbers: NewNumbers) -> Bool {
  every a, new_a in numbers {
    new_a <= numbers.size and every b, new_b in numbers { (a < b) == (new_a < new_b) }
  }
}

fn number_those_who_came(tournament: Tournament) -> NewNumbers {
  claim every number: Number { result.has(number) == attended(tournament, number) }
  claim is_compact(result)

  var numbers: NewNumbers = Map()
  for number in 1..highest_number + 1 {
    invariant numbers.size < number and is_compact(numbers)
    invariant every other: Number {
      numbers.has(other) == (other < number and attended(tournament, other))
    }

    if tournament.players.get(number) is some(player) and came(player) {
      numbers[number] = numbers.size + 1
    }
  }

  numbers
}

// `after` has just the players in `numbers`, each under their new number.
spec fn is_renumbered(before: Tournament, numbers: NewNumbers, after: Tournament) -> Bool {
  (every number, new in numbers {
    before.players.get(number) is some(was)
      and after.players.get(new) is some(now)
      and is_same_player(was, numbers, now)
  })
    and every new, _ in after.players {
      any _, given in numbers { given == new }
    }
}

spec fn is_same_player(was: Player, numbers: NewNumbers, now: Player) -> Bool {
  now.name == was.name
    and now.details == was.details
    and now.entries.size == was.entries.size
    and every round in 0..was.entries.size {
      now.entries[round] == renumbered_entry(was.entries[round], numbers)
    }
}

fn renumbered(tournament: Tournament, numbers: NewNumbers) -> Tournament {
  proved require agrees(tournament), is_compact(numbers)
  claim is_renumbered(tournament, numbers, result)
  claim result.players.size == numbers.size

  Tournament {
    players: Map.of(
      numbers.keys(),
      number => (numbers[number], renumbered_player(tournament.player(number), numbers)),
    ),
  }
}

fn renumbered_player(player: Player, numbers: NewNumbers) -> Player {
  // So an entry that loses its opponent can't leave a blank at the end of the line.
  proved require if player.entries.last() is some(last) {
    last.opponent is none or last.outcome != :blank
  }

  claim is_same_player(player, numbers, result)

  Player { ..player, entries: player.entries.map(entry => renumbered_entry(entry, numbers)) }
}

// A forfeit against a no-show stays a forfeit, with its points, but no longer has an opponent.
fn renumbered_entry(entry: Entry, numbers: NewNumbers) -> Entry {
  opponent = entry.opponent else return entry
  new = numbers.get(opponent) else return Entry { ..entry, opponent: none, color: :neither }
  Entry { ..entry, opponent: new }
}

proof fn renumbering_keeps_agreement(before: Tournament, numbers: NewNumbers, after: Tournament) {
  require agrees(before), is_compact(numbers), is_renumbered(before, numbers, after)
  require every number: Number { numbers.has(number) == attended(before, number) }
  claim agrees(after)

  prove every number, new in numbers {
    every round: Size { agrees_at(after, new, round) }
  } by {
    entry_still_agrees(before, numbers, after, number, round)
  }
}

proof fn entry_still_agrees(
  before: Tournament,
  numbers: NewNumbers,
  after: Tournament,
  number: Number,
  round: Size,
) {
  require agrees(before), is_compact(numbers), is_renumbered(before, numbers, after)
  require every other: Number { numbers.has(other) == attended(before, other) }
  require numbers.has(number)
  claim agrees_at(after, numbers[number], round)

  prove agrees_at(before, number, round)
}
