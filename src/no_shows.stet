// Removes the players who never came, and closes the gaps in the start numbers.
import ./agreement { Agreed }
import ./entries { Entry, Number, highest_number }
import ./tournament { Player, Tournament }

// The new start number of each player who stays, by their old one.
pub type NewNumbers = Map<Number, Number>

pub data Removal { agreed: Agreed, new_numbers: NewNumbers }

fn came(player: Player) -> Bool {
  // Only a line of nothing but forfeit losses, zero byes and blanks is a no-show's.
  claim result
    == any entry in player.entries { entry.outcome is not :forfeit_loss | :zero_bye | :blank }

  player.entries.any(entry => entry.is_played() or entry.outcome.half_points > 0)
}

pub fn remove_no_shows(agreed: Agreed) -> Removal {
  spec before = agreed.tournament
  spec after = result.agreed.tournament
  spec numbers = result.new_numbers

  // Exactly those who came are kept. They stay in order, and are numbered from 1 with no gaps.
  claim every number: Number {
    numbers.has(number) == (before.players.get(number) is some(player) and came(player))
  }

  claim is_compact(numbers)
  claim after.players.size == numbers.size

  // Each new number belongs to the same person as the old one.
  claim every number, new in numbers {
    before.players.get(number) is some(was)
      and after.players.get(new) is some(now)
      and now.name == was.name
      and now.details == was.details
  }

  // Every result stays as it was, and so does the opponent and color of every played game.
  claim every number, new in numbers {
    every round: Size {
      before.entry(number, round) is some(was)
        and after.entry(new, round) is some(now)
        and now.outcome == was.outcome
        and now.opponent == (if was.opponent is some(other) { numbers.get(other) } else { none })
        and if was.is_played() { now.opponent is not none and now.color == was.color }
    }
  }

  new_numbers = number_those_who_came(agreed.tournament)
  Removal {
    agreed: Agreed.of(renumbered(agreed.tournament, new_numbers))
      else panic("renumbering keeps the lines in agreement"),
    new_numbers,
  }
}

spec fn is_compact(numbers: NewNumbers) -> Bool {
  every a, new_a in numbers {
    new_a <= numbers.size and every b, new_b in numbers { (a < b) == (new_a < new_b) }
  }
}

fn number_those_who_came(tournament: Tournament) -> NewNumbers {
  var numbers: NewNumbers = Map()
  for number in 1..highest_number + 1 {
    if tournament.players.get(number) is some(player) and came(player) {
      numbers[number] = numbers.size + 1
    }
  }

  numbers
}

fn renumbered(tournament: Tournament, numbers: NewNumbers) -> Tournament {
  var players = Map<Number, Player>()
  for number, new in numbers {
    player = tournament.player(number)
    players[new] = Player {
      ..player,
      entries: player.entries.map(entry => renumbered_entry(entry, numbers)),
    }
  }

  Tournament { players }
}

// A forfeit against a no-show stays a forfeit, with its points, but no longer has an opponent.
fn renumbered_entry(entry: Entry, numbers: NewNumbers) -> Entry {
  opponent = entry.opponent else return entry
  new = numbers.get(opponent) else return Entry { ..entry, opponent: none, color: :neither }
  Entry { ..entry, opponent: new }
}
