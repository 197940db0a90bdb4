// Cuts a report off after a round, for the standings as they were then.
import ./agreement { Agreed }
import ./entries { Number, blank_entry }
import ./tournament { Player, Tournament }

// Returns the event that ended with its first `round_count` rounds. Returns none if the report has
// a conflict in any round, other than a pairing for a later one.
pub fn first_rounds(tournament: Tournament, round_count: Size) -> Agreed? {
  has_only_later_pairings = agreement.find_conflicts(tournament).all(conflict => {
    conflict.round >= round_count and is_pairing(tournament, conflict.number, conflict.round)
  })

  if not has_only_later_pairings { return none }

  Agreed.of(Tournament {
    players: Map.of(
      tournament.players.keys(),
      number => (number, cut_line(tournament.player(number), round_count)),
    ),
  })
}

// Whether two lines name each other, with opposite colors and no results yet.
fn is_pairing(tournament: Tournament, number: Number, round: Size) -> Bool {
  tournament.entry(number, round) is some(entry)
    and entry.opponent is some(opponent)
    and tournament.entry(opponent, round) is some(reply)
    and reply.opponent == number
    and (entry.color, reply.color) is (:white, :black) | (:black, :white)
    and entry.outcome == :blank
    and reply.outcome == :blank
}

// The points column is about the whole line, so it goes too. As when a line is read, it's left with
// no blanks at its end.
fn cut_line(player: Player, round_count: Size) -> Player {
  var entries = copy player.entries.first_items(round_count)
  while entries.last() == blank_entry { _ = entries.pop() }
  Player { ..player, stated_points: none, entries }
}
