// Cuts a report off after a round, for the standings as they were then.
import ./agreement { Agreed, agrees, agrees_at }
import ./entries { Color, Entry, Number, total_points, without_end_blanks }
import ./tournament { Player, Tournament }

// The rule, as the claims state it: each entry agrees, or is one side of a later round's pairing.
pub spec fn agrees_but_for_pairings(tournament: Tournament, round_count: Size) -> Bool {
  every number: Number, round: Size {
    agrees_at(tournament, number, round)
      or (round >= round_count and awaits_result(tournament, number, round))
  }
}

spec fn awaits_result(tournament: Tournament, number: Number, round: Size) -> Bool {
  opponent = tournament.opponent(number, round) else return false
  sides = (tournament.entry(number, round), tournament.entry(opponent, round))
  sides == (pending(opponent, :white), pending(number, :black))
    or sides == (pending(opponent, :black), pending(number, :white))
}

spec fn pending(opponent: Number, color: Color) -> Entry? {
  Entry { opponent, color, outcome: :blank }
}

// `part` has the same players as `whole`, with their first rounds and nothing from a later one.
pub spec fn is_cut_off(whole: Tournament, round_count: Size, part: Tournament) -> Bool {
  (every number: Number { part.players.has(number) == whole.players.has(number) })
    and every number, was in whole.players { is_cut_line(was, round_count, part.players[number]) }
}

spec fn is_cut_line(was: Player, round_count: Size, now: Player) -> Bool {
  now.name == was.name
    and now.stated_points is none
    and now.entries.size <= round_count
    and every round in 0..round_count { now.entry(round) == was.entry(round) }
}

// Returns the event that ended with its first `round_count` rounds. Returns none if the report has
// a conflict in any round, other than a pairing for a later one.
pub fn first_rounds(tournament: Tournament, round_count: Size) -> Agreed? {
  claim (result is not none) == agrees_but_for_pairings(tournament, round_count)
  claim if result is some(agreed) { is_cut_off(tournament, round_count, agreed.tournament) }

  // Nobody gains a point from a later round, or loses one from an earlier round.
  claim if result is some(agreed) {
    every number, player in tournament.players {
      agreed.tournament.players[number].points()
        == total_points(player.entries.first_items(round_count))
    }
  }

  // A disputed result is never overlooked, even in a round that's cut off.
  claim every number: Number, round: Size {
    if result is not none
        and tournament.entry(number, round) is some(entry)
        and entry.outcome != :blank {
      agrees_at(tournament, number, round)
    }
  }

  has_only_later_pairings = agreement.find_conflicts(tournament).all(conflict => {
    conflict.round >= round_count and is_pairing(tournament, conflict.number, conflict.round)
  })

  if not has_only_later_pairings { return none }

  part = cut_lines(tournament, round_count)
  proof what_is_left_agrees(tournament, round_count, part)
  Agreed.proved(part)
}

// Whether two lines name each other, with opposite colors and no results yet.
fn is_pairing(tournament: Tournament, number: Number, round: Size) -> Bool {
  claim result == awaits_result(tournament, number, round)

  tournament.entry(number, round) is some(entry)
    and entry.opponent is some(opponent)
    and tournament.entry(opponent, round) is some(reply)
    and reply.opponent == number
    and (entry.color, reply.color) is (:white, :black) | (:black, :white)
    and entry.outcome == :blank
    and reply.outcome == :blank
}

fn cut_lines(tournament: Tournament, round_count: Size) -> Tournament {
  claim is_cut_off(tournament, round_count, result)
  claim every number, player in tournament.players {
    result.players[number].points() == total_points(player.entries.first_items(round_count))
  }

  var players = Map<Number, Player>()
  for number, player in tournament.players { players[number] = cut_line(player, round_count) }
  Tournament { players }
}

// The points column is about the whole line, so it goes too.
fn cut_line(player: Player, round_count: Size) -> Player {
  claim is_cut_line(player, round_count, result)
  claim result.points() == total_points(player.entries.first_items(round_count))

  entries = without_end_blanks(player.entries.first_items(round_count))
  Player { ..player, stated_points: none, entries }
}

proof fn what_is_left_agrees(whole: Tournament, round_count: Size, part: Tournament) {
  require agrees_but_for_pairings(whole, round_count), is_cut_off(whole, round_count, part)
  claim agrees(part)

  prove every number: Number, round: Size {
    if round < round_count { part.entry(number, round) == whole.entry(number, round) }
  }
}
