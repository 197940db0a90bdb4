// Finds the changes to a single field that would settle a conflict.
import ./agreement { Conflict, agrees_at, fault_in, is_agreed_game, lists_every_fault }
import ./entries { Color, Entry, Number, Outcome }
import ./tournament { Tournament }

pub type Change = opponent(Number?) | color(Color) | outcome(Outcome)

pub fn Change.applied_to(self, entry: Entry) -> Entry {
  // At most one field changes.
  claim [
    result.opponent == entry.opponent,
    result.color == entry.color,
    result.outcome == entry.outcome,
  ].count(is_kept => is_kept) >= 2

  // It's the field that the repair names, and it gets the repair's value.
  claim match self {
    :opponent(opponent) => result.opponent == opponent
    :color(color) => result.color == color
    :outcome(outcome) => result.outcome == outcome
  }

  match self {
    :opponent(opponent) => Entry { ..entry, opponent }
    :color(color) => Entry { ..entry, color }
    :outcome(outcome) => Entry { ..entry, outcome }
  }
}

pub data Repair { number: Number, round: Size, change: Change }

// `after` is `before` with the repair typed in.
pub spec fn is_applied(before: Tournament, repair: Repair, after: Tournament) -> Bool {
  every number: Number, round: Size {
    after.entry(number, round)
      == if number == repair.number and round == repair.round {
        before.entry(number, round).map(entry => repair.change.applied_to(entry))
      } else {
        before.entry(number, round)
      }
  }
}

spec fn name_each_other(tournament: Tournament, a: Number, b: Number, round: Size) -> Bool {
  a != b and tournament.opponent(a, round) == b and tournament.opponent(b, round) == a
}

spec fn is_stranded(tournament: Tournament, number: Number, round: Size) -> Bool {
  tournament.opponent(number, round) is none
    and any other: Number { tournament.opponent(other, round) == number }
}

// Who names each player as their opponent, in each round.
pub type Mentions { by_opponent: Map<(Number, Size), List<Number>> }

pub fn Mentions.of(self, number: Number, round: Size) -> [Number] {
  @by_opponent.get((number, round)) else []
}

// Every player that another's faulty entry names has that one's mention in that round.
pub spec fn Mentions.cover(self, tournament: Tournament) -> Bool {
  every number: Number, round: Size {
    if not agrees_at(tournament, number, round)
        and tournament.opponent(number, round) is some(named)
        and named != number {
      @of(named, round).has(number)
    }
  }
}

// Only a faulty entry matters here, since the two sides of a sound game are never repaired.
pub fn Mentions.among(tournament: Tournament, conflicts: [Conflict]) -> Mentions {
  proved require lists_every_fault(conflicts, tournament)
  claim result.cover(tournament)

  var by_opponent = Map<(Number, Size), List<Number>>()
  for index, conflict in conflicts {
    invariant every done in conflicts[..index] {
      if tournament.opponent(done.number, done.round) is some(named) and named != done.number {
        by_opponent.get((named, done.round)) is some(numbers) and numbers.has(done.number)
      }
    }

    opponent = tournament.opponent(conflict.number, conflict.round) else continue
    if opponent == conflict.number { continue }
    by_opponent.get_or_insert((opponent, conflict.round), []).push(conflict.number)
  }

  Mentions { by_opponent }
}

// For a player whose entry, which named `named`, has been settled.
pub fn Mentions.remove(edit self, number: Number, named: Number, round: Size) {
  claim every other: Number, player: Number, at: Size {
    if (old self).of(player, at).has(other) and (other != number or at != round) {
      @of(player, at).has(other)
    }
  }

  if edit @by_opponent.get((named, round)) is some(numbers) {
    numbers.retain(other => other != number)
  }
}

pub fn find_repairs(
  tournament: Tournament,
  conflict: Conflict,
  mentions: Mentions,
) -> List<Repair> {
  proved require mentions.cover(tournament)

  // Each repair settles the conflict, and every entry that agreed before it still does.
  claim every repair in result, after: Tournament {
    if is_applied(tournament, repair, after) {
      agrees_at(after, conflict.number, conflict.round) and every number: Number, round: Size {
        if agrees_at(tournament, number, round) { agrees_at(after, number, round) }
      }
    }
  }

  // It's to an entry of the conflict's round, which then agrees, and which wasn't an agreed game.
  claim every repair in result, after: Tournament {
    if is_applied(tournament, repair, after) { agrees_at(after, repair.number, repair.round) }
  }

  claim every repair in result {
    repair.round == conflict.round
      and (agrees_at(tournament, conflict.number, conflict.round)
        or not is_agreed_game(tournament, repair.number, repair.round))
  }

  // Any two players who name each other still do, whether or not the conflict is theirs.
  claim every repair in result, after: Tournament {
    if is_applied(tournament, repair, after) {
      every a: Number, b: Number, round: Size {
        if name_each_other(tournament, a, b, round) { name_each_other(after, a, b, round) }
      }
    }
  }

  // The repaired line and the conflict's are left without an opponent only if nobody names them.
  claim every repair in result, after: Tournament {
    if is_applied(tournament, repair, after) {
      not is_stranded(after, repair.number, repair.round)
        and not is_stranded(after, conflict.number, conflict.round)
    }
  } by {
    // Without these steps, only a long search finds the proof.
    sound_line_is_not_stranded(tournament, repair, after, repair.number, mentions)
    sound_line_is_not_stranded(tournament, repair, after, conflict.number, mentions)
  }

  candidates(tournament, conflict, mentions)
    .filter(repair => settles(tournament, conflict, repair, mentions))
}

// Proposes the changes that could settle a conflict, for `find_repairs` to judge.
fn candidates(tournament: Tournament, conflict: Conflict, mentions: Mentions) -> List<Repair> {
  Conflict { number, round, fault } = conflict
  opponent = tournament.opponent(number, round)
  if fault.is_mutual() and opponent is some(other) {
    return color_and_result_changes(number, round) + color_and_result_changes(other, round)
  }

  named_by = mentions.of(number, round)
  var repairs = named_by.map(other => Repair { number, round, change: :opponent(other) })
  if opponent is some(other) {
    repairs.push(Repair { number: other, round, change: :opponent(number) })
  }

  if named_by.is_empty() {
    repairs.push(Repair { number, round, change: :opponent(none) })
    repairs.append(color_and_result_changes(number, round))
  }

  repairs
}

// A blank result means the same as Z, so it isn't proposed as well.
fn color_and_result_changes(number: Number, round: Size) -> List<Repair> {
  Color.all.map(color => Repair { number, round, change: :color(color) })
    + Outcome.all
      .filter(outcome => outcome != :blank)
      .map(outcome => Repair { number, round, change: :outcome(outcome) })
}

fn settles(tournament: Tournament, conflict: Conflict, repair: Repair, mentions: Mentions) -> Bool {
  repair.round == conflict.round
    and not repair.parts_a_pair(tournament)
    and is_sound_after(tournament, repair, repair.number, mentions)
    and is_sound_after(tournament, repair, conflict.number, mentions)
}

// Two lines that name each other are better evidence of who met than a third line is.
fn Repair.parts_a_pair(self, tournament: Tournament) -> Bool {
  @change is :opponent(_)
    and tournament.opponent(@number, @round) is some(other)
    and other != @number
    and tournament.opponent(other, @round) == @number
}

fn is_sound_after(
  tournament: Tournament,
  repair: Repair,
  number: Number,
  mentions: Mentions,
) -> Bool {
  entry = entry_after(tournament, repair, number) else return false
  fault_in(number, entry, other => entry_after(tournament, repair, other)) is none
    and (entry.opponent is not none or mentions.of(number, repair.round).is_empty())
}

// Whoever names a player with no mention is in a sound game with them, and no repair parts those.
proof fn sound_line_is_not_stranded(
  before: Tournament,
  repair: Repair,
  after: Tournament,
  number: Number,
  mentions: Mentions,
) {
  require mentions.cover(before), not repair.parts_a_pair(before)
  require is_sound_after(before, repair, repair.number, mentions)
  require is_sound_after(before, repair, number, mentions)
  claim if is_applied(before, repair, after) { not is_stranded(after, number, repair.round) }
}

fn entry_after(tournament: Tournament, repair: Repair, number: Number) -> Entry? {
  entry = try tournament.entry(number, repair.round)
  if number == repair.number { repair.change.applied_to(entry) } else { entry }
}

// When two results clash, the points column is a hint about which of them was mistyped.
pub fn Repair.fits_stated_points(self, tournament: Tournament) -> Bool {
  :outcome(outcome) = @change else return false
  player = tournament.player(@number)
  player.stated_points
    == player.points() - player.entry(@round).outcome.half_points + outcome.half_points
}
