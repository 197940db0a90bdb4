// Settles the conflicts that leave no choice, each time taking the first in `check`'s order.
import ./agenda { Agenda }
import ./agreement {
  Conflict, agrees_at, fault_at, find_conflicts, games_stay_kept, is_agreed_game,
  keeps_agreed_games,
}
import ./draft { Amendment, Draft, is_set }
import ./entries { Number, blank_entry }
import ./left_off
import ./repairs { Mentions, Repair, is_applied }
import ./rulings { Rulings }
import ./tournament { Tournament }

// Every result is still there, in the same round.
pub spec fn keeps_results(before: Tournament, after: Tournament) -> Bool {
  every number: Number, round: Size {
    if before.entry(number, round) is some(was) and was.outcome != :blank {
      after.entry(number, round) is some(now) and now.outcome == was.outcome
    }
  }
}

spec fn keeps_ruled(before: Tournament, after: Tournament, rulings: Rulings) -> Bool {
  every number: Number, round: Size {
    if rulings.has((number, round)) { after.entry(number, round) == before.entry(number, round) }
  }
}

pub fn settle_conflicts(edit draft: Draft, rulings: Rulings) {
  claim keeps_agreed_games(old draft.tournament, draft.tournament)
  claim keeps_results(old draft.tournament, draft.tournament)
  claim keeps_ruled(old draft.tournament, draft.tournament, rulings)

  conflicts = find_conflicts(draft.tournament)
  longest_first = left_off.longest_lines_first(draft.tournament)
  var mentions = Mentions.among(draft.tournament, conflicts), agenda = Agenda(conflicts)
  while agenda.take_first() is some((round, number)) {
    // The mentions are kept up to date, as `find_repairs` needs, and each change keeps the claims.
    invariant mentions.cover(draft.tournament)
    invariant keeps_agreed_games(old draft.tournament, draft.tournament)
    invariant keeps_results(old draft.tournament, draft.tournament)
    invariant keeps_ruled(old draft.tournament, draft.tournament, rulings)

    fault = fault_at(draft.tournament, number, round) else continue
    conflict = Conflict { round, number, fault }
    found = repairs.find_repairs(draft.tournament, conflict, mentions)
    proposed = fill_in(draft.tournament, conflict, mentions, longest_first)
      else only_repair(draft.tournament, found)
    if proposed is some(change) and not rulings.has((change.number, round)) {
      spec before = draft.tournament
      spec listed = mentions
      prove is_safe(before, change) and change.round == round
      draft.set(change.number, round, change.now, change.step)
      if change.was.opponent is some(named) { mentions.remove(change.number, named, round) }
      proof still_covers(before, change, draft.tournament, listed, mentions)
      proof games_stay_kept(old draft.tournament, before, draft.tournament)
      agenda.follow(change, draft.tournament, mentions)
    } else {
      agenda.pass_over(conflict, found, mentions)
    }
  }
}

// The change spares agreed games and written results, settles its entry, and spoils no other.
spec fn is_safe(before: Tournament, change: Amendment) -> Bool {
  before.entry(change.number, change.round) == change.was
    and not is_agreed_game(before, change.number, change.round)
    and (change.was.outcome == :blank or change.now.outcome == change.was.outcome)
    and every after: Tournament {
      if is_set(before, change.number, change.round, change.now, after) {
        agrees_at(after, change.number, change.round) and every number: Number, round: Size {
          if agrees_at(before, number, round) { agrees_at(after, number, round) }
        }
      }
    }
}

proof fn still_covers(
  before: Tournament,
  change: Amendment,
  after: Tournament,
  had: Mentions,
  has: Mentions,
) {
  require is_safe(before, change), is_set(before, change.number, change.round, change.now, after)
  require had.cover(before)
  require every other: Number, player: Number, at: Size {
    if had.of(player, at).has(other) and (other != change.number or at != change.round) {
      has.of(player, at).has(other)
    }
  }

  claim has.cover(after)
}

fn fill_in(
  tournament: Tournament,
  conflict: Conflict,
  mentions: Mentions,
  longest_first: [Number],
) -> Amendment? {
  claim if result is some(change) {
    is_safe(tournament, change) and change.round == conflict.round
  }

  round = conflict.round
  (number, now) =
    try left_off.find_other_side(tournament, conflict.number, round, mentions, longest_first)
  Amendment { number, round, was: blank_entry, now, step: :left_off }
}

fn only_repair(tournament: Tournament, found: [Repair]) -> Amendment? {
  proved require every repair in found {
    not is_agreed_game(tournament, repair.number, repair.round)
  }

  proved require every repair in found, after: Tournament {
    if is_applied(tournament, repair, after) {
      agrees_at(after, repair.number, repair.round) and every number: Number, round: Size {
        if agrees_at(tournament, number, round) { agrees_at(after, number, round) }
      }
    }
  }

  claim if result is some(change) {
    is_safe(tournament, change) and change.round == found[0].round
  }

  [Repair { number, round, change }] = found else return none
  was = tournament.player(number).entry(round)
  if change == :opponent(none) or (change is :outcome(_) and was.outcome != :blank) { return none }
  Amendment { number, round, was, now: change.applied_to(was), step: :only_repair }
}
