// Settles the conflicts that leave no choice, each time taking the first in `check`'s order.
import ./agenda { Agenda }
import ./agreement { Conflict, fault_at, find_conflicts }
import ./draft { Amendment, Draft }
import ./entries { blank_entry }
import ./left_off
import ./repairs { Mentions, Repair }
import ./rulings { Rulings }
import ./tournament { Tournament }

pub fn settle_conflicts(edit draft: Draft, rulings: Rulings) {
  conflicts = find_conflicts(draft.tournament)
  var mentions = Mentions.among(draft.tournament, conflicts), agenda = Agenda(conflicts)
  while agenda.take_first() is some((round, number)) {
    fault = fault_at(draft.tournament, number, round) else continue
    conflict = Conflict { round, number, fault }
    found = repairs.find_repairs(draft.tournament, conflict, mentions)
    proposed =
      fill_in(draft.tournament, conflict, mentions) else only_repair(draft.tournament, found)
    if proposed is some(change) and not rulings.has((change.number, round)) {
      draft.set(change.number, round, change.now, change.step)
      if change.was.opponent is some(named) { mentions.remove(change.number, named, round) }
      agenda.follow(change, draft.tournament, mentions)
    } else {
      agenda.pass_over(conflict, found, mentions)
    }
  }
}

fn fill_in(tournament: Tournament, conflict: Conflict, mentions: Mentions) -> Amendment? {
  round = conflict.round
  (number, now) = try left_off.find_other_side(tournament, conflict.number, round, mentions)
  Amendment { number, round, was: blank_entry, now, step: :left_off }
}

fn only_repair(tournament: Tournament, found: [Repair]) -> Amendment? {
  [Repair { number, round, change }] = found else return none
  was = tournament.player(number).entry(round)
  if change == :opponent(none) or (change is :outcome(_) and was.outcome != :blank) { return none }
  Amendment { number, round, was, now: change.applied_to(was), step: :only_repair }
}
