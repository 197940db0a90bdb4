// Settles the conflicts that leave no choice.
import ./agreement { Conflict, fault_at, find_conflicts }
import ./draft { Amendment, Draft }
import ./entries { Number, blank_entry }
import ./left_off
import ./repairs { Mentions, Repair }
import ./rulings { Rulings }
import ./tournament { Tournament }

// A round and a start number. These sort in the order that `check` lists conflicts.
type Place = (Size, Number)

fn is_earlier(a: Place, b: Place) -> Bool { a < b }

// Each change is for the first conflict that can be settled. Searching from the top every time
// would be quadratic, so a conflict that's passed over is only tried again if a change bears on it.
pub fn settle_conflicts(edit draft: Draft, rulings: Rulings) {
  conflicts = find_conflicts(draft.tournament)
  var mentions = Mentions.among(draft.tournament, conflicts)
  var waiting = Heap.of(conflicts.map(conflict => (conflict.round, conflict.number)), is_earlier)
  while waiting.pop(is_earlier) is some((round, number)) {
    fault = fault_at(draft.tournament, number, round) else continue
    change =
      find_change(draft.tournament, Conflict { round, number, fault }, mentions) else continue
    if rulings.has((change.number, round)) { continue }

    draft.set(change.number, round, change.now, change.step)
    if change.was.opponent is some(named) { mentions.remove(change.number, named, round) }
    for place in affected_by(change, draft.tournament, mentions) { waiting.push(place, is_earlier) }
  }
}

fn find_change(tournament: Tournament, conflict: Conflict, mentions: Mentions) -> Amendment? {
  round = conflict.round
  if left_off.find_other_side(tournament, conflict.number, round, mentions) is some((number, now)) {
    return Amendment { number, round, was: blank_entry, now, step: :left_off }
  }

  [Repair { number, change, .. }] =
    repairs.find_repairs(tournament, conflict, mentions) else return none
  was = tournament.player(number).entry(round)
  if change == :opponent(none) or (change is :outcome(_) and was.outcome != :blank) { return none }
  Amendment { number, round, was, now: change.applied_to(was), step: :only_repair }
}

// Returns the places of the conflicts that may be settled now that this change has been made.
fn affected_by(change: Amendment, tournament: Tournament, mentions: Mentions) -> List<Place> {
  Amendment { number, round, .. } = change
  var places = List<Place>()
  if change.now.opponent is some(opponent) {
    // These two are taken, so whoever else names one of them has one repair fewer.
    for (a, b) in [(number, opponent), (opponent, number)] {
      for other in mentions.of(a, round) { places.push((round, other)) }
      places.append(games_left_off(tournament, a, b))
    }
  }

  if change.was.opponent is some(dropped) and tournament.players.has(dropped) {
    places.push((round, dropped))
    if mentions.of(dropped, round) is [last] { places.push((round, last)) }
    places.append(games_left_off(tournament, dropped, number))
  }

  places
}

// A conflict in which `opponent` named this player may have kept these from being filled in.
fn games_left_off(tournament: Tournament, number: Number, opponent: Number) -> List<Place> {
  theirs = tournament.player(opponent)
  var places = List<Place>()
  for round, entry in tournament.player(number).entries {
    if entry.opponent == opponent and theirs.entry(round) == blank_entry {
      places.push((round, number))
    }
  }

  places
}
