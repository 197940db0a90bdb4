// The conflicts that `repair` has yet to try. Searching from the top after each change would be
// quadratic, so one that's passed over only comes up again if a change bears on it.
import ./agreement { Conflict }
import ./draft { Amendment }
import ./entries { Number, blank_entry }
import ./left_off
import ./repairs { Mentions, Repair }
import ./tournament { Tournament }

// A round and a start number. These sort in the order that `check` lists conflicts.
pub type Place = (Size, Number)

fn is_earlier(a: Place, b: Place) -> Bool { a < b }

pub type Agenda {
  waiting: Heap<Place>,
  // The repairs that are left for each player whom several lines name. Thousands of lines may, so
  // it would be slow to find them all again each time that one of those lines is settled.
  choices: Map<Place, Set<Repair>>,
}

pub fn Agenda.new(conflicts: [Conflict]) -> Agenda {
  places = conflicts.map(conflict => (conflict.round, conflict.number))
  Agenda { waiting: Heap.of(places, is_earlier), choices: Map() }
}

pub fn Agenda.take_first(edit self) -> Place? { @waiting.pop(is_earlier) }

fn Agenda.add(edit self, round: Size, number: Number) { @waiting.push((round, number), is_earlier) }

// `found` has the repairs that `check` would list for the conflict.
pub fn Agenda.pass_over(edit self, conflict: Conflict, found: [Repair], mentions: Mentions) {
  Conflict { round, number, .. } = conflict
  if mentions.of(number, round).size > 1 { @choices[(round, number)] = Set.of(found) }
}

// Brings back the conflicts that may be settled now that this change has been made.
pub fn Agenda.follow(edit self, change: Amendment, tournament: Tournament, mentions: Mentions) {
  Amendment { number, round, .. } = change
  if change.now.opponent is some(opponent) {
    for (a, b) in [(number, opponent), (opponent, number)] {
      // This player is taken, so whoever else names them may have one repair fewer.
      for other in mentions.of(a, round) { @add(round, other) }

      // A game is only filled in if no conflict holds it back, and two lines already reach its
      // round, so that frees no other.
      if change.step is :only_repair { @add_games_left_off(tournament, a, b) }
    }
  }

  if change.was.opponent is some(dropped) and tournament.players.has(dropped) {
    named_by = mentions.of(dropped, round)
    lost = Repair { number: dropped, round, change: :opponent(number) }
    if @comes_down_to_one(lost) or named_by.is_empty() { @add(round, dropped) }
    if named_by is [last] { @add(round, last) }
    @add_games_left_off(tournament, dropped, number)
  }
}

// Strikes a repair off its player's choices, and returns whether that has left just one.
fn Agenda.comes_down_to_one(edit self, lost: Repair) -> Bool {
  edit choices = @choices.get((lost.round, lost.number)) else return false
  choices.swap_remove(lost) and choices.size == 1
}

// These games were held back for as long as the opponent's line named this player in a conflict.
fn Agenda.add_games_left_off(edit self, tournament: Tournament, number: Number, opponent: Number) {
  if left_off.names_in_a_conflict(tournament, opponent, number) { return }
  theirs = tournament.player(opponent)
  for round, entry in tournament.player(number).entries {
    if entry.opponent == opponent and theirs.entry(round) == blank_entry { @add(round, number) }
  }
}
