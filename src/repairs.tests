import ./agreement { find_conflicts }
import ./samples { tournament_of }

// The repairs for the first conflict, which is in round 1.
fn repairs_for(lines: [Str]) -> List<(Int, Change)> {
  tournament = tournament_of(lines)
  conflicts = find_conflicts(tournament)
  find_repairs(tournament, conflicts[0], Mentions.among(tournament, conflicts))
    .map(repair => (Int(repair.number), repair.change))
}

test "either side of a clash may be the wrong one" {
  expect repairs_for(["0002 w 1", "0001 w 0"]) == [(1, :color(:black)), (2, :color(:black))]
  expect repairs_for(["0002 w 1", "0001 b ="]) == [(1, :outcome(:draw)), (2, :outcome(:loss))]
  expect repairs_for(["0002 w 1", "0001 b  "]) == [(2, :outcome(:loss))]
}

test "a mistyped opponent is found from the line that names the player" {
  expect repairs_for(["0003 w 1", "0001 b 0", "0004 b 0", "0003 w 1"]) == [(1, :opponent(2))]
  expect repairs_for(["{each("0000", "0001", "0020")} w 1", "0001 b 0"]) == [(1, :opponent(2))]
}

test "a forfeit that only one line pairs can be settled on either" {
  expect repairs_for(["0002 - +", "0000 - -"]) == [(2, :opponent(1)), (1, :opponent(none))]
}

test "a sound game is never taken apart" {
  expect repairs_for(["0002 w 1", "0003 b 0", "0002 w 1"]) == []
}

test "two players who name each other aren't parted for a third, even if they disagree" {
  tournament = tournament_of(["0002 w 1", "0001 b -", "0001 b 0"])
  conflicts = find_conflicts(tournament)
  expect conflicts[2].number == 3
  expect find_repairs(tournament, conflicts[2], Mentions.among(tournament, conflicts)) == []
}

test "two wrong fields have no single repair" {
  expect repairs_for(["0002 w 1", "0001 w 1"]) == []
  expect repairs_for(["0000 - 1", "0001 b 0"]) == []
}

fn with_repair(tournament: Tournament, repair: Repair) -> Tournament {
  var after = copy tournament
  edit player = after.players.get(repair.number) else panic("the number is a player's")
  player.set_entry(repair.round, repair.change.applied_to(player.entry(repair.round)))
  after
}

fn every_change() -> List<Change> {
  var changes: List<Change> = [:opponent(none)]
  for number in 1..=6 { changes.push(:opponent(number)) }
  for color in Color.all { changes.push(:color(color)) }
  for outcome in Outcome.all { changes.push(:outcome(outcome)) }
  changes
}

const sound_round: List<Str> = ["0002 w 1", "0001 b 0", "0004 - +", "0003 - -", "0000 - H"]

test "any one slip that makes a conflict is undone by a suggestion" {
  original = tournament_of(sound_round)
  for number in 1..=5 {
    for change in every_change() {
      damaged = with_repair(original, Repair { number, round: 0, change })
      conflicts = find_conflicts(damaged)
      mentions = Mentions.among(damaged, conflicts)
      suggested = conflicts.flat_map(conflict => find_repairs(damaged, conflict, mentions))
      expect conflicts.is_empty()
        or suggested.any(repair => with_repair(damaged, repair) == original)
    }
  }
}

// The players who name each other in round 1.
fn pairs_in(tournament: Tournament) -> Set<(Number, Number)> {
  Set.of(tournament.players.filter_map((number, _) => {
    other = try tournament.opponent(number, 0)
    if number < other and tournament.opponent(other, 0) == number { (number, other) } else { none }
  }))
}

// Tries every change to every line, and checks the whole round again after each.
fn model_repairs(before: Tournament, faulty: Number) -> Set<Repair> {
  was_faulty = find_conflicts(before).map(conflict => conflict.number)
  named_by = before.players.keys()
    .filter(other => { other != faulty and before.opponent(other, 0) == faulty })
  var repairs = Set<Repair>()
  for number in before.players.keys() {
    for change in every_change() {
      if change == :outcome(:blank) { continue }
      repair = Repair { number, round: 0, change }
      after = with_repair(before, repair)
      if not pairs_in(after).has_all(pairs_in(before)) { continue }
      if after.opponent(faulty, 0) is none and not named_by.is_empty() { continue }
      if find_conflicts(after).all(left => left.number != faulty and was_faulty.has(left.number)) {
        repairs.add(repair)
      }
    }
  }

  repairs
}

fn expect_model_repairs(tournament: Tournament) {
  conflicts = find_conflicts(tournament)
  for conflict in conflicts {
    found = find_repairs(tournament, conflict, Mentions.among(tournament, conflicts))
    expect Set.of(found) == model_repairs(tournament, conflict.number)
    expect Set.of(found).size == found.size
  }
}

type SampleNumber = Int where 1 <= it <= 5

test "the suggestions are those of a search through every field" (slips: [(SampleNumber, u8); 3]) {
  changes = every_change()
  var tournament = tournament_of(sound_round)
  for (number, choice) in slips {
    change = changes[Int(choice) % changes.size]
    tournament = with_repair(tournament, Repair { number, round: 0, change })
    expect_model_repairs(tournament)
  }
}

// Three drawn slips seldom leave two players who disagree, and a third who names one of them.
test "the suggestions are the search's when a third line names either of two players" {
  first = "0002 {each("w 1", "w +", "- +")}"
  second = "0001 {each("b 0", "w 0", "b -", "- -")}"
  third = "{each("0001", "0002")} {each("b 0", "w 1", "b -", "- -")}"
  expect_model_repairs(tournament_of([first, second, third]))
}
