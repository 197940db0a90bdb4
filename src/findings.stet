// Puts what's wrong with a report into words.
import printf
import unicode
import ./agreement { Conflict, lists_every_fault }
import ./entries { Number, opponent_text, points_text, total_points }
import ./layout { Field }
import ./repairs { Mentions, Repair }
import ./tournament { Tournament }

pub data Findings { is_clean: Bool, text: Text }

// Every points column is blank, or the sum of its line's results.
pub spec fn totals_add_up(tournament: Tournament) -> Bool {
  every _, player in tournament.players {
    if player.stated_points is some(stated) { stated == total_points(player.entries) }
  }
}

pub fn check(tournament: Tournament) -> Findings {
  claim result.is_clean == (agreement.agrees(tournament) and totals_add_up(tournament))

  conflicts = agreement.find_conflicts(tournament)
  totals = wrong_totals(tournament)
  Findings {
    is_clean: conflicts.is_empty() and totals.is_empty(),
    text: describe_all(tournament, conflicts, totals),
  }
}

// Returns a message for each points column that isn't the sum of its line's results.
pub fn wrong_totals(tournament: Tournament) -> List<Text> {
  claim result.is_empty() == totals_add_up(tournament)

  tournament.players.filter_map((number, player) => {
    stated = try player.stated_points
    if stated == player.points() { return none }
    place = "line {player.line_number}, column {layout.points_span.first}"
    "{place}: {label(tournament, number)} has {points_text(stated)} points, "
      + "but the results add up to {points_text(player.points())}"
  })
}

fn describe_all(tournament: Tournament, conflicts: [Conflict], totals: [Text]) -> Text {
  proved require lists_every_fault(conflicts, tournament)

  var paragraphs = group_conflicts(tournament, conflicts).map(group => describe(tournament, group))
  summary = "{paragraphs.size.with_noun("conflict", "conflicts")} and "
    + "{totals.size.with_noun("wrong total", "wrong totals")} in "
    + "{tournament.players.size.with_noun("player", "players")} and "
    + "{tournament.round_count().with_noun("round", "rounds")}.\n"
  if not totals.is_empty() { paragraphs.push(totals.join("\n") + "\n") }
  paragraphs.push(summary)
  paragraphs.join("\n")
}

// Faulty entries that are shown as one conflict, since the same repairs settle them all.
type Group { conflicts: List<Conflict>, repairs: List<Repair> }

// A mistyped opponent puts a fault on both players' lines, and this brings the two together.
fn group_conflicts(tournament: Tournament, conflicts: [Conflict]) -> List<Group> {
  proved require lists_every_fault(conflicts, tournament)

  mentions = Mentions.among(tournament, conflicts)
  var groups = List<Group>(), positions = Map<List<Repair>, Size>()
  for conflict in conflicts {
    if is_second_side(tournament, conflict) { continue }
    found = repairs.find_repairs(tournament, conflict, mentions)
    if positions.get(found) is some(position) {
      groups[position].conflicts.push(conflict)
    } else {
      if not found.is_empty() { positions[found] = groups.size }
      groups.push(Group { conflicts: [conflict], repairs: found })
    }
  }

  groups
}

// When two players name each other and still disagree, both have the fault, but it's one conflict.
fn is_second_side(tournament: Tournament, conflict: Conflict) -> Bool {
  conflict.fault.is_mutual()
    and tournament.opponent(conflict.number, conflict.round) is some(opponent)
    and opponent < conflict.number
}

fn describe(tournament: Tournament, group: Group) -> Text {
  group.conflicts.map(conflict => headline(tournament, conflict)).join("")
    + quote_entries(tournament, group.conflicts)
    + list_repairs(tournament, group.repairs)
}

fn headline(tournament: Tournament, conflict: Conflict) -> Text {
  player = label(tournament, conflict.number)
  opponent = tournament.opponent(conflict.number, conflict.round)
      .map(number => label(tournament, number))
    else "nobody"
  problem = match conflict.fault {
    :game_without_opponent => "{player} has the result of a played game, but no opponent"
    :color_without_opponent => "{player} has a color, but no opponent"
    :own_opponent => "{player} is their own opponent"
    :unknown_opponent => "{player} names {opponent}, who isn't in the report"
    :not_named_back => "{player} names {opponent}, who doesn't name them back"
    :colors_clash => "{player} and {opponent} don't have opposite colors"
    :results_clash => "{player} and {opponent} don't have compatible results"
    :colors_and_results_clash =>
      "{player} and {opponent} have neither opposite colors nor compatible results"
  }

  "Round {conflict.round + 1}: {problem}\n"
}

// Shows what each line in the conflict says about its round.
fn quote_entries(tournament: Tournament, conflicts: [Conflict]) -> Text {
  round = conflicts[0].round
  var numbers = List<Number>()
  for conflict in conflicts {
    numbers.push_unique(conflict.number)
    if tournament.opponent(conflict.number, round) is some(other) { numbers.push_unique(other) }
  }

  rows = numbers.filter_map(number => {
    player = try tournament.players.get(number)
    row: List<Text> = [
      "  line {player.line_number}",
      label(tournament, number),
      player.entry(round).text().trim_end(),
    ]
    row
  })

  unicode.format_table(rows, [])
}

fn list_repairs(tournament: Tournament, found: [Repair]) -> Text {
  if found.is_empty() { return "  No change to a single field settles this.\n" }

  var text = ""
  for index, repair in found.sorted_by(repair => not repair.fits_stated_points(tournament)) {
    lead = if index == 0 { "Repair:" } else { "    or:" }
    hint = if repair.fits_stated_points(tournament) { " (fits the points column)" } else { "" }
    text.add("  {lead} {describe_repair(tournament, repair)}{hint}\n")
  }

  text
}

fn describe_repair(tournament: Tournament, repair: Repair) -> Text {
  player = tournament.player(repair.number)
  (field, value): (Field, Text) = match repair.change {
    :opponent(opponent) => (:opponent, opponent_text(opponent))
    :color(color) => (:color, "{color.symbol}")
    :outcome(outcome) => (:outcome, "{outcome.symbol}")
  }

  place = "line {player.line_number}, column {field.span(repair.round).first}"
  "{place}: change the {field.title} of #{repair.number} to {value}"
}

// Names a player in a way that's safe to print.
pub fn label(tournament: Tournament, number: Number) -> Text {
  player = tournament.players.get(number) else return "#{number}"
  printf.replace_control_chars("#{number} {player.name}".trim_end())
}
