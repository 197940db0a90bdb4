// The players of a tournament, and what their lines say, whether or not those agree.
import ./entries {
  Entries, Entry, HalfPoints, Number, blank_entry, total_points, without_end_blanks,
}

pub data Player {
  line_number: Int,
  name: Text,
  // The columns from sex to birth date, exactly as they were written.
  details: Text,
  is_rated: Bool,
  // What the points column says, unless it's blank.
  stated_points: HalfPoints?,
  entries: Entries,
}

// Rounds count from 0, until they're shown.
pub fn Player.entry(self, round: Size) -> Entry {
  if round < @entries.size { @entries[round] } else { blank_entry }
}

pub fn Player.set_entry(edit self, round: Size, entry: Entry) {
  claim every other: Size {
    @entry(other) == if other == round { entry } else { (old self).entry(other) }
  }

  var entries: List<Entry> = replace(edit @entries, [])
  entries.grow_to(round + 1, blank_entry)
  entries[round] = entry
  @entries = without_end_blanks(entries)
}

pub fn Player.points(self) -> HalfPoints {
  // Every claim about points relies on this. They come from the results, and nothing else.
  claim result == total_points(@entries)

  total_points(@entries)
}

pub data Tournament { players: Map<Number, Player> }

// Returns none if nobody has that number.
pub fn Tournament.entry(self, number: Number, round: Size) -> Entry? {
  // Every rule about a game looks it up here. A round that a line doesn't reach says nothing.
  claim (result is not none) == @players.has(number)
  claim if result is some(found) {
    if @players[number].entries.get(round) is some(written) {
      found == written
    } else {
      found.opponent is none and found.color == :neither and found.outcome == :blank
    }
  }

  player = try @players.get(number)
  player.entry(round)
}

pub fn Tournament.opponent(self, number: Number, round: Size) -> Number? {
  // The claims about who names whom rely on this.
  claim if @entry(number, round) is some(entry) { result == entry.opponent } else { result is none }

  (try @entry(number, round)).opponent
}

pub fn Tournament.round_count(self) -> Size {
  @players.map((_, player) => player.entries.size).max() else 0
}

// For a number that's known to be in the tournament.
pub fn Tournament.player(self, number: Number) -> read Player {
  @players.get(number) else panic("the number is a player's")
}
