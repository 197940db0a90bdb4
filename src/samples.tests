// Helpers that build reports for the tests.
import ./reader
import ./tournament { Tournament }

// `rounds` is written as in a report, as in "0002 w 1  0003 b =".
pub fn player_line(number: Int, name: Str, rounds: Str, points: Str = "") -> Text {
  start = "001 {"{number}".pad_start(4)}      {name}{" ".repeat(66 - name.char_count())}"
  "{start}{points.pad_start(4)}       {rounds}".trim_end() + "\n"
}

pub const names: List<Text> = ["Ann", "Bob", "Cy", "Di", "Ed", "Flo", "Gus", "Hal"]

// Gives the players the numbers 1, 2, 3 and so on.
pub fn report_text(lines: [Str]) -> Text {
  var text = ""
  for index, rounds in lines { text.add(player_line(index + 1, names[index], rounds)) }
  text
}

pub fn tournament_of(lines: [Str]) -> Tournament {
  reader.read_report(report_text(lines)).tournament
}

// Returns why the report can't be read, or nothing if it can.
pub fn messages_for(text: Str) -> List<Text> {
  _ = reader.read_report(text) catch e { return e.messages }
  []
}
