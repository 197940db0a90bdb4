// Helpers that build reports for the tests.
import ./reader
import ./tournament { Tournament }

// `rounds` is written as in a report, as in "0002 w 1  0003 b =".
pub fn player_line(number: Int, name: Str, rounds: Str, points: Str = "") -> Text {
  start = "001 {"{number}".pad_start(4)}      {name}{" ".repeat(66 - name.char_count())}"
  "{start}{points.pad_start(4)}       {rounds}".trim_end() + "\n"
}

pub const names: List<Text> = ["Ann", "Bob", "Cy", "Di", "Ed", "Flo", "Gus", "Hal"]

// Gives the players the numbers 1, 2, 3 and so on.
pub fn report_text(lines: [Str]) -> Text {
  var text = ""
  for index, rounds in lines { text.add(player_line(index + 1, names[index], rounds)) }
  text
}

pub fn tournament_of(lines: [Str]) -> Tournament {
  reader.read_report(report_text(lines)).tournament
}

// Returns why the report can't be read, or nothing if it can.
pub fn messages_for(text: Str) -> List<Text> {
  _ = reader.read_report(text) catch e { return e.messages }
  []
}

// The ticket's report, in which Frey entered in round 2.
pub const harbour = """
  012 Harbour Open
  001    1      Ames, Ada                         2010                             3.0       0004 w 1  0002 b =  0003 w 1  0006 b =
  001    2      Bell, Ben                         1950                             2.5       0005 b 1  0001 w =  0006 b 0  0003 w 1
  001    3      Cole, Cy                          1880                             2.0       0000 - U  0004 b 1  0001 b 0  0002 b 0
  001    4      Dunn, Di                          1790                             1.0       0001 b 0  0003 w 0  0005 w +  0005 b 0
  001    5      Egan, Ed                          1700                             1.0       0002 w 0  0006 b 0  0004 b -  0004 w 1
  001    6      Frey, Flo                                                          2.5                 0005 w 1  0002 w 1  0001 w =

  """
