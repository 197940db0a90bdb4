// Helpers that build reports for the tests.
import ./reader
import ./tournament { Tournament }

// `rounds` is written as in a report, as in "0002 w 1  0003 b =".
pub fn player_line(number: Int, name: Str, rounds: Str, points: Str = "") -> Text {
  start = "001 {"{number}".pad_start(4)}      {name}{" ".repeat(66 - name.char_count())}"
  "{start}{points.pad_start(4)}       {rounds}".trim_end() + "\n"
}

pub const names: List<Text> = ["Ann", "Bob", "Cy", "Di", "Ed", "Flo", "Gus", "Hal"]

// Gives the players the numbers 1, 2, 3 and so on.
pub fn report_text(lines: [Str]) -> Text {
  var text = ""
  for index, rounds in lines { text.add(player_line(index + 1, names[index], rounds)) }
  text
}

pub fn tournament_of(lines: [Str]) -> Tournament {
  reader.read_report(report_text(lines)).tournament
}

// Returns why the report can't be read, or nothing if it can.
pub fn messages_for(contents: [u8]) -> List<Text> {
  _ = reader.read_report(contents) catch e { return e.messages }
  []
}

// The reasons for refusing a damaged line.
pub const stray_rounds = "this line has a player's rounds, but doesn't begin with 001"
pub const stray_player = "this looks like a player's line, but doesn't begin with 001"
pub const joined_player = "a player's line begins here, with no line break before it"

// The reports that README.md uses.
pub const submitted: Str = embed "../examples/submitted.trf"
pub const corrected: Str = embed "../examples/corrected.trf"

// No other line of `corrected` names this player, so no conflict would show that they were lost.
pub const late_entry = player_line(8, "Late, Lee", "0000 - H  0000 - H  0000 - H", points: "1.5")

// A sound round robin. Bell would have 4 points by 3-1-0, and Ames 3.
pub const quad = player_line(1, "Ames", "0002 w =  0003 b =  0004 w =")
  + player_line(2, "Bell", "0001 b =  0004 w 1  0003 b 0")
  + player_line(3, "Cruz", "0004 w 1  0001 w =  0002 w 1")
  + player_line(4, "Dunn", "0003 b 0  0002 b 0  0001 b =")

// A sound Swiss with a bye and a forfeit. Frey entered in round 2.
pub const harbour = """
  012 Harbour Open
  001    1      Ames, Ada                         2010                             3.0       0004 w 1  0002 b =  0003 w 1  0006 b =
  001    2      Bell, Ben                         1950                             2.5       0005 b 1  0001 w =  0006 b 0  0003 w 1
  001    3      Cole, Cy                          1880                             2.0       0000 - U  0004 b 1  0001 b 0  0002 b 0
  001    4      Dunn, Di                          1790                             1.0       0001 b 0  0003 w 0  0005 w +  0005 b 0
  001    5      Egan, Ed                          1700                             1.0       0002 w 0  0006 b 0  0004 b -  0004 w 1
  001    6      Frey, Flo                                                          2.5                 0005 w 1  0002 w 1  0001 w =

  """
