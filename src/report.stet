// A whole report: its players, and everything else that's needed to write it again.
import ./tournament { Tournament }

// A file that isn't UTF-8 is read as Latin-1, which has a character for every byte. So names in any
// single-byte encoding are written back unchanged.
pub type Encoding = utf8 | latin1

pub table LineEnding | text: Str {
  lf                 | "\n"
  crlf               | "\r\n"
  cr                 | "\r"
}

// A line that isn't a player's, such as the tournament's name or a team.
pub data OtherLine { line_number: Int, text: Text }

// The three characters that say what kind of line it is.
pub fn OtherLine.code(self) -> Str { @text.first_chars(3) }

// All that a report has besides its players.
pub data Frame {
  encoding: Encoding,
  line_ending: LineEnding,
  // The other lines that come before the first player.
  header: List<OtherLine>,
  footer: List<OtherLine>,
}

pub data Report { frame: Frame, tournament: Tournament }
