// A whole report: its players, and everything else that's needed to write it again.
import ./layout
import ./text_file { Encoding, LineEnding }
import ./tournament { Tournament }

// A line that isn't a player's, such as the tournament's name or a team.
pub data OtherLine { line_number: Int, text: Text }

// The three characters that say what kind of line it is.
pub fn OtherLine.code(self) -> Str { @text.first_chars(3) }

pub fn OtherLine.is_comment(self) -> Bool { @code() == "###" }

// The kinds of line that never hold a start number: TRF16's tournament details, comments, and the
// pairing programs' settings for rounds, colors and scoring.
const codes_without_numbers = "012 022 032 042 052 062 072 082 092 102 112 122 132 ### XXR XXC XXS"

pub type LineKind = without_numbers | team | unknown

pub fn OtherLine.kind(self) -> LineKind {
  if @text.is_blank() or codes_without_numbers.words().has(@code()) {
    :without_numbers
  } else if @code() == layout.team_code {
    :team
  } else {
    :unknown
  }
}

// All that a report has besides its players.
pub data Frame {
  encoding: Encoding,
  line_ending: LineEnding,
  // The other lines that come before the first player.
  header: List<OtherLine>,
  footer: List<OtherLine>,
}

pub data Report { frame: Frame, tournament: Tournament }
