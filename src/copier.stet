// Writes a corrected copy of a report, which keeps every byte that it can.
import ./agreement { Agreed, agrees }
import ./entries { Number }
import ./layout
import ./reader
import ./report { Encoding, Report }
import ./tournament { Player, Tournament }
import ./writer

const line_breaks = ascii_set("\r\n")

// `report` was read from `contents`, and `corrected` has the same players.
pub fn write_copy(contents: [u8], report: Report, corrected: Agreed) -> List<u8> {
  claim reader.read_report(result) returns copied
    and has_same_entries(copied.tournament, corrected.tournament)
    and agrees(copied.tournament)

  var lines = split_lines(contents)
  for number, was in report.tournament.players {
    now = corrected.tournament.player(number)
    if now.entries == was.entries { continue }
    edit line = lines[was.line_number - 1]
    line.text = corrected_line(line.text, report.frame.encoding, was, now)
  }

  written = lines.flat_map(line => concat([line.text, line.ending]))
  if not reads_back_as(written, corrected.tournament) { panic("the copy reads back the same") }
  written
}

// One report may mix its line endings, and its last line needn't have one.
type Line { text: List<u8>, ending: [u8] }

fn split_lines(contents: [u8]) -> List<Line> {
  var lines = List<Line>(), rest = contents
  while not rest.is_empty() {
    end = rest.find_in(line_breaks) else rest.size
    ending = rest[end..].first_items(if rest[end..].starts_with("\r\n") { 2 } else { 1 })
    lines.push(Line { text: copy rest[..end], ending })
    rest = rest[end + ending.size..]
  }

  lines
}

fn corrected_line(line: [u8], encoding: Encoding, was: Player, now: Player) -> List<u8> {
  // A byte order mark comes before the first column.
  start = line.find_bytes(layout.player_code) else panic("the line is a player's")
  var chars = decode(line[start..], encoding).trim_end().char_list()
  for round in 0..max(was.entries.size, now.entries.size) {
    if now.entry(round) == was.entry(round) { continue }
    span = layout.entry_span(round)
    chars.grow_to(span.last, ' ')
    for at, char in writer.entry_text(now.entry(round)).char_list() {
      chars[span.first - 1 + at] = char
    }
  }

  concat([line[..start], writer.encode(Text.from_chars(chars).trim_end(), encoding)])
}

fn decode(line: [u8], encoding: Encoding) -> Text {
  match encoding {
    :utf8 => line.utf8() else panic("the report is UTF-8")
    :latin1 => Text.from_latin1(line)
  }
}

spec fn has_same_entries(copied: Tournament, corrected: Tournament) -> Bool {
  every number: Number, round: Size {
    copied.entry(number, round) == corrected.entry(number, round)
  }
}

fn reads_back_as(written: [u8], corrected: Tournament) -> Bool {
  claim if result {
    reader.read_report(written) returns report and has_same_entries(report.tournament, corrected)
  }

  copied = (reader.read_report(written) catch _ { return false }).tournament
  corrected.players.all((number, _) => copied.players.has(number))
    and copied.players.all((number, player) => {
      corrected.players.get(number) is some(wanted) and player.entries == wanted.entries
    })
}
