// Writes a corrected copy of a report, which keeps every byte that it can.
import ./agreement { Agreed, agrees }
import ./entries { Number }
import ./layout
import ./reader
import ./text_file { TextFile }
import ./tournament { Player, Tournament }
import ./writer

// `original` was read from `contents`, and `corrected` has the same players.
pub fn write_copy(contents: [u8], original: Tournament, corrected: Agreed) -> List<u8> {
  claim reader.read_report(result) returns copied
    and has_same_entries(copied.tournament, corrected.tournament)
    and agrees(copied.tournament)

  file = TextFile(contents)
  var changed = Map<Int, Text>()
  for number, was in original.players {
    now = corrected.tournament.player(number)
    if now.entries == was.entries { continue }
    changed[was.line_number] = corrected_line(file.line(was.line_number), was, now)
  }

  written = file.with_lines(changed)
  if not reads_back_as(written, corrected.tournament) { panic("the copy reads back the same") }
  written
}

fn corrected_line(line: Str, was: Player, now: Player) -> Text {
  var chars = line.trim_end().char_list()
  for round in 0..max(was.entries.size, now.entries.size) {
    if now.entry(round) == was.entry(round) { continue }
    span = layout.entry_span(round)
    chars.grow_to(span.last, ' ')
    for at, char in writer.entry_text(now.entry(round)).char_list() {
      chars[span.first - 1 + at] = char
    }
  }

  Text.from_chars(chars).trim_end()
}

spec fn has_same_entries(copied: Tournament, corrected: Tournament) -> Bool {
  every number: Number, round: Size {
    copied.entry(number, round) == corrected.entry(number, round)
  }
}

fn reads_back_as(written: [u8], corrected: Tournament) -> Bool {
  claim if result {
    reader.read_report(written) returns report and has_same_entries(report.tournament, corrected)
  }

  copied = (reader.read_report(written) catch _ { return false }).tournament
  corrected.players.all((number, _) => copied.players.has(number))
    and copied.players.all((number, player) => {
      corrected.players.get(number) is some(wanted) and player.entries == wanted.entries
    })
}
